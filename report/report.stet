// Waivers, and the report that sorts every path into those that ran, are waived or are open, and
// accounts for the open ones by gaps.

part proofs/report

import bitset { BitSet }

import ../profiler/legend { Legend }
import ../profiler/paths { Paths }
import ../profiler/results { Results }
import ../program { Program }
import ./features { Feature, Index }
import ./gaps
import ./marks { Mark, Names, WaiverError, covers, meaning }

// Whether it holds isn't kept, since any wash can change that.
pub type Waiver {
  pub readonly reason: Text,
  pub readonly marks: List<Mark>,
  features: List<Feature>,
}

pub fn Waiver.of(program: Program, paths: Paths, reason: Str, marks: [Mark]) -> Waiver
    fails WaiverError {
  claim succeeds == is_acceptable(program, paths, marks)
  claim if succeeds {
    result.reason == reason and result.marks == marks and result.is_for(program, paths)
  }

  if marks.is_empty() { fail :no_marks }
  names = Names.of(program, paths)
  features = marks.map(mark => names.feature_of(mark))
  index = Index.of(paths)
  proof covering(program, paths, index, marks, features)
  if index.covered_by(features).first_from(0) is none { fail :covers_no_path }
  Waiver { reason, marks, features }
}

pub data DescribedPath { number: Int, description: Text }

// How many paths a waiver covers, or else the lowest-numbered of them that ran.
pub type Verdict = holds(Int) | disproved(DescribedPath)

pub data JudgedWaiver { reason: Text, marks: List<Mark>, verdict: Verdict }

// It accounts for the open paths that it covers and no earlier gap did. The example is the
// lowest-numbered of those.
pub data Gap { marks: List<Mark>, path_count: Int, example: DescribedPath }

pub data Report {
  // Each path is counted in one of these.
  ran: Int,
  waived: Int,
  open: Int,

  // How many washes ran out of steps. The other fields know nothing of the paths that they were on.
  stopped: Int,

  // In the order that they were given.
  waivers: List<JudgedWaiver>,

  gaps: List<Gap>,

  // The numbers of the open paths that no gap accounts for, in order.
  remaining: List<Int>,
}

// No line break follows the last line.
pub Report is Shown {
  fn text(self) -> Text {
    var lines = List<Text>()
    disproved = @waivers.count(waiver => waiver.verdict is :disproved(_))
    if disproved > 0 {
      lines.push("!!! {disproved.with_noun("WAIVER", "WAIVERS")} DISPROVED !!!")
    }

    lines.push(
      "Paths: {@ran.with_commas()} ran, {@waived.with_commas()} waived, {@open.with_commas()} open"
    )

    if @stopped > 0 { lines.push(stopped_warning(@stopped)) }

    if not @waivers.is_empty() { lines.push("\nWaivers:") }
    for waiver in @waivers { lines.push(waiver_text(waiver)) }

    if not @gaps.is_empty() { lines.push("\nGaps:") }
    for gap in @gaps {
      lines.push("  {marks.joined(gap.marks)}: {gap.path_count.with_noun("path", "paths")}")
      lines.push("    such as {path_text(gap.example)}")
    }

    lines.push("\n{@remaining.size.with_noun("open path remains", "open paths remain")}.")
    lines.join("\n")
  }
}

fn stopped_warning(stopped: Int) -> Text {
  reason = if stopped == 1 {
    "It ran out of steps, and its last path isn't counted, so it"
  } else {
    "They ran out of steps, and their last paths aren't counted, so they"
  }

  heading = "!!! {stopped.with_noun("WASH", "WASHES")} STOPPED !!!"
  "{heading} {reason} may have gone through a waiver or a gap."
}

fn waiver_text(waiver: JudgedWaiver) -> Text {
  heading = "{marks.joined(waiver.marks)}: {waiver.reason}"
  match waiver.verdict {
    :holds(count) => "  {heading}\n    holds, and covers {count.with_noun("path", "paths")}"
    :disproved(path) => "  {heading}\n!!! DISPROVED by {path_text(path)}"
  }
}

fn path_text(path: DescribedPath) -> Text { "path {path.number}: {path.description}" }

// Makes the reports on a program's results.
pub type Reporter {
  program: read Program,
  paths: read Paths,
  legend: read Legend,
  results: Results,
  index: Index,
  names: Names,
  ran: BitSet,
}
  claim @legend.is_for(@program, @paths) and @results.counts.size == @paths.count()
  claim @index.is_for(@paths) and @names.is_for(@program, @paths)
  claim every number: Int { @ran.has(number) == has_run(@results.counts, number) }

pub fn Reporter.of(program: Program, paths: Paths, legend: Legend, results: Results) -> Reporter {
  proved require legend.is_for(program, paths) and results.counts.size == paths.count()
  claim result.is_for(program, paths, results)

  Reporter {
    program,
    paths,
    legend,
    results,
    index: Index.of(paths),
    names: Names.of(program, paths),
    ran: paths_that_ran(results.counts),
  }
}

fn paths_that_ran(counts: [Int]) -> BitSet {
  claim every number: Int { result.has(number) == has_run(counts, number) }

  var ran = BitSet.new()
  for number, count in counts {
    if count != 0 { ran.add(number) }
  }

  ran
}

pub fn Reporter.report(self, waivers: [Waiver], most_gaps: Size) -> Report {
  proved require every waiver in waivers { waiver.is_for(@program, @paths) }
  claim is_true_of(result, @program, @paths, @results.counts, waivers)
    and result.gaps.size <= most_gaps
  claim result.stopped == @results.stopped

  var waived = BitSet.new(), judged = List<JudgedWaiver>()
  for done, waiver in waivers {
    invariant are_judged(@program, @paths, @results.counts, waivers[..done], judged)
    invariant every number: Int {
      waived.has(number) == is_waived(@program, @paths, @results.counts, waivers[..done], number)
    }

    verdict = @judge(waiver, edit waived)
    judged.push(JudgedWaiver { reason: waiver.reason, marks: waiver.marks, verdict })
  }

  sorted = sorted_out(@results.counts, waived)
  open = sorted.open.size
  var remaining = take sorted.open
  listed = @list_gaps(edit remaining, most_gaps)
  Report {
    ran: sorted.ran,
    waived: sorted.waived,
    open,
    stopped: @results.stopped,
    waivers: judged,
    gaps: listed,
    remaining,
  }
}

// How many paths ran and are waived, and the numbers of the rest.
data SortedPaths { ran: Int = 0, waived: Int = 0, open: List<Int> = [] }

fn sorted_out(counts: [Int], waived: BitSet) -> SortedPaths {
  spec numbers = range_list(0, counts.size)

  claim result.ran == counts.count(count => count != 0)
  claim result.open
    == numbers.filter(number => not has_run(counts, number) and not waived.has(number))
  claim result.ran + result.waived + result.open.size == counts.size

  var sorted = SortedPaths {}
  for number, count in counts {
    if count != 0 {
      sorted.ran += 1
    } else if waived.has(number) {
      sorted.waived += 1
    } else {
      sorted.open.push(number)
    }
  }

  sorted
}

// If the waiver holds, its paths are added to `waived`.
fn Reporter.judge(self, waiver: Waiver, edit waived: BitSet) -> Verdict {
  proved require waiver.is_for(@program, @paths)
  claim is_verdict_on(@program, @paths, @results.counts, waiver.marks, result)
  claim every number: Int {
    waived.has(number)
      == ((old waived).has(number)
        or waives(@program, @paths, @results.counts, waiver.marks, number))
  }

  proof covering(@program, @paths, @index, waiver.marks, waiver.features)
  covered = @index.covered_by(waiver.features)
  var disproofs = copy covered
  disproofs.retain_all(@ran)
  if disproofs.first_from(0) is some(number) { return :disproved(@described(number)) }

  waived.add_all(covered)
  :holds(covered.count())
}

// Takes the paths that the gaps account for out of those that remain.
fn Reporter.list_gaps(self, edit remaining: List<Int>, most: Size) -> List<Gap> {
  claim result.size <= most
    and every gap in result { is_untried(@program, @paths, @results.counts, gap.marks) }
  claim account_for(@program, @paths, result, old remaining, remaining)

  var open = BitSet.new(), listed = List<Gap>()
  for number in remaining { open.add(number) }
  for features in gaps.choose(@index, @names, @ran, open, most) {
    spec before = remaining
    gap = @account(features, edit remaining)
    proof one_more_gap(@program, @paths, listed, gap, old remaining, before, remaining)
    listed.push(gap)
  }

  listed
}

fn Reporter.account(self, features: [Feature], edit remaining: List<Int>) -> Gap {
  proved require gaps.never_ran(@index, @ran, features)
  claim is_untried(@program, @paths, @results.counts, result.marks)
  claim result.accounts_for(@program, @paths, old remaining)
  claim remaining == not_covered(@program, @paths, result.marks, old remaining)

  named = features.map(feature => @names.mark_of(feature))
  proof covering(@program, @paths, @index, named, features)
  covered = @index.covered_by(features)
  accounted = remaining.filter(number => covered.has(number))
  remaining.retain(number => not covered.has(number))
  Gap { marks: named, path_count: accounted.size, example: @described(accounted[0]) }
}

fn Reporter.described(self, number: Int) -> DescribedPath {
  claim result.describes(@program, @paths, number)

  DescribedPath { number, description: @legend.describe(@program, @paths, number) }
}

// The claims above are written in terms of these definitions.

pub spec fn is_true_of(
  report: Report,
  program: Program,
  paths: Paths,
  counts: [Int],
  waivers: [Waiver],
) -> Bool {
  open = range_list(0, counts.size).filter(number => {
    not has_run(counts, number) and not is_waived(program, paths, counts, waivers, number)
  })

  report.ran == counts.count(count => count != 0)
    and report.open == open.size
    and report.ran + report.waived + report.open == counts.size
    and are_judged(program, paths, counts, waivers, report.waivers)
    and (every gap in report.gaps { is_untried(program, paths, counts, gap.marks) })
    and account_for(program, paths, report.gaps, open, report.remaining)
}

pub spec fn Reporter.is_for(self, program: Program, paths: Paths, results: Results) -> Bool {
  identical(@program, program) and identical(@paths, paths) and @results == results
}

pub spec fn is_acceptable(program: Program, paths: Paths, marks: [Mark]) -> Bool {
  marks.size > 0 and any number: Int { covers(program, paths, marks, number) }
}

pub spec fn Waiver.is_for(self, program: Program, paths: Paths) -> Bool {
  stand_for(program, paths, @marks, @features)
}

spec fn stand_for(program: Program, paths: Paths, marks: [Mark], features: [Feature]) -> Bool {
  marks.size == features.size
    and every i, mark in marks { meaning(program, paths, mark) == features[i] }
}

spec fn has_run(counts: [Int], number: Int) -> Bool {
  0 <= number < counts.size and counts[number] != 0
}

// Whether the marks cover no path that ran.
pub spec fn is_untried(program: Program, paths: Paths, counts: [Int], marks: [Mark]) -> Bool {
  every number: Int {
    not (has_run(counts, number) and covers(program, paths, marks, number))
  }
}

spec fn waives(program: Program, paths: Paths, counts: [Int], marks: [Mark], number: Int) -> Bool {
  is_untried(program, paths, counts, marks) and covers(program, paths, marks, number)
}

spec fn is_waived(
  program: Program,
  paths: Paths,
  counts: [Int],
  waivers: [Waiver],
  number: Int,
) -> Bool {
  any waiver in waivers { waives(program, paths, counts, waiver.marks, number) }
}

spec fn are_judged(
  program: Program,
  paths: Paths,
  counts: [Int],
  given: [Waiver],
  judged: [JudgedWaiver],
) -> Bool {
  given.size == judged.size and every i, waiver in judged {
    waiver.reason == given[i].reason
      and waiver.marks == given[i].marks
      and is_verdict_on(program, paths, counts, waiver.marks, waiver.verdict)
  }
}

spec fn is_verdict_on(
  program: Program,
  paths: Paths,
  counts: [Int],
  marks: [Mark],
  verdict: Verdict,
) -> Bool {
  :disproved(path) = verdict else return is_untried(program, paths, counts, marks)
  has_run(counts, path.number)
    and covers(program, paths, marks, path.number)
    and path.describes(program, paths, path.number)
    and every lower in 0..path.number {
      not (has_run(counts, lower) and covers(program, paths, marks, lower))
    }
}

// Whether each gap accounts for the open paths that it covers and no earlier one does, and the rest
// remain.
spec fn account_for(
  program: Program,
  paths: Paths,
  listed: [Gap],
  open: [Int],
  remaining: [Int],
) -> Bool {
  remaining == left_by(program, paths, listed, open)
    and listed.sum(gap => gap.path_count) + remaining.size == open.size
    and every i, gap in listed {
      gap.accounts_for(program, paths, left_by(program, paths, listed[..i], open))
    }
}

spec fn Gap.accounts_for(self, program: Program, paths: Paths, left: [Int]) -> Bool {
  covered = left.filter(number => covers(program, paths, @marks, number))
  @path_count == covered.size
    and covered.size > 0
    and @example.describes(program, paths, covered[0])
}

spec fn left_by(program: Program, paths: Paths, listed: [Gap], open: [Int]) -> [Int] {
  decreases listed.size

  last = listed.last() else return open
  not_covered(program, paths, last.marks, left_by(program, paths, listed[..listed.size - 1], open))
}

spec fn not_covered(program: Program, paths: Paths, marks: [Mark], numbers: [Int]) -> [Int] {
  numbers.filter(number => not covers(program, paths, marks, number))
}

spec fn DescribedPath.describes(self, program: Program, paths: Paths, number: Int) -> Bool {
  @number == number and @description.bytes == legend.path_words(program, paths, number)
}
