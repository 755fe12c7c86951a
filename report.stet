// Waivers, and the report that sorts every path into those that ran, are waived or are open, and
// accounts for the open ones by gaps.

import bitset { BitSet }

import ./features { Feature, Index }
import ./gaps
import ./legend { Legend }
import ./marks { Mark, Names, WaiverError }
import ./paths { Paths }
import ./program { Program }

// Whether it holds isn't kept, since any wash can change that.
pub type Waiver { reason: Text, marks: List<Mark>, features: List<Feature> }

pub fn Waiver.of(program: Program, paths: Paths, reason: Str, marks: [Mark]) -> Waiver
    fails WaiverError {
  if marks.is_empty() { fail :no_marks }
  names = Names.of(program, paths)
  features = marks.map(mark => names.feature_of(mark))
  if Index.of(paths).covered_by(features).first_from(0) is none { fail :covers_no_path }
  Waiver { reason, marks, features }
}

pub data DescribedPath { number: Int, description: Text }

// How many paths a waiver covers, or else the lowest-numbered of them that ran.
pub type Verdict = holds(Int) | disproved(DescribedPath)

pub data JudgedWaiver { reason: Text, marks: List<Mark>, verdict: Verdict }

// It accounts for the open paths that it covers and no earlier gap did. The example is the
// lowest-numbered of those.
pub data Gap { marks: List<Mark>, path_count: Int, example: DescribedPath }

pub data Report {
  // Each path is counted in one of these.
  ran: Int,
  waived: Int,
  open: Int,

  // In the order that they were given.
  waivers: List<JudgedWaiver>,

  gaps: List<Gap>,

  // The numbers of the open paths that no gap accounts for, in order.
  remaining: List<Size>,
}

// No line break follows the last line.
pub Report is Shown {
  fn text(self) -> Text {
    var lines = List<Text>()
    disproved = @waivers.count(waiver => waiver.verdict is :disproved(_))
    if disproved > 0 {
      lines.push("!!! {disproved.with_noun("WAIVER", "WAIVERS")} DISPROVED !!!")
    }

    lines.push(
      "Paths: {@ran.with_commas()} ran, {@waived.with_commas()} waived, {@open.with_commas()} open"
    )

    if not @waivers.is_empty() { lines.push("\nWaivers:") }
    for waiver in @waivers { lines.push(waiver_text(waiver)) }

    if not @gaps.is_empty() { lines.push("\nGaps:") }
    for gap in @gaps {
      lines.push("  {marks.joined(gap.marks)}: {gap.path_count.with_noun("path", "paths")}")
      lines.push("    such as {path_text(gap.example)}")
    }

    lines.push("\n{@remaining.size.with_noun("open path remains", "open paths remain")}.")
    lines.join("\n")
  }
}

fn waiver_text(waiver: JudgedWaiver) -> Text {
  heading = "{marks.joined(waiver.marks)}: {waiver.reason}"
  match waiver.verdict {
    :holds(count) => "  {heading}\n    holds, and covers {count.with_noun("path", "paths")}"
    :disproved(path) => "  {heading}\n!!! DISPROVED by {path_text(path)}"
  }
}

fn path_text(path: DescribedPath) -> Text { "path {path.number}: {path.description}" }

internal fn Report.of(
  program: Program,
  paths: Paths,
  legend: Legend,
  counts: [Int],
  waivers: [Waiver],
  most_gaps: Size,
) -> Report {
  proved require legend.is_for(program, paths) and counts.size == paths.count()

  reporter = Reporter {
    program,
    paths,
    legend,
    index: Index.of(paths),
    ran: paths_that_ran(counts),
  }

  var waived = BitSet.new(), judged = List<JudgedWaiver>()
  for waiver in waivers {
    verdict = reporter.judge(waiver, edit waived)
    judged.push(JudgedWaiver { reason: waiver.reason, marks: waiver.marks, verdict })
  }

  var report = Report { ran: 0, waived: 0, open: 0, waivers: judged, gaps: [], remaining: [] }
  for number, count in counts {
    if count != 0 {
      report.ran += 1
    } else if waived.has(number) {
      report.waived += 1
    } else {
      report.open += 1
      report.remaining.push(number)
    }
  }

  names = Names.of(program, paths)
  open = BitSet.of(report.remaining)
  for features in gaps.choose(reporter.index, names, reporter.ran, open, most_gaps) {
    report.gaps.push(reporter.account(names, features, edit report.remaining))
  }

  report
}

fn paths_that_ran(counts: [Int]) -> BitSet {
  var ran = BitSet.new()
  for number, count in counts {
    if count != 0 { ran.add(number) }
  }

  ran
}

type Reporter {
  program: read Program,
  paths: read Paths,
  legend: read Legend,
  index: Index,
  ran: BitSet,
}
  claim @legend.is_for(@program, @paths)

// If the waiver holds, its paths are added to `waived`.
fn Reporter.judge(self, waiver: Waiver, edit waived: BitSet) -> Verdict {
  covered = @index.covered_by(waiver.features)
  if gaps.both(covered, @ran).first_from(0) is some(number) {
    return :disproved(@described(number))
  }

  waived.add_all(covered)
  :holds(covered.count())
}

// Takes the paths that the gap covers out of those that remain.
fn Reporter.account(self, names: Names, features: [Feature], edit remaining: List<Size>) -> Gap {
  covered = @index.covered_by(features)
  accounted = remaining.filter(number => covered.has(number))
  remaining.retain(number => not covered.has(number))
  Gap {
    marks: features.map(feature => names.mark_of(feature)),
    path_count: accounted.size,
    example: @described(accounted[0]),
  }
}

fn Reporter.described(self, number: Int) -> DescribedPath {
  DescribedPath { number, description: @legend.describe(@program, @paths, number) }
}
