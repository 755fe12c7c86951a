// Compares reports with a slow and plain version. It follows the rules in README.md's "The report",
// looks at one whole path at a time, and shares no logic with the real one. Keep it that way.

import random

import ../profiler/legend { Legend }
import ../profiler/paths { Path, Paths }
import ../profiler/results { Results }
import ../program { Builder, Program }
import ../testing/helpers { choose }
import ../testing/random_programs { random_program }
import ./marks { Mark, Part, WaiverError }
import ./report { DescribedPath, Report, Reporter, Waiver }

// A part, or two for a turn.
type PlainMark = List<Part>

data PlainPath { number: Int, parts: List<Part>, marks: List<PlainMark>, ran: Bool }

fn PlainPath.of(program: Program, path: Path, number: Int, ran: Bool) -> PlainPath {
  var parts: List<Part> = [if path.beginning is :start { :start } else { :again }]
  for block in path.blocks { parts.push(:block(program.name_of(block))) }
  parts.push(match path.ending {
    :halt => :halt
    :back_edge(header) => :back_to(program.name_of(header))
  })

  var marks = List<PlainMark>()
  for at, part in parts {
    if at > 0 { marks.push([parts[at - 1], part]) }
    marks.push([part])
  }

  PlainPath { number, parts, marks, ran }
}

fn PlainPath.has_all(self, marks: [PlainMark]) -> Bool { marks.all(mark => @marks.has(mark)) }

fn PlainPath.described(self) -> DescribedPath {
  DescribedPath { number: @number, description: written(@parts) }
}

// Each of its marks, and each two of them in their order.
fn PlainPath.choices(self) -> List<List<PlainMark>> {
  var choices = List<List<PlainMark>>()
  for at, first in @marks {
    choices.push([first])
    for second in @marks[at + 1..] { choices.push([first, second]) }
  }

  choices
}

fn written(parts: [Part]) -> Text {
  parts
    .map(part => match part {
      :block(name) => "{name}"
      :back_to(name) => "back to {name}"
      :start => "start"
      :again => "again"
      :halt => "halt"
    })
    .join(" > ")
}

fn plain(mark: Mark) -> PlainMark {
  if mark.next is some(next) { [mark.part, next] } else { [mark.part] }
}

// The gap with the lowest rank is next.
fn rank(gap: [PlainMark], left: [PlainPath]) -> (Int, Int, Int, Text) {
  accounted = left.count(path => path.has_all(gap))
  (gap.size, -accounted, gap.count(mark => mark.size == 2), gap.map(written).join(" and "))
}

// Returns the paths that the waivers leave open.
fn check_waivers(report: Report, paths: [PlainPath], given: [List<Mark>]) -> List<PlainPath> {
  expect report.waivers.map(waiver => waiver.marks) == given
  var open = paths.filter(path => not path.ran)
  for waiver in report.waivers {
    covered = paths.filter(path => path.has_all(waiver.marks.map(plain)))
    if covered.first_where(path => path.ran) is some(disproof) {
      expect waiver.verdict == :disproved(disproof.described())
    } else {
      expect waiver.verdict == :holds(covered.size)
      open.retain(path => not covered.has(path))
    }
  }

  ran = paths.count(path => path.ran)
  expect (report.ran, report.waived, report.open) == (ran, paths.size - ran - open.size, open.size)
  open
}

// Two gaps can read alike and tie, so this follows the report and checks each of its choices.
fn check_gaps(report: Report, paths: [PlainPath], take open: List<PlainPath>, most_gaps: Size) {
  tried = Set.of(paths.filter(path => path.ran).flat_map(path => path.choices()))
  var left = open
  for listed in 0..=report.gaps.size {
    gaps = Set.of(left.flat_map(path => path.choices())).difference(tried).keys()
    if listed == report.gaps.size {
      expect listed == most_gaps or listed < most_gaps and gaps.is_empty()
      break
    }

    gap = report.gaps[listed]
    marks = gap.marks.map(plain)
    expect gaps.has(marks)
    expect gaps.map(other => rank(other, left)).min() == rank(marks, left)

    accounted = left.filter(path => path.has_all(marks))
    expect (gap.path_count, gap.example) == (accounted.size, accounted[0].described())
    left.retain(path => not path.has_all(marks))
  }

  expect report.remaining == left.map(path => path.number)
}

// Any paths may have run, and the waivers have up to three marks from any of them.
fn check_report(edit rng: random.Rng, program: Program) {
  paths = Paths.of(program.code, 1 << 20)
  in_ten = rng.below(8)
  counts =
    List.filled_by(paths.count(), _ => if rng.below(10) < in_ten { 1 + rng.below(3) } else { 0 })
  all = List.filled_by(counts.size, n => PlainPath.of(program, paths.decode(n), n, counts[n] > 0))

  var waivers = List<Waiver>(), given = List<List<Mark>>()
  for _ in 0..rng.below(5) {
    marks = List.filled_by(1 + rng.below(3), _ => any_mark(edit rng, all))
    if all.any(path => path.has_all(marks.map(plain))) {
      waivers.push(Waiver.of(program, paths, "a guess", marks))
      given.push(marks)
    } else {
      expect Waiver.of(program, paths, "a guess", marks) fails WaiverError.covers_no_path
    }
  }

  most_gaps = if rng.below(3) == 0 { rng.below(4) } else { 1000 }
  (legend, results) = (Legend.of(program, paths), Results { counts, stopped: 0 })
  report = Reporter.of(program, paths, legend, results).report(waivers, most_gaps)
  check_gaps(report, all, check_waivers(report, all, given), most_gaps)
}

fn any_mark(edit rng: random.Rng, paths: [PlainPath]) -> Mark {
  marks = paths[rng.below(paths.size)].marks
  parts = marks[rng.below(marks.size)]
  if parts.size == 1 { Mark.of(parts[0]) } else { Mark.turn(parts[0], parts[1]) }
}

test "a report agrees with the plain version, however tangled the program" (seed: u32) {
  var rng = random.new(seed)
  for size in [1, 3, 5, 8, 13] { check_report(edit rng, random_program(edit rng, size)) }
}

// Some read like other parts, and some sort differently once " and " follows them.
const odd_labels: List<Text> = [
  "", "a", "a a", "a and", "a and b", "a b", "a\tb", "a!", "a > b", "b", "B", "é", "start", "again",
  "halt", "back to a", "a and a", "a and a and a", "a and c",
]

// Each block has a label. Some blocks only lead to the next, so that they're on the same paths.
fn oddly_labeled(edit rng: random.Rng, size: Size) -> Program {
  var labels = copy odd_labels, code = Builder.new()
  rng.shuffle(edit labels)
  for at in 0..size {
    code.label(labels[at])
    match rng.below(8) {
      0 => choose(edit code, labels[rng.below(size)])
      1..=3 => choose(edit code, labels[min(at + 2 + rng.below(2), size)])
      else => code.jump(labels[at + 1])
    }
  }

  code.label(labels[size])
  code.halt()
  code.build()
}

test "a report agrees with the plain version, however odd the labels" (seed: u32) {
  var rng = random.new(seed)
  for size in [4, 7, 10] { check_report(edit rng, oddly_labeled(edit rng, size)) }
}
