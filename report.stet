// Waivers, and the report that sorts every path into those that ran, are waived or are open.

import bitset { BitSet }

import ./features { Feature, Index }
import ./legend { Legend }
import ./marks { Mark, Names, WaiverError }
import ./paths { Paths }
import ./program { Program }

// Whether it holds isn't kept, since any wash can change that.
pub type Waiver { reason: Text, marks: List<Mark>, features: List<Feature> }

pub fn Waiver.of(program: Program, paths: Paths, reason: Str, marks: [Mark]) -> Waiver
    fails WaiverError {
  if marks.is_empty() { fail :no_marks }
  names = Names.of(program, paths)
  features = marks.map(mark => names.feature_of(mark))
  if Index.of(paths).covered_by(features).first_from(0) is none { fail :covers_no_path }
  Waiver { reason, marks, features }
}

pub data DescribedPath { number: Int, description: Text }

// How many paths a waiver covers, or else the lowest-numbered of them that ran.
pub type Verdict = holds(Int) | disproved(DescribedPath)

pub data JudgedWaiver { reason: Text, marks: List<Mark>, verdict: Verdict }

pub data Report {
  // Each path is counted in one of these.
  ran: Int,
  waived: Int,
  open: Int,

  // In the order that they were given.
  waivers: List<JudgedWaiver>,

  // The numbers of the open paths, in order.
  remaining: List<Int>,
}

internal fn Report.of(
  program: Program,
  paths: Paths,
  legend: Legend,
  counts: [Int],
  waivers: [Waiver],
) -> Report {
  proved require legend.is_for(program, paths) and counts.size == paths.count()

  reporter = Reporter {
    program,
    paths,
    legend,
    index: Index.of(paths),
    ran: paths_that_ran(counts),
  }

  var waived = BitSet.new(), judged = List<JudgedWaiver>()
  for waiver in waivers {
    verdict = reporter.judge(waiver, edit waived)
    judged.push(JudgedWaiver { reason: waiver.reason, marks: waiver.marks, verdict })
  }

  var report = Report { ran: 0, waived: 0, open: 0, waivers: judged, remaining: [] }
  for number, count in counts {
    if count != 0 {
      report.ran += 1
    } else if waived.has(number) {
      report.waived += 1
    } else {
      report.open += 1
      report.remaining.push(number)
    }
  }

  report
}

fn paths_that_ran(counts: [Int]) -> BitSet {
  var ran = BitSet.new()
  for number, count in counts {
    if count != 0 { ran.add(number) }
  }

  ran
}

type Reporter {
  program: read Program,
  paths: read Paths,
  legend: read Legend,
  index: Index,
  ran: BitSet,
}

// If the waiver holds, its paths are added to `waived`.
fn Reporter.judge(self, waiver: Waiver, edit waived: BitSet) -> Verdict {
  covered = @index.covered_by(waiver.features)
  var disproofs = copy covered
  disproofs.retain_all(@ran)
  if disproofs.first_from(0) is some(number) { return :disproved(@described(number)) }

  waived.add_all(covered)
  :holds(covered.count())
}

fn Reporter.described(self, number: Int) -> DescribedPath {
  DescribedPath { number, description: @legend.describe(@program, @paths, number) }
}
