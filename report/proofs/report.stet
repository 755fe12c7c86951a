// Lemmas about a report.

part of report

// The index finds the paths that marks cover from the features that they stand for.
proof fn covering(
  program: Program,
  paths: Paths,
  index: Index,
  marks: [Mark],
  features: [Feature],
) {
  require index.is_for(paths), stand_for(program, paths, marks, features)

  claim every number: Int {
    index.covers(features, number) == covers(program, paths, marks, number)
  }
}

proof fn one_more_gap(
  program: Program,
  paths: Paths,
  listed: [Gap],
  gap: Gap,
  open: [Int],
  before: [Int],
  after: [Int],
) {
  require account_for(program, paths, listed, open, before),
    gap.accounts_for(program, paths, before)
  require after == not_covered(program, paths, gap.marks, before)

  claim account_for(program, paths, listed + [gap], open, after)
}
