import random

import ./helpers { ScriptedBay, choose, namesakes, programs_of_both_kinds, random_bay }
import ./profiler { Profiler }
import ./program { Builder }

fn block(name: Str) -> Mark { Mark.of(:block(name)) }
fn Report.totals(self) -> (Int, Int, Int) { (@ran, @waived, @open) }
fn Report.verdicts(self) -> List<Verdict> { @waivers.map(waiver => waiver.verdict) }

// Each `ask_` block may skip the block after it.
fn three_choices() -> Profiler {
  var code = Builder.new()
  for (extra, next) in [("soap", "ask_wax"), ("wax", "ask_dry"), ("dry", "done")] {
    code.label("ask_{extra}")
    choose(edit code, next)
    code.label(extra)
    code.wait(1)
  }

  code.label("done")
  code.halt()
  Profiler.new(code.build())
}

fn wash(edit profiler: Profiler, readings: List<Int>) {
  var bay = ScriptedBay { readings }
  _ = profiler.run(edit bay)
}

// Runs a wash of `three_choices` that skips all but these.
fn wash_with(edit profiler: Profiler, extras: [Str]) {
  wash(edit profiler, ["soap", "wax", "dry"].map(extra => Int(not extras.has(extra))))
}

fn never_dried() -> Profiler {
  var profiler = three_choices()
  wash_with(edit profiler, [])
  wash_with(edit profiler, ["soap"])
  wash_with(edit profiler, ["wax"])
  profiler
}

test "waivers can overlap, and one that's disproved waives nothing" {
  var profiler = never_dried()
  expect profiler.report().totals() == (3, 0, 5)

  profiler.waive("no dryer", [block("dry")])
  profiler.waive("never both", [block("wax"), block("soap")])
  expect profiler.report().totals() == (3, 5, 0)
  expect profiler.report().waivers == [
    JudgedWaiver { reason: "no dryer", marks: [block("dry")], verdict: :holds(4) },
    JudgedWaiver { reason: "never both", marks: [block("wax"), block("soap")], verdict: :holds(2) },
  ]

  wash_with(edit profiler, ["dry"])
  report = profiler.report()
  description: Text = "start > ask_soap > ask_wax > ask_dry > dry > done > halt"
  expect report.verdicts() == [:disproved(DescribedPath { number: 6, description }), :holds(2)]
  expect report.totals() == (4, 2, 2)

  profiler.tune()
  expect profiler.report() == report
}

test "a waiver that's refused says why, and leaves the report as it was" {
  var profiler = never_dried()
  profiler.waive("no dryer", [block("dry")])
  before = profiler.report()

  expect profiler.waive("", []) fails :no_marks
  expect profiler.waive("", [block("polish")]) fails :unknown_block("polish")
  expect profiler.waive("", [block("soap"), block("polish")]) fails :unknown_block("polish")
  expect profiler.waive("", [Mark.turn(:block("soap"), :block("dry"))]) fails :covers_no_path
  expect profiler.waive("", [Mark.of(:again)]) fails :covers_no_path
  expect profiler.waive("", [Mark.of(:back_to("soap"))]) fails :covers_no_path
  expect profiler.waive("", [
    block("soap"),
    Mark.turn(:block("ask_soap"), :block("ask_wax")),
  ]) fails :covers_no_path
  expect profiler.report() == before

  var odd = Profiler.new(namesakes())
  expect odd.waive("", [block("2")]) fails :ambiguous_block("2")
}

test "a block labeled start is a different mark from the beginning" {
  var code = Builder.new()
  code.label("start")
  choose(edit code, "check")
  code.label("soap")
  code.wait(1)
  code.label("check")
  choose(edit code, "start")
  code.label("done")
  code.halt()

  // Only a first pass ever soaps.
  var profiler = Profiler.new(code.build())
  for skips in [0, 1] {
    wash(edit profiler, [skips, 0])
    wash(edit profiler, [skips, 1, 1, 1, 1, 0])
  }

  expect profiler.report().totals() == (6, 0, 2)

  profiler.waive("the block", [block("start"), block("soap")])
  expect profiler.report().verdicts() is [:disproved(DescribedPath { number: 0, .. })]
  expect profiler.report().totals() == (6, 0, 2)

  profiler.waive("later passes", [Mark.of(:again), block("soap")])
  expect profiler.report().verdicts()[1] == :holds(2)
  expect profiler.report().totals() == (6, 2, 0)
}

test "waivers and reports change no wash, count or number, and tuning changes no report" (
  seed: u32,
) {
  var rng = random.new(seed)
  for program in programs_of_both_kinds(edit rng, [3, 8, 13]) {
    var plain = Profiler.new(program), waived = copy plain
    for _ in 0..4 {
      marks = [block("at{rng.below(8)}"), block("at{rng.below(8)}")]
      waived.waive("a guess", marks) catch _ {}
      report = waived.report()
      waived.tune()
      plain.tune()
      expect waived.report() == report

      var bay = random_bay(edit rng), plain_bay = copy bay
      cost = some(waived.run(edit bay, 100)) catch _ { none }
      plain_cost = some(plain.run(edit plain_bay, 100)) catch _ { none }
      expect cost == plain_cost and bay.events == plain_bay.events
      expect waived.counts == plain.counts and waived.unexercised() == plain.unexercised()
      number = rng.below(plain.path_count())
      expect waived.path(number) == plain.path(number)
    }
  }
}
