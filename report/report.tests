import random

import ../profiler/profiler { Profiler }
import ../program { Builder }
import ../simulation { SimulatedBay }
import ../testing/helpers {
  ScriptedBay, choose, namesakes, programs_of_both_kinds, random_bay, readme_counts, readme_program,
  three_choices, wash, wash_with,
}

fn block(name: Str) -> Mark { Mark.of(:block(name)) }
fn Report.totals(self) -> (Int, Int, Int) { (@ran, @waived, @open) }
fn Report.verdicts(self) -> List<Verdict> { @waivers.map(waiver => waiver.verdict) }

fn Report.gap_counts(self) -> List<(Text, Int)> {
  @gaps.map(gap => (marks.joined(gap.marks), gap.path_count))
}

fn never_dried() -> Profiler {
  var profiler = three_choices()
  wash_with(edit profiler, [])
  wash_with(edit profiler, ["soap"])
  wash_with(edit profiler, ["wax"])
  profiler
}

test "gaps of one mark come first, and what they leave out remains" {
  profiler = never_dried()
  report = profiler.report()
  expect report.totals() == (3, 0, 5)
  expect report.gap_counts() == [("dry", 4), ("soap and wax", 1)]
  expect report.gaps[1].example.description
    == "start > ask_soap > soap > ask_wax > wax > ask_dry > done > halt"
  expect report.remaining == []

  expect profiler.report(most_gaps: 1).gaps == report.gaps[..1]
  expect profiler.report(most_gaps: 1).remaining == [report.gaps[1].example.number]
  expect profiler.report(most_gaps: 0).gaps == []
  expect profiler.report(most_gaps: 0).remaining == [0, 1, 2, 4, 6]
}

test "before any wash one gap has every path, and paths remain once every pair has run" {
  var profiler = three_choices()
  expect profiler.report().totals() == (0, 0, 8)
  expect profiler.report().gap_counts() == [("ask_dry", 8)]

  wash_with(edit profiler, [])
  wash_with(edit profiler, ["wax", "dry"])
  wash_with(edit profiler, ["soap", "dry"])
  wash_with(edit profiler, ["soap", "wax"])
  expect profiler.report() is Report { ran: 4, waived: 0, open: 4, gaps: [], .. }
  expect profiler.report().remaining == profiler.unexercised()
}

test "waivers can overlap, and one that's disproved waives nothing" {
  var profiler = never_dried()
  expect profiler.report().totals() == (3, 0, 5)

  profiler.waive("no dryer", [block("dry")])
  profiler.waive("never both", [block("wax"), block("soap")])
  expect profiler.report().totals() == (3, 5, 0)
  expect profiler.report().waivers == [
    JudgedWaiver { reason: "no dryer", marks: [block("dry")], verdict: :holds(4) },
    JudgedWaiver { reason: "never both", marks: [block("wax"), block("soap")], verdict: :holds(2) },
  ]

  wash_with(edit profiler, ["dry"])
  report = profiler.report()
  description: Text = "start > ask_soap > ask_wax > ask_dry > dry > done > halt"
  expect report.verdicts() == [:disproved(DescribedPath { number: 6, description }), :holds(2)]
  expect report.totals() == (4, 2, 2)
  expect report.gap_counts() == [("soap and dry", 1), ("wax and dry", 1)]

  profiler.tune()
  expect profiler.report() == report
}

test "the text describes each path that it names, and begins with any disproved waivers" {
  var profiler = never_dried()
  profiler.waive("no dryer", [block("dry")])
  profiler.waive("never both", [block("wax"), Mark.turn(:block("ask_soap"), :block("soap"))])
  wash_with(edit profiler, ["dry"])
  expect "{profiler.report(most_gaps: 1)}" == """
    !!! 1 WAIVER DISPROVED !!!
    Paths: 4 ran, 2 waived, 2 open

    Waivers:
      dry: no dryer
    !!! DISPROVED by path 6: start > ask_soap > ask_wax > ask_dry > dry > done > halt
      wax and ask_soap > soap: never both
        holds, and covers 2 paths

    Gaps:
      soap and dry: 1 path
        such as path 2: start > ask_soap > soap > ask_wax > ask_dry > dry > done > halt

    1 open path remains.
    """
}

// Its one wash sounds the alarm on the fifth pass, and never halts.
fn stopped_after_a_waived_fault(step_limit: Int) -> Profiler {
  var code = Builder.new()
  code.label("poll")
  code.add(:r0, 1)
  code.jump_if(:r0, :below, 5, "next")
  code.label("fault")
  code.drive(:alarm, 100)
  code.label("next")
  code.jump("poll")

  var profiler = Profiler.new(code.build()), bay = ScriptedBay {}
  profiler.waive("it never faults", [block("fault")])
  expect profiler.run(edit bay, step_limit) fails _
  expect bay.events == [:drove(:alarm, 100)]
  profiler
}

const one_was_stopped = "!!! 1 WASH STOPPED !!! It ran out of steps, and its last path isn't "
  + "counted, so it may have gone through a waiver or a gap."

test "the text warns of a wash that was stopped, after it went through a waiver that still holds" {
  // It's stopped at the jump that would end the path through the fault.
  profiler = stopped_after_a_waived_fault(step_limit: 15)
  expect profiler.counts == [0, 1, 0, 3]
  expect "{profiler.report()}" == """
    Paths: 2 ran, 2 waived, 0 open
    {one_was_stopped}

    Waivers:
      fault: it never faults
        holds, and covers 2 paths

    0 open paths remain.
    """
}

test "a disproved waiver still comes first when a wash was stopped" {
  // It finishes the path through the fault, and is stopped on the next.
  profiler = stopped_after_a_waived_fault(step_limit: 16)
  expect profiler.counts == [0, 1, 1, 3]
  text = "{profiler.report()}"
  expect text.lines()[..3]
    == ["!!! 1 WAIVER DISPROVED !!!", "Paths: 3 ran, 0 waived, 1 open", one_was_stopped]
}

test "if the step limit stops no wash, neither the text nor the saved counts mention any" {
  var washes = Profiler.new(readme_program())
  _ = washes.simulate(first_seed: 0, washes: 1000, step_limit: 4)
  expect washes.report().stopped == 0
  expect "{washes.report(most_gaps: 0)}" == "Paths: 2 ran, 0 waived, 1 open\n\n1 open path remains."
  expect washes.save_counts() == readme_counts
}

// How many stopped washes a person finds in the line after the report's totals.
fn warned_of(rig: Profiler) -> Int {
  text = "{rig.report(most_gaps: 0)}"
  warning = text.lines()[1].strip_prefix("!!! ") else return 0
  warning.cut(' ').0.replace(",", "").to_int() else panic("the warning has no number")
}

// How many of these washes run out of steps without a profiler.
fn stopped_among(program: Program, first_seed: Int, washes: Size, step_limit: Int) -> Int {
  var stopped = 0
  for seed in first_seed..first_seed + washes {
    var bay = SimulatedBay.new(seed)
    _ = program.run(edit bay, step_limit) catch _ { stopped += 1 }
  }

  stopped
}

test "a report warns of each stopped wash once, however it was run or handed on" (seed: u32) {
  var rng = random.new(seed)
  for program in programs_of_both_kinds(edit rng, [1, 3, 8, 13]) {
    var rigs = List.filled(2, Profiler.new(program)), stopped = [0, 0]
    for _ in 0..8 {
      (rig, first_seed, step_limit) = (rng.below(2), rng.below(1000), rng.below(30))
      match rng.below(6) {
        0 => rigs[rig].tune()
        1..=2 => {
          giver = rng.below(2)
          rigs[rig].add_counts(rigs[giver].save_counts())
          stopped[rig] += stopped[giver]
        }
        3 => {
          var bay = SimulatedBay.new(first_seed)
          _ = rigs[rig].run(edit bay, step_limit) catch _ {}
          stopped[rig] += stopped_among(program, first_seed, 1, step_limit)
        }
        else => {
          washes = rng.below(40)
          _ = rigs[rig].simulate(first_seed, washes, step_limit) catch _ {}
          stopped[rig] += stopped_among(program, first_seed, washes, step_limit)
        }
      }

      expect warned_of(rigs[rig]) == stopped[rig]
      expect rigs[rig].report(most_gaps: 0).stopped == stopped[rig]
    }
  }
}

test "the text leaves out the lists that are empty" {
  expect "{never_dried().report(most_gaps: 0)}"
    == "Paths: 3 ran, 0 waived, 5 open\n\n5 open paths remain."
}

test "once every path has run, the text has just the totals and that none remain" {
  var profiler = Profiler.new(readme_program())
  for dirt in [10, 50, 101] { wash(edit profiler, [dirt]) }
  expect "{profiler.report()}" == "Paths: 3 ran, 0 waived, 0 open\n\n0 open paths remain."
}

test "waivers and marks that repeat are shown as they were given, and each is disproved" {
  var profiler = Profiler.new(readme_program())
  for _ in 0..2 { profiler.waive("no fault", [block("sensor_fault")]) }
  profiler.waive("no soap", [block("soap"), block("soap")])
  wash(edit profiler, [10])
  expect "{profiler.report()}" == """
    Paths: 1 ran, 2 waived, 0 open

    Waivers:
      sensor_fault: no fault
        holds, and covers 1 path
      sensor_fault: no fault
        holds, and covers 1 path
      soap and soap: no soap
        holds, and covers 2 paths

    0 open paths remain.
    """

  wash(edit profiler, [101])
  expect "{profiler.report()}" == """
    !!! 3 WAIVERS DISPROVED !!!
    Paths: 2 ran, 0 waived, 1 open

    Waivers:
      sensor_fault: no fault
    !!! DISPROVED by path 0: start > check > soap > sensor_fault > rinse > halt
      sensor_fault: no fault
    !!! DISPROVED by path 0: start > check > soap > sensor_fault > rinse > halt
      soap and soap: no soap
    !!! DISPROVED by path 0: start > check > soap > sensor_fault > rinse > halt

    Gaps:
      soap > rinse: 1 path
        such as path 1: start > check > soap > rinse > halt

    0 open paths remain.
    """
}

test "a waiver that's refused says why, and leaves the report as it was" {
  var profiler = never_dried()
  profiler.waive("no dryer", [block("dry")])
  before = profiler.report()

  expect profiler.waive("", []) fails :no_marks
  expect profiler.waive("", [block("polish")]) fails :unknown_block("polish")
  expect profiler.waive("", [block("soap"), block("polish")]) fails :unknown_block("polish")
  expect profiler.waive("", [Mark.turn(:block("soap"), :block("dry"))]) fails :covers_no_path
  expect profiler.waive("", [Mark.of(:again)]) fails :covers_no_path
  expect profiler.waive("", [Mark.of(:back_to("soap"))]) fails :covers_no_path
  expect profiler.waive("", [
    block("soap"),
    Mark.turn(:block("ask_soap"), :block("ask_wax")),
  ]) fails :covers_no_path
  expect profiler.report() == before

  var odd = Profiler.new(namesakes())
  expect odd.waive("", [block("2")]) fails :ambiguous_block("2")
}

test "a block labeled start is a different mark from the beginning" {
  var code = Builder.new()
  code.label("start")
  choose(edit code, "check")
  code.label("soap")
  code.wait(1)
  code.label("check")
  choose(edit code, "start")
  code.label("done")
  code.halt()

  // Only a first pass ever soaps.
  var profiler = Profiler.new(code.build())
  for skips in [0, 1] {
    wash(edit profiler, [skips, 0])
    wash(edit profiler, [skips, 1, 1, 1, 1, 0])
  }

  expect profiler.report().totals() == (6, 0, 2)
  expect profiler.report().gap_counts() == [("again and soap", 2)]

  profiler.waive("the block", [block("start"), block("soap")])
  expect profiler.report().verdicts() is [:disproved(DescribedPath { number: 0, .. })]
  expect profiler.report().totals() == (6, 0, 2)

  profiler.waive("later passes", profiler.report().gaps[0].marks)
  expect profiler.report().verdicts()[1] == :holds(2)
  expect profiler.report().totals() == (6, 2, 0)
}

test "a gap can be waived even if its name fits several blocks" {
  var profiler = Profiler.new(namesakes())
  wash(edit profiler, [1, 1])
  gaps = profiler.report().gaps
  expect profiler.report().gap_counts() == [("2", 2), ("2", 1)]
  expect gaps.map(gap => gap.example.number) == [0, 2]

  profiler.waive("the second", gaps[1].marks)
  expect profiler.report().totals() == (1, 2, 1)
  expect profiler.report().gaps.map(gap => (gap.marks, gap.example.number)) == [(gaps[0].marks, 1)]
}

test "a beginning goes before a block that reads alike" {
  var code = Builder.new()
  code.label("start")
  choose(edit code, "wax")
  code.label("t")
  code.halt()
  code.label("wax")
  code.jump("start")

  var profiler = Profiler.new(code.build())
  profiler.waive("one pass", [Mark.of(:again)])
  expect profiler.report().gaps.map(gap => gap.marks) == [[Mark.of(:start)]]
}

test "a tie goes by a gap's whole text, and not by its first mark's" {
  var code = Builder.new()
  choose(edit code, "next")
  code.label("a")
  code.jump("a a")
  code.label("a a")
  code.wait(1)
  code.label("next")
  choose(edit code, "done")
  code.label("b")
  code.wait(1)
  code.label("done")
  code.halt()

  var profiler = Profiler.new(code.build())
  wash(edit profiler, [0, 1])
  wash(edit profiler, [1, 0])
  wash(edit profiler, [1, 1])
  expect profiler.report().gap_counts() == [("a a and b", 1)]
}

test "pairs that tie and read alike are listed in the order of their blocks" {
  // Four choices in a row. The blocks that they may skip are named "2", "2", "b+2" and "b+2".
  var code = Builder.new()
  for (name, next) in [("", "a"), ("2", "b"), ("", "c"), ("b+2", "done")] {
    choose(edit code, next)
    if name != "" { code.label(name) }
    code.wait(1)
    code.label(next)
  }

  code.halt()
  var profiler = Profiler.new(code.build())
  for readings in [
    [0, 0, 1, 1],
    [1, 1, 0, 0],
    [0, 1, 1, 1],
    [1, 0, 1, 1],
    [1, 1, 0, 1],
    [1, 1, 1, 0],
  ] {
    wash(edit profiler, copy readings[..])
  }

  // The first with the third, the second with the fourth, and then the other two pairs.
  report = profiler.report()
  expect report.gap_counts()
    == [("2 and b+2", 4), ("2 and b+2", 3), ("2 and b+2", 1), ("2 and b+2", 1)]
  expect report.gaps.map(gap => gap.example.number) == [0, 2, 6, 9]
}

test "twenty gaps are listed unless the caller asks for another number" {
  var code = Builder.new()
  for exit in 0..30 {
    choose(edit code, "after{exit}")
    code.halt()
    code.label("after{exit}")
  }

  code.halt()
  var profiler = Profiler.new(code.build())
  wash(edit profiler, List.filled(30, 1))
  expect profiler.report().gaps.size == 20 and profiler.report().remaining.size == 10
  expect profiler.report(most_gaps: each(30, 1 << 56)).gaps.size == 30
}

test "waivers and reports change no wash, count or number, and tuning changes no report" (
  seed: u32,
) {
  var rng = random.new(seed)
  for program in programs_of_both_kinds(edit rng, [3, 8, 13]) {
    var plain = Profiler.new(program), waived = copy plain
    for _ in 0..4 {
      marks = [block("at{rng.below(8)}"), block("at{rng.below(8)}")]
      waived.waive("a guess", marks) catch _ {}
      report = waived.report()
      waived.tune()
      plain.tune()
      expect waived.report() == report

      var bay = random_bay(edit rng), plain_bay = copy bay
      cost = some(waived.run(edit bay, 100)) catch _ { none }
      plain_cost = some(plain.run(edit plain_bay, 100)) catch _ { none }
      expect cost == plain_cost and bay.events == plain_bay.events
      expect waived.counts == plain.counts and waived.unexercised() == plain.unexercised()
      number = rng.below(plain.path_count())
      expect waived.path(number) == plain.path(number)
    }
  }
}
