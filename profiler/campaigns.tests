// Campaigns that are run in parts, and added up by their saved texts.

import random

import ../report/marks { Mark, joined }
import ../report/report { Report }
import ../testing/helpers {
  counts_with_stopped, programs_of_both_kinds, random_bay, stopped_at_the_soap, three_choices,
  wash_with,
}
import ./profiler { Profiler }

fn two_rigs_added() -> Profiler {
  var first = three_choices(), second = three_choices()
  for _ in 0..2 { wash_with(edit first, []) }
  wash_with(edit first, ["soap"])
  wash_with(edit second, [])
  wash_with(edit second, ["wax"])
  second.add_counts(first.save_counts())
  second
}

test "added counts close gaps, and are no longer unexercised" {
  rig = two_rigs_added()
  expect [3, 5, 7].map(number => (rig.describe(number), rig.counts[number])) == [
    ("start > ask_soap > soap > ask_wax > ask_dry > done > halt", 1),
    ("start > ask_soap > ask_wax > wax > ask_dry > done > halt", 1),
    ("start > ask_soap > ask_wax > ask_dry > done > halt", 3),
  ]

  report = rig.report()
  expect (report.ran, report.waived, report.open) == (3, 0, 5)
  expect report.gaps.map(gap => (joined(gap.marks), gap.path_count))
    == [("dry", 4), ("soap and wax", 1)]
  expect rig.unexercised() == [0, 1, 2, 4, 6]
}

test "added counts can disprove a waiver, and waivers aren't saved" {
  var rig = two_rigs_added()
  rig.waive("the dryer is out of order", [Mark.of(:block("dry"))])
  expect rig.report() is Report { ran: 3, waived: 4, open: 1, .. }

  var dried = three_choices()
  wash_with(edit dried, ["dry"])
  rig.add_counts(dried.save_counts())
  expect rig.report() is Report { ran: 4, waived: 0, open: 4, .. }
  expect rig.report().waivers[0].verdict is :disproved(path)
    and path.description == "start > ask_soap > ask_wax > ask_dry > dry > done > halt"

  var fresh = three_choices()
  fresh.add_counts(rig.save_counts())
  expect fresh.report() is Report { ran: 4, waived: 0, open: 4, waivers: [], .. }
}

test "a campaign that's run in parts, and added up in any order, ends as it does in one go" (
  seed: u32,
) {
  var rng = random.new(seed)
  for program in programs_of_both_kinds(edit rng, [1, 3, 8, 13]) {
    var whole = Profiler.new(program), rigs = List.filled(4, Profiler.new(program))

    // Now and then a rig is tuned, or hands its counts to another and is taken away.
    for _ in 0..12 {
      rng.shuffle(edit rigs)
      if rng.below(4) == 0 { rigs[0].tune() }
      if rng.below(4) == 0 and rigs.size > 1 and rigs.pop() is some(last) {
        rigs[0].add_counts(last.save_counts())
      }

      step_limit = rng.below(100)
      var bay = random_bay(edit rng)
      var same_bay = copy bay
      _ = whole.run(edit bay, step_limit) catch _ {}
      _ = rigs[0].run(edit same_bay, step_limit) catch _ {}
    }

    var total = Profiler.new(program)
    for rig in rigs { total.add_counts(rig.save_counts()) }
    expect total.counts == whole.counts and total.report() == whole.report()
    expect total.save_counts() == whole.save_counts()

    total.tune()
    whole.tune()
    expect total.listing() == whole.listing()
  }
}

test "a campaign with stopped washes ends the same in two parts as in one" {
  var parts = stopped_at_the_soap(1000, 99_000)
  parts.add_counts(counts_with_stopped)
  whole = stopped_at_the_soap(0, 100_000)
  expect parts.report() == whole.report() and parts.save_counts() == whole.save_counts()
}
