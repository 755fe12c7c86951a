import ../machine/machine { Cost }
import ../program { Builder, Program }
import ../testing/helpers { ScriptedBay, choose, soap_and_rinse }
import ../testing/sample_programs { choices_in_a_row }
import ./profiler { Profiler }

test "a loop's depth counts the loops around it" {
  var code = Builder.new()
  code.wait(1)
  code.label("outer")
  code.wait(1)
  code.label("inner")
  choose(edit code, "inner")
  choose(edit code, "outer")
  code.halt()

  expect loop_depths(flow.find_blocks(code.build().code)).reversed() == [0, 1, 2, 1, 0]
}

test "skipping optional work costs no addition" {
  var profiler = Profiler.new(soap_and_rinse()), bay = ScriptedBay { readings: [1, 1, 0] }
  expect profiler.run(edit bay).probes == 1
}

test "a loop with several ways out has its additions on those, and only counts as it goes around" {
  var code = Builder.new()
  code.label("tick")
  for _ in 0..3 { choose(edit code, "abort") }
  code.jump("tick")
  code.label("abort")
  code.halt()

  var profiler = Profiler.new(code.build())
  var bay = ScriptedBay { readings: List.filled_by(3 * 10 + 1, at => Int(at == 3 * 10)) }
  expect profiler.run(edit bay).probes == 10 + 1
}

test "tuning moves the additions off the edges that turned out to be busy" {
  var profiler = Profiler.new(soap_and_rinse())
  var before = ScriptedBay {}, after = ScriptedBay {}
  expect profiler.run(edit before).probes == 3

  profiler.tune()
  expect profiler.run(edit after).probes == 1
  expect profiler.counts[0] == 2
}

test "tuning goes by how often the paths ran, and not by how many of them did" {
  var profiler = Profiler.new(soap_and_rinse())
  soaps_and_rinses: List<Int> = [0, 0, 0]
  for _ in 0..20 {
    var bay = ScriptedBay { readings: soaps_and_rinses }
    _ = profiler.run(edit bay)
  }

  // This skips both, on three different paths.
  var skipping = ScriptedBay { readings: [1, 1, 1, 1, 1, 1, 1, 1, 0] }
  _ = profiler.run(edit skipping)

  profiler.tune()
  var usual = ScriptedBay { readings: soaps_and_rinses }
  expect profiler.run(edit usual).probes == 1
}

// The share of instructions that profiling adds over 100,000 washes, to the nearest percent.
fn percent_added(controller: Program) -> Int {
  var washes = Profiler.new(controller)
  Cost { steps, probes } = washes.simulate(first_seed: 0, washes: 100_000)
  (100 * probes + steps / 2) / steps
}

test "very short blocks and tight polling loops pay what the README says" {
  expect percent_added(choices_in_a_row(20)) == 22

  waits = each(true, false)
  var polling = Builder.new()
  polling.label("poll")
  if waits { polling.wait(1) }
  polling.sense(:r0, :brush_load)
  polling.jump_if(:r0, :below, 33, "poll")
  polling.halt()
  expect percent_added(polling.build()) == if waits { 33 } else { 49 }
}
