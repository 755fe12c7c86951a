import carwash { Gap, Mark, Profiler }
import carwash/simulation { SimulatedBay }

test "the controller has thousands of paths" {
  plans = 3 * 2 * 2 * 2 * 3 * 3 * 2
  too_tall = 3
  from_tick = 1 + 2 * 2 * 8
  from_await_car = 2 + from_tick

  expect Profiler.new(build()).path_count()
    == plans * from_await_car + too_tall + from_await_car + from_tick
}

test "every wash gets the vehicle through or raises the alarm, and leaves the rest off" (
  seed: Int,
) {
  var bay = SimulatedBay.new(seed)
  _ = build().run(edit bay, step_limit: 10_000)

  expect bay.sense(:position) == simulation.tunnel_length or bay.level(:alarm) > 0
  expect Actuator.all.all(actuator => actuator is :alarm or bay.level(actuator) == 0)
}

fn after_100_000_washes() -> Profiler {
  var profiler = Profiler.new(build())
  _ = profiler.simulate(0, 100_000, step_limit: 10_000)
  profiler
}

fn summary(gap: Gap) -> (Text, Int) {
  (gap.marks.map(mark => "{mark}").join(" and "), gap.path_count)
}

test "a few gaps account for nearly all that never ran, and five waivers strike most off" {
  var profiler = after_100_000_washes()
  report = profiler.report()
  expect (report.ran, report.waived, report.open) == (802, 0, 14_389)
  expect (report.gaps.size, report.remaining.size) == (14, 127)
  expect report.gaps[..5].map(summary) == [
    ("await_car and brush_strain", 6928),
    ("await_car and low_pressure", 3464),
    ("await_car and dry", 1299),
    ("await_car and rinse", 1299),
    ("await_car and scrub", 433),
  ]
  expect report.gaps[..2].map(gap => gap.example.number) == [0, 16]
  expect summary(report.gaps[8]) == ("check_air and await_car > abort", 54)
  expect summary(report.gaps[13]) == ("low_pressure and finish", 1)

  for name in ["brush_strain", "low_pressure", "scrub", "rinse", "dry"] {
    profiler.waive("not on the first tick", [Mark.of(:block("close_gate")), Mark.of(:block(name))])
  }

  waived = profiler.report()
  expect waived.waivers.map(waiver => waiver.verdict)
    == [:holds(6928), :holds(6928), :holds(1732), :holds(5196), :holds(5196)]
  expect (waived.ran, waived.waived, waived.open) == (802, 13_423, 966)
  expect (waived.gaps.size, waived.remaining.size) == (9, 127)
  expect summary(waived.gaps[0]) == ("open_bed and abort", 432)
}
