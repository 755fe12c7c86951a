import carwash { Profiler }
import carwash/simulation { SimulatedBay }

test "the controller has thousands of paths" {
  plans = 3 * 2 * 2 * 2 * 3 * 3 * 2
  too_tall = 3
  from_tick = 1 + 2 * 2 * 8
  from_await_car = 2 + from_tick

  expect Profiler.new(build()).path_count()
    == plans * from_await_car + too_tall + from_await_car + from_tick
}

test "every wash gets the vehicle through or raises the alarm, and leaves the rest off" (
  seed: Int,
) {
  var bay = SimulatedBay.new(seed)
  _ = build().run(edit bay, step_limit: 10_000)

  expect bay.sense(:position) == simulation.tunnel_length or bay.level(:alarm) > 0
  expect Actuator.all.all(actuator => actuator is :alarm or bay.level(actuator) == 0)
}
