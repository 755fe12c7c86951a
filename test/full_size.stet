// Runs 100,000 washes four ways: as written, rewritten, in batches, and under the slow trace.

import ../bay { Actuator, Bay, Sensor }
import ../demo/controller
import ../profiler/paths { Path }
import ../profiler/profiler { Profiler }
import ../simulation { SimulatedBay }
import ../testing/reference { Reference }

const washes = 100_000
const step_limit = 10_000
const modest_percent = 15

type Call = sensed(Sensor, Int) | drove(Actuator, Int) | waited(Int)
data RecordingBay { bay: SimulatedBay, calls: List<Call> = [] }

RecordingBay is Bay {
  fn sense(edit self, sensor: Sensor) -> Int {
    reading = @bay.sense(sensor)
    @calls.push(:sensed(sensor, reading))
    reading
  }

  fn drive(edit self, actuator: Actuator, level: Int) {
    @calls.push(:drove(actuator, level))
    @bay.drive(actuator, level)
  }

  fn wait(edit self, seconds: Int) {
    @calls.push(:waited(seconds))
    @bay.wait(seconds)
  }
}

fn main() {
  program = controller.build()
  reference = Reference.of(program)
  var profiler = Profiler.new(program), traced = Map<Path, Int>()
  var steps = 0, probes = 0

  for seed in 0..washes {
    var plain_bay = RecordingBay { bay: SimulatedBay.new(seed) }
    var probed_bay = copy plain_bay, traced_bay = SimulatedBay.new(seed)
    plain = program.run(edit plain_bay, step_limit)
    probed = profiler.run(edit probed_bay, step_limit)
    _ = reference.trace(edit traced_bay, edit traced, step_limit)

    if probed_bay.calls != plain_bay.calls or probed.steps != plain.steps {
      panic("profiling changed wash {seed}")
    }

    steps += plain.steps
    probes += probed.probes
  }

  var batched = Profiler.new(program)
  cost = batched.simulate(0, washes, step_limit)
  if cost.steps != steps or cost.probes != probes or batched.counts != profiler.counts {
    panic("simulating the washes together changed them")
  }

  all_paths = reference.all_paths()
  if all_paths.size != profiler.path_count() { panic("the number of paths is wrong") }
  for path in all_paths {
    number = profiler.number_of(path) else panic("{path} has no number")
    if profiler.path(number) != path { panic("path {number} decodes to another") }
    if profiler.counts[number] != (traced.get(path) else 0) { panic("path {number} is miscounted") }
  }

  if probes * 100 >= steps * modest_percent {
    panic("{probes} probes are too many for {steps} steps")
  }

  start = Clock.monotonic()
  report = profiler.report()
  if Clock.monotonic() - start > 500ms { panic("the report is too slow") }
  if report != batched.report() or report.ran != traced.size { panic("the report is wrong") }

  Console.print("{all_paths.size} paths, {steps} steps and {probes} probes")
}
