// Times a tester's campaign, done twenty times over with fresh seeds. It prints totals that depend
// on every answer, so that two builds can be compared.

import carwash { Profiler }
import carwash/simulation { SimulatedBay }

import ../demo/controller

const campaigns = 20
const washes = 100_000
const washes_before_tuning = 1000
const step_limit = 10_000

fn main() {
  for campaign in 0..campaigns {
    var profiler = Profiler.new(controller.build())
    var steps = 0, probes = 0
    for wash in 0..washes {
      if wash == washes_before_tuning { profiler.tune() }
      var bay = SimulatedBay.new(campaign * washes + wash)
      cost = profiler.run(edit bay, step_limit)
      steps += cost.steps
      probes += cost.probes
    }

    unexercised = profiler.unexercised()
    var bytes = 0
    for number in unexercised { bytes += profiler.describe(number).size }
    Console.print("{steps} steps, {probes} probes, {unexercised.size} unexercised in {bytes} bytes")
  }
}
