// Times a tester's campaign, done twenty times over with fresh seeds. It prints totals that depend
// on every answer, so that two builds can be compared. With --one-by-one it calls `run` for each
// wash, as a tester with a bay of their own has to.

import carwash { Cost, Profiler }
import carwash/simulation { SimulatedBay }

import ../demo/controller

const campaigns = 20
const washes = 100_000
const first_washes = 1000
const step_limit = 10_000

fn main() {
  is_one_by_one = Env.args().any(arg => arg == "--one-by-one")
  for campaign in 0..campaigns {
    seed = campaign * washes
    var profiler = Profiler.new(controller.build())
    before = profile(edit profiler, seed, first_washes, is_one_by_one)
    profiler.tune()
    after = profile(edit profiler, seed + first_washes, washes - first_washes, is_one_by_one)

    unexercised = profiler.unexercised()
    var bytes = 0
    for number in unexercised { bytes += profiler.describe(number).size }

    Cost { steps, probes } = before.plus(after)
    Console.print("{steps} steps, {probes} probes, {unexercised.size} unexercised in {bytes} bytes")
  }
}

fn profile(edit profiler: Profiler, first_seed: Int, count: Size, is_one_by_one: Bool) -> Cost {
  if not is_one_by_one { return profiler.simulate(first_seed, count, step_limit) }

  var total = Cost { steps: 0, probes: 0 }
  for seed in first_seed..first_seed + count {
    var bay = SimulatedBay.new(seed)
    total = total.plus(profiler.run(edit bay, step_limit))
  }

  total
}
