// Checks `simulate` against the slow trace, with enough washes to fill batches on several cores.
// test/processors.sh runs this for each kind of vector and on several numbers of cores.

import random

import ../demo/controller
import ../machine/machine { Cost }
import ../profiler/paths { Path }
import ../profiler/profiler { Profiler }
import ../program { Program }
import ../simulation { SimulatedBay }
import ../testing/random_programs { halting_program, varied_program }
import ../testing/reference { Reference }

const constants: List<Int> = [-32_768, -1, 0, 0, 1, 1, 2, 5, 17, 50, 90, 180, 32_767]

// The profiler keeps its counts from one call to the next, and is tuned in between.
fn check(name: Str, program: Program, first_seed: Int, calls: [Size], step_limit: Int) {
  reference = Reference.of(program)
  var profiler = Profiler.new(program), traced = Map<Path, Int>(), seed = first_seed
  var stopped = 0
  for washes in calls {
    var apart = copy profiler, total: Cost? = Cost { steps: 0, probes: 0 }
    for wash in seed..seed + washes {
      var bay = SimulatedBay.new(wash), traced_bay = SimulatedBay.new(wash)
      cost = some(apart.run(edit bay, step_limit)) catch _ { none }
      steps = reference.trace(edit traced_bay, edit traced, step_limit)
      if cost?.steps != steps { panic("{name}: wash {wash} took the wrong number of steps") }
      if steps is none { stopped += 1 }
      total = if total is some(a) and cost is some(b) { a.plus(b) } else { none }
    }

    cost = some(profiler.simulate(seed, washes, step_limit)) catch _ { none }
    if cost != total { panic("{name}: the cost is wrong") }
    if profiler.report(0).stopped != stopped { panic("{name}: the stopped washes are miscounted") }
    for number, count in profiler.counts {
      if count != (traced.get(profiler.path(number)) else 0) {
        panic("{name}: path {number} is miscounted")
      }
    }

    profiler.tune()
    seed += washes
  }
}

fn main() {
  check("the demo", controller.build(), 0, [1000, 17_000], 10_000)
  for seed in 0..100 {
    var rng = random.new(seed)
    calls: List<Size> = [rng.below(600), 2048 + rng.below(3000)]
    size = 1 + rng.below(21)
    check("halting program {seed}", halting_program(edit rng, size, constants), seed, calls, 1000)
    check("varied program {seed}", varied_program(edit rng, size, constants), -seed, calls, 60)
  }
}
