// Runs many simulated washes: in batches where it can, and otherwise one at a time.

import ./batch { Batch, batch_size }
import ./instrumented { Instrumented }
import ./machine { Cost }
import ./simulation { SimulatedBay }

// Fewer washes than this don't repay the start of a batch.
const smallest_batch = 16

// Runs the washes of consecutive seeds, and counts their paths. Returns their total cost, or none
// if any of them ran out of steps.
pub fn run(
  program: Instrumented,
  first_seed: Int,
  washes: Size,
  step_limit: Int,
  edit counts: List<Int>,
) -> Cost? {
  stages =
    program.stages else return one_by_one(program, first_seed, washes, step_limit, edit counts)

  // Each batch that gives up is wasted, so they're tried only while most of them finish.
  var batch = Batch.new(stages), finished_less_wasted = 0
  var total: Cost? = Cost { steps: 0, probes: 0 }
  for done in 0..washes by batch_size {
    (seed, size) = (first_seed + done, min(washes - done, batch_size))
    var cost: Cost? = none
    if size >= smallest_batch and finished_less_wasted >= 0 {
      cost = batch.run(stages, seed, size, step_limit, edit counts)
      finished_less_wasted += if cost is none { -1 } else { 1 }
    }

    total = sum(total, cost else one_by_one(program, seed, size, step_limit, edit counts))
  }

  total
}

fn one_by_one(
  program: Instrumented,
  first_seed: Int,
  washes: Size,
  step_limit: Int,
  edit counts: List<Int>,
) -> Cost? {
  var total: Cost? = Cost { steps: 0, probes: 0 }
  for wash in 0..washes {
    var bay = SimulatedBay.new(first_seed + wash)
    total = sum(total, some(program.run(edit bay, edit counts, step_limit)) catch _ { none })
  }

  total
}

fn sum(a: Cost?, b: Cost?) -> Cost? { (try a).plus(try b) }
