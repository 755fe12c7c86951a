// Runs many simulated washes on all the cores: in batches where it can, and otherwise one at a
// time.

import parallel

import ../machine/machine { Cost }
import ../profiler/instrumented { Instrumented }
import ../simulation { SimulatedBay }
import ./batch { Batch, batch_size }

// Fewer washes than this don't repay the start of a batch.
const smallest_batch = 24

// Each core needs counters of its own while it runs a portion. So a portion has to have enough
// washes to repay making and reading those, and a program with very many paths stays on one core.
const most_portions = 16
const smallest_portion = 2 * batch_size
const most_paths_for_each_wash = 16
const most_paths_to_copy = 1 << 22

// The cost of the washes that halted, and how many others ran out of steps.
pub data Outcome { cost: Cost = Cost { steps: 0, probes: 0 }, stopped: Int = 0 }

fn Outcome.plus(self, other: Outcome) -> Outcome {
  Outcome { cost: @cost.plus(other.cost), stopped: @stopped + other.stopped }
}

// How a portion's washes went, and the count of each path that it ran.
data Portion { outcome: Outcome, counts: List<(u32, Int)> }

// Runs the washes of consecutive seeds, and counts their paths.
pub fn run(
  program: Instrumented,
  first_seed: Int,
  washes: Size,
  step_limit: Int,
  edit counts: List<Int>,
) -> Outcome {
  portion_count =
    min(washes / max(smallest_portion, counts.size / most_paths_for_each_wash), most_portions)
  if portion_count < 2 or counts.size > most_paths_to_copy {
    return on_one_core(program, first_seed, washes, step_limit, edit counts)
  }

  path_count = counts.size
  portions = parallel.filled_by(portion_count, portion => {
    start = portion_start(portion, portion_count, washes)
    size = portion_start(portion + 1, portion_count, washes) - start
    var own_counts = List.filled(path_count, 0)
    outcome = on_one_core(program, first_seed + start, size, step_limit, edit own_counts)
    Portion { outcome, counts: without_zeros(own_counts) }
  })

  add_portions(portions, edit counts)
}

// Adds the portions' counts to those that are already there, and returns the sum of their outcomes.
fn add_portions(portions: [Portion], edit counts: [Int]) -> Outcome {
  claim result.stopped == portions.sum(portion => portion.outcome.stopped)
  claim result.cost.steps == portions.sum(portion => portion.outcome.cost.steps)
    and result.cost.probes == portions.sum(portion => portion.outcome.cost.probes)

  claim every number, count in old counts {
    counts[number] == count + portions.sum(portion => count_in(portion.counts, number))
  }

  var total = Outcome {}
  for portion in portions {
    total = total.plus(portion.outcome)
    add_counts(portion.counts, edit counts)
  }

  total
}

fn add_counts(found: [(u32, Int)], edit counts: [Int]) {
  claim every number, count in old counts { counts[number] == count + count_in(found, number) }

  for (path, times) in found { counts[path] += times }
}

spec fn count_in(found: [(u32, Int)], number: Int) -> Int {
  found.sum(entry => if entry.0 == number { entry.1 } else { 0 })
}

// Shares the batches out evenly, so that only the last portion has one that isn't full.
fn portion_start(portion: Int, portion_count: Int, washes: Size) -> Size {
  // Each portion ends where the next one starts, so between them they have every wash once.
  claim if portion == 0 { result == 0 }
  claim if portion == portion_count { result == washes }

  min(washes.ceil_div(batch_size) * portion / portion_count * batch_size, washes)
}

fn without_zeros(counts: [Int]) -> List<(u32, Int)> {
  claim every number, count in counts { count_in(result, number) == count }

  var found = List<(u32, Int)>()
  for number, count in counts {
    invariant every other, times in counts {
      count_in(found, other) == if other < number { times } else { 0 }
    }

    if count != 0 { found.push((u32(number), count)) }
  }

  found
}

fn on_one_core(
  program: Instrumented,
  first_seed: Int,
  washes: Size,
  step_limit: Int,
  edit counts: List<Int>,
) -> Outcome {
  stages =
    program.stages else return one_by_one(program, first_seed, washes, step_limit, edit counts)

  // Each batch that gives up is wasted, so they're tried only while most of them finish.
  var batch = Batch.new(stages), finished_less_wasted = 0
  var total = Outcome {}
  for done in 0..washes by batch_size {
    (seed, size) = (first_seed + done, min(washes - done, batch_size))
    var cost: Cost? = none
    if size >= smallest_batch and finished_less_wasted >= 0 {
      cost = batch.run(stages, seed, size, step_limit, edit counts)
      finished_less_wasted += if cost is none { -1 } else { 1 }
    }

    // A batch gives up before any of its washes would be stopped.
    total = total.plus(
      if cost is some(finished) {
        Outcome { cost: finished }
      } else {
        one_by_one(program, seed, size, step_limit, edit counts)
      }
    )
  }

  total
}

fn one_by_one(
  program: Instrumented,
  first_seed: Int,
  washes: Size,
  step_limit: Int,
  edit counts: List<Int>,
) -> Outcome {
  var total = Outcome {}
  for wash in 0..washes {
    var bay = SimulatedBay.new(first_seed + wash)
    cost = program.run(edit bay, edit counts, step_limit) catch _ {
      total.stopped += 1
      continue
    }

    total.cost = total.cost.plus(cost)
  }

  total
}
