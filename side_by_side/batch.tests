import random

import ../machine/bytecode { Register }
import ../profiler/instrumented { Instrumented }
import ../profiler/placement
import ../program { Builder, Program }
import ../simulation { SimulatedBay }
import ../testing/helpers { doubtful_dirt, doubtful_seed, paths_of, rare_seed, uses_every_register }
import ../testing/random_programs { halting_program, varied_program }

type Outcome = agreed | gave_up | differed

// Runs the washes in a batch, and with the plain interpreter. A batch that gives up has to count
// nothing. The batch has been used before, so anything that it wrongly keeps will show.
fn outcome_of(program: Program, first_seed: Int, washes: BatchSize, step_limit: Int) -> Outcome {
  paths = paths_of(program)
  var edges = placement.forward_edges(paths), rng = random.new(first_seed)
  rng.shuffle(edit edges)
  instrumented = Instrumented.of(program, paths, edges)
  stages = instrumented.stages else panic("the program doesn't suit a batch")

  var batch = Batch.new(stages), counts = List.filled(paths.count(), 0)
  _ = batch.run(stages, 0, 40, 50, edit counts)
  var plain_counts = copy counts, plain_cost = Cost { steps: 0, probes: 0 }
  cost = batch.run(stages, first_seed, washes, step_limit, edit counts)
    else return if counts == plain_counts { :gave_up } else { :differed }

  for wash in 0..washes {
    var bay = SimulatedBay.new(first_seed + wash)
    one = machine.run(
      instrumented.rewritten.code,
      edit bay,
      edit plain_counts,
      step_limit,
    ) catch _ {
      return :differed
    }

    plain_cost = plain_cost.plus(one)
  }

  if cost == plain_cost and counts == plain_counts { :agreed } else { :differed }
}

const readings: List<Int> = [-32_768, -1, 0, 0, 1, 1, 2, 5, 17, 50, 90, 180, 32_767]

test "a batch gives the plain interpreter's cost and counts, or gives up" (seed: i32) {
  var rng = random.new(seed)
  for size in [1, 3, 8, 21] {
    program = varied_program(edit rng, size, readings)
    expect outcome_of(program, seed, 1 + rng.below(70), rng.below(150)) != :differed
  }
}

test "full batches of programs that halt give the plain interpreter's answers" (seed: i32) {
  var rng = random.new(seed)
  program = halting_program(edit rng, each(3, 13), readings)
  expect outcome_of(program, seed, batch_size - rng.below(40), machine.no_step_limit) != :differed
}

// A batch that always gave up would pass the tests above.
test "most batches of programs that halt are finished" {
  var rng = random.new(0)
  outcomes = List.filled_by(30, seed => {
    outcome_of(halting_program(edit rng, 13, readings), seed, batch_size, machine.no_step_limit)
  })

  expect not outcomes.has(:differed) and outcomes.count(outcome => outcome is :agreed) >= 20
}

// Takes the vehicle through, at a speed that depends on its dirt.
fn conveyor() -> Program {
  var code = Builder.new()
  code.sense(:r1, :dirt)
  code.add(:r1, 10)
  code.label("tick")
  code.drive(:conveyor, Register.r1)
  code.wait(20)
  code.sense(:r0, :water_pressure)
  code.jump_if(:r0, :at_least, Register.r1, "onward")
  code.add(:r2, 1)
  code.label("onward")
  code.subtract(:r2, 1)
  code.sense(:r0, :position)
  code.jump_if(:r0, :below, 300, "tick")
  code.jump_if(:r2, :below, -5, "done")
  code.wait(1)
  code.label("done")
  code.halt()
  code.build()
}

test "washes of different lengths finish in a batch of any size" {
  washes = each(31, 32, 33, 200, batch_size - 1, batch_size)
  expect outcome_of(conveyor(), each(Int.min_value(), Int.max_value() - (washes - 1)), washes, 1000)
    == :agreed
}

test "every register starts at 0, and goes with its wash when that moves to another lane" {
  expect outcome_of(uses_every_register(), 0, batch_size, 1000) == :agreed
}

test "it gives up rather than let a wash go past its step limit" {
  var code = Builder.new()
  code.label("again")
  code.add(:r0, 1)
  code.jump_if(:r0, :below, 10, "again")
  code.halt()

  expect outcome_of(code.build(), 0, 32, 21) == :agreed
  expect outcome_of(code.build(), 0, 32, 19) == :gave_up
}

test "it gives up on a result that a lane can't hold, but only in a wash that works it out" {
  (dirt, expected) = each((101, Outcome.agreed), (50, :gave_up))
  var code = Builder.new()
  code.sense(:r0, :dirt)
  code.set(:r1, 20_000)
  code.jump_if(:r0, :below, dirt, "clean")
  code.jump("work")
  code.label("clean")
  code.jump_if(:r0, :at_least, 10, "done")
  code.set(:r1, 1)
  code.label("work")
  match each(0..3) {
    0 => code.add(:r1, 12_768)
    1 => code.subtract(:r1, -12_768)
    else => code.multiply(:r1, -2)
  }

  code.label("done")
  code.halt()
  expect outcome_of(code.build(), 0, 64, 100) == expected
}

test "an overflow in one wash isn't hidden by another group, or by a later result that fits" {
  var code = Builder.new()
  code.sense(:r0, :dirt)
  code.sense(:r1, :soap_left)
  code.add(:r0, Register.r1)
  code.jump_if(:r0, :above, 0, "fits")
  code.set(:r2, 32_767)
  code.label("fits")
  code.add(:r2, 1)
  match each(0..3) {
    0 => code.add(:r3, 1)
    1 => code.subtract(:r3, 1)
    else => code.multiply(:r3, 1)
  }

  code.halt()
  place = each(0..most_groups) * (lane_count + 1)
  expect outcome_of(code.build(), rare_seed - place, batch_size, 100) == :gave_up
  expect outcome_of(code.build(), rare_seed + 1, batch_size, 100) == :agreed
}

test "washes that come back to one header by different edges all go on" {
  var code = Builder.new()
  code.label("top")
  code.add(:r1, 1)
  code.jump_if(:r1, :above, 3, "done")
  code.sense(:r0, :brush_load)
  code.jump_if(:r0, :below, 17, "top")
  code.jump("top")
  code.label("done")
  code.halt()
  expect outcome_of(code.build(), 0, batch_size, 100) == :agreed
}

test "it gives up if a random number may be wrong, in any of its groups" {
  var code = Builder.new()
  code.sense(:r0, :dirt)
  code.jump_if(:r0, :equals, doubtful_dirt, "done")
  code.wait(1)
  code.label("done")
  code.halt()
  expect outcome_of(code.build(), doubtful_seed - 40, 64, 100) == :gave_up

  // This puts the doubt in another lane of each group.
  place = each(0..most_groups) * (lane_count + 1)
  expect outcome_of(code.build(), doubtful_seed - place, batch_size, 100) == :gave_up
  expect outcome_of(code.build(), doubtful_seed - batch_size, batch_size, 100) == :agreed
}

test "it gives up when a few long washes keep all the lanes waiting" {
  var code = Builder.new()
  code.sense(:r0, :dirt)
  code.label("spin")
  code.jump_if(:r0, :equals, 0, "spin")
  code.halt()
  expect outcome_of(code.build(), 0, batch_size, machine.no_step_limit) == :gave_up
}
