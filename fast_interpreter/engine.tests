import random

import ../machine/bytecode { Comparison, Register }
import ../program { Builder, Program }
import ../testing/helpers {
  ScriptedBay, choose, paths_of, uses_every_register, with_any_tree, words,
}
import ../testing/random_programs { varied_program }
import ./translate { translate }

const least = Int.min_value()
const most = Int.max_value()

// Runs the program with both interpreters, under each of the limits.
fn agrees(edit rng: random.Rng, program: Program, readings: [Int], step_limits: [Int]) -> Bool {
  paths = paths_of(program)
  code = with_any_tree(edit rng, program, paths)
  translation = translate(code)
  var counts = List.filled(paths.count(), 0), plain_counts = List.filled(paths.count(), 0)
  for step_limit in step_limits {
    var bay = ScriptedBay { readings }, plain_bay = ScriptedBay { readings }
    cost = some(run(translation, code, edit bay, edit counts, step_limit)) catch _ { none }
    plain_cost = some(machine.run(code, edit plain_bay, edit plain_counts, step_limit)) catch _ {
      none
    }

    if cost != plain_cost or bay.events != plain_bay.events or counts != plain_counts {
      return false
    }
  }

  true
}

test "it gives the plain interpreter's calls, cost and counts" (seed: u32) {
  var rng = random.new(seed)
  for size in [1, 2, 3, 5, 8, 13, 21] {
    program = varied_program(edit rng, size, words)
    readings = List.filled_by(100, _ => words[rng.below(words.size)])
    step_limits = [least, rng.below(50), rng.below(200), 500]
    expect agrees(edit rng, program, readings, step_limits)
  }
}

test "a comparison with a constant is exact at the ends of a word's range" {
  comparison = each(Comparison.all)
  var rng = random.new(0)
  for constant in words {
    var code = Builder.new()
    code.sense(:r0, :dirt)
    code.jump_if(:r0, comparison, constant, "done")
    code.wait(1)
    code.label("done")
    code.halt()
    for reading in words { expect agrees(edit rng, code.build(), [reading], [most]) }
  }
}

test "a run stops at the same jump under every limit, however long its traces are" {
  length = each(1, 20, 300)
  var code = Builder.new(), rng = random.new(0)
  code.label("top")
  for link in 0..length {
    code.jump("link{link}")
    code.label("link{link}")
  }

  code.wait(1)
  choose(edit code, "top")
  code.halt()

  step_limits = List.filled_by(5 * length + 40, limit => limit) + [most]
  expect agrees(edit rng, code.build(), [1, 1, 1, 1], step_limits)
}

test "straight code is cut into traces that a tally can count" {
  var code = Builder.new(), rng = random.new(0)
  for _ in 0..3 * tally.greatest_change { code.wait(1) }
  code.halt()
  expect agrees(edit rng, code.build(), [], [0, most])
}

// A loop of choices, each of which skips a stretch that may be long enough to be cut into traces.
fn long_stretches(edit rng: random.Rng) -> Program {
  var code = Builder.new()
  code.label("top")
  for choice in 0..4 {
    choose(edit code, "after{choice}")
    length = [1, 250 + rng.below(12), rng.below(2 * tally.greatest_change)][rng.below(3)]
    for place in 0..length {
      if rng.below(8) == 0 { code.jump("{choice}.{place}") } else { code.wait(place) }
      code.label("{choice}.{place}")
    }

    code.label("after{choice}")
  }

  choose(edit code, "top")
  code.halt()
  code.build()
}

test "a trace that's cut keeps its additions, its probes and its step limit" {
  var rng = random.new(each(0..40))
  program = long_stretches(edit rng)
  readings = List.filled_by(30, _ => rng.below(2))
  step_limits = List.filled_by(20, _ => rng.below(3000)) + [most]
  expect agrees(edit rng, program, readings, step_limits)
}

test "a run keeps every register, wherever it's handed over to the plain interpreter" {
  var rng = random.new(0)
  step_limits = List.filled_by(250, limit => limit) + [most]
  expect agrees(edit rng, uses_every_register(), List.filled(17, 95), step_limits)
}

test "a run of several stints keeps its path, its cost and its limit" {
  passes = tally.longest_stint / 2
  var code = Builder.new(), rng = random.new(each(0..3))
  code.label("top")
  code.add(:r1, 1)
  code.multiply(:r2, 5)
  code.add(:r2, 1_000_000_007)
  code.jump_if(:r2, :below, 0, "test")
  code.add(:r3, 1)
  code.label("test")
  code.jump_if(:r1, :below, passes, "top")
  code.wait(Register.r3)
  code.halt()

  step_limits = [tally.longest_stint + 20, 2 * tally.longest_stint, most]
  expect agrees(edit rng, code.build(), [], step_limits)
}

test "a stint has room for a probe beside every step" {
  var code = Builder.new(), rng = random.new(0)
  code.label("spin")
  code.jump("spin")
  expect agrees(edit rng, code.build(), [], [5 * tally.longest_stint])
}
