import ../program { Builder }
import ../testing/helpers { ScriptedBay }

test "a program computes with what it senses, and drives the bay" {
  var code = Builder.new()
  code.sense(:r0, :dirt)
  code.set(:r15, Register.r0)
  code.multiply(:r15, 3)
  code.subtract(:r15, 1)
  code.add(:r15, Register.r0)
  code.drive(:soap, Register.r15)
  code.wait(Register.r0)
  code.drive(:soap, Register.r7)
  code.halt()

  var bay = ScriptedBay { readings: [10] }
  expect code.build().run(edit bay).steps == 9
  expect bay.events == [:sensed(:dirt, 10), :drove(:soap, 39), :waited(10), :drove(:soap, 0)]
}

test "arithmetic wraps around" {
  var code = Builder.new()
  code.set(:r0, Int.max_value())
  code.add(:r0, 1)
  code.wait(Register.r0)
  code.subtract(:r0, 1)
  code.wait(Register.r0)
  code.multiply(:r0, 2)
  code.wait(Register.r0)
  code.halt()

  var bay = ScriptedBay {}
  _ = code.build().run(edit bay)
  expect bay.events == [:waited(Int.min_value()), :waited(Int.max_value()), :waited(-2)]
}

// Returns those of the readings -1, 0 and 1 that make the program jump, when compared with 0.
fn readings_that_jump(comparison: Comparison) -> List<Int> {
  var code = Builder.new()
  code.sense(:r0, :air_temperature)
  code.jump_if(:r0, comparison, 0, "done")
  code.wait(1)
  code.label("done")
  code.halt()

  built = code.build()
  [-1, 0, 1].filter(reading => {
    var bay = ScriptedBay { readings: [reading] }
    built.run(edit bay).steps == 3
  })
}

test readings_that_jump {
  :equals       => [0]
  :differs_from => [-1, 1]
  :below        => [-1]
  :at_most      => [-1, 0]
  :above        => [1]
  :at_least     => [0, 1]
}

test "a program that never halts is stopped at the first jump past the limit" {
  var code = Builder.new()
  code.label("spin")
  code.wait(1)
  if each(false, true) { code.jump_if(:r0, :equals, 0, "spin") }
  code.jump("spin")

  (step_limit, waits) = each((0, 1), (5, 3), (6, 4))
  var bay = ScriptedBay {}
  expect code.build().run(edit bay, step_limit) fails OutOfSteps { step_limit }
  expect bay.events.size == waits
}

test "a stopped run's message names the step limit" {
  expect "{OutOfSteps { step_limit: 9 }}"
    == "the program hadn't halted after its step_limit of 9 steps"
}
