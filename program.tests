test "each call adds an instruction, and jumps find their labels in both directions" {
  var code = Builder.new()
  code.set(:r1, 3)
  code.label("scrub")
  code.sense(:r0, :dirt)
  code.jump_if(:r0, :below, Register.r1, "done")
  code.multiply(:r0, 2)
  code.subtract(:r0, Register.r1)
  code.add(:r1, -1)
  code.drive(:soap, Register.r0)
  code.wait(5)
  code.jump("scrub")
  code.label("done")
  code.halt()

  expect code.build().listing().lines() == [
    "0: set r1, 3",
    "1: sense r0, dirt",
    "2: jump 9 if r0 below r1",
    "3: multiply r0, 2",
    "4: subtract r0, r1",
    "5: add r1, -1",
    "6: drive soap, r0",
    "7: wait 5",
    "8: jump 1",
    "9: halt",
  ]
}

test "an address is named by the nearest label before it" {
  var code = Builder.new()
  code.wait(1)
  code.label("rinse")
  code.wait(1)
  code.wait(1)
  code.label("done")
  code.halt()

  built = code.build()
  expect List.filled_by(4, at => built.name_of(Address(at))) == ["0", "rinse", "rinse+1", "done"]
}

test "a jump needs exactly one label of its name" {
  var code = Builder.new()
  code.jump("dry")
  expect code.build() fails :missing_label("dry")

  code.label("dry")
  code.halt()
  expect code.build() succeeds

  code.label("dry")
  code.halt()
  expect code.build() fails :duplicate_label("dry")
}

test "a program that could run past its end is refused" {
  var code = Builder.new()
  expect code.build() fails :runs_past_end

  code.label("top")
  code.jump_if(:r0, :equals, 0, "top")
  expect code.build() fails :runs_past_end

  code.jump("end")
  code.label("end")
  expect code.build() fails :runs_past_end
}

test "a label after the last instruction does no harm if nothing jumps to it" {
  var code = Builder.new()
  code.halt()
  code.label("end")
  expect code.build().listing() == "0: halt\n"
}

test "a refused program's message says why, and names any label that caused it" {
  expect "{BuildError.missing_label("dry")}"
    == "a jump goes to the label dry, which isn't in the program"
  expect "{BuildError.duplicate_label("dry")}" == "the label dry is in the program twice"
  expect "{BuildError.runs_past_end}"
    == "the program has to end with a halt or a jump, and no jump can go to a label after that"
}
