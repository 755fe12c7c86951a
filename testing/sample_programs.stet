// Programs of any size, which only the tests and their scripts use.

import carwash { Builder, Program }

// Each may skip a wait, and doubles the paths. Simulated washes take it both ways, by a reading in
// r1. Its label is the prefix and its number.
pub fn add_choices(edit code: Builder, prefix: Str, count: Size) {
  for choice in 0..count {
    code.sense(:r1, :brush_load)
    code.jump_if(:r1, :below, 17, "{prefix}{choice}")
    code.wait(1)
    code.label("{prefix}{choice}")
  }
}

pub fn choices_in_a_row(count: Size, prefix: Str = "after") -> Program {
  var code = Builder.new()
  add_choices(edit code, prefix, count)
  code.halt()
  code.build()
}

// One path, which jumps from the end of the code to its beginning a block at a time.
pub fn long_chain(length: Size) -> Program {
  var code = Builder.new()
  code.jump("link{length}")
  code.label("link0")
  code.halt()
  for link in 1..=length {
    code.label("link{link}")
    code.jump("link{link - 1}")
  }

  code.build()
}

// A path can begin at any header and end at any back edge.
pub fn nested_loops(depth: Size) -> Program {
  var code = Builder.new()
  for level in 0..depth {
    code.label("header{level}")
    code.wait(1)
  }

  for level in reverse 0..depth { code.jump_if(:r0, :equals, 1, "header{level}") }
  code.halt()
  code.build()
}
