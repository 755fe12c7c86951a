// Programs of any size, which only the tests and their scripts use.

import carwash { Builder, Program }

// Each may skip a wait, and doubles the paths. Simulated washes take it both ways, by a reading in
// r1. Its label is the prefix and its number.
pub fn add_choices(edit code: Builder, prefix: Str, count: Size) {
  for choice in 0..count {
    code.sense(:r1, :brush_load)
    code.jump_if(:r1, :below, 17, "{prefix}{choice}")
    code.wait(1)
    code.label("{prefix}{choice}")
  }
}

pub fn choices_in_a_row(count: Size, prefix: Str = "after") -> Program {
  var code = Builder.new()
  add_choices(edit code, prefix, count)
  code.halt()
  code.build()
}
