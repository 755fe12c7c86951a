// Programs made at random, which only the tests and their scripts use.

import random

import ../bay { Actuator, Sensor }
import ../machine/bytecode { Comparison, Register }
import ../program { Builder, Program, Value }

// Jumps go anywhere, so these programs have nested loops, loops with several ways in, loops that
// never end and code that's never reached. Most jumps are short, or little would be reached.
pub fn random_program(edit rng: random.Rng, size: Size) -> Program {
  var code = Builder.new()
  for address in 0..size {
    code.label("at{address}")
    register = Register.all[rng.below(2)]
    near = min(address + 1 + rng.below(4), size - 1)
    target = "at{if rng.below(3) == 0 { rng.below(size) } else { near }}"

    match if address == size - 1 { rng.below(3) } else { rng.below(24) } {
      0 => code.halt()
      1..=2 => code.jump(target)
      3..=12 => code.jump_if(register, Comparison.all[rng.below(6)], rng.below(3), target)
      13..=18 => code.sense(register, :dirt)
      19 => code.add(register, 1)
      20 => code.subtract(register, Register.r0)
      21 => code.wait(register)
      else => code.drive(:soap, address)
    }
  }

  code.build()
}

// Like `random_program`, but with every kind of instruction, sensor and operand, and with the runs
// of instructions that real controllers have. Each picks three registers out of the 16, so that
// what one instruction writes, another is likely to read.
pub fn varied_program(edit rng: random.Rng, size: Size, constants: [Int]) -> Program {
  var code = Builder.new()
  registers = List.filled_by(3, _ => Register.all[rng.below(Register.all.size)])
  add_places(edit code, edit rng, size, registers, constants, way_back: "at")
  if rng.below(3) == 0 { code.halt() } else { code.jump("at{rng.below(size)}") }
  code.build()
}

// Like `varied_program`, but every wash ends within a few passes, so that a batch can finish. Its
// registers start as readings, so the washes go different ways and last different times.
pub fn halting_program(edit rng: random.Rng, size: Size, constants: [Int]) -> Program {
  var code = Builder.new(), registers = List<Register>()
  registers.extend(Register.all)
  rng.shuffle(edit registers)
  (fuel, others) = (registers[0], registers[1..4])
  code.sense(fuel, :dirt)
  for register in others { code.sense(register, Sensor.all[rng.below(Sensor.all.size)]) }

  add_places(edit code, edit rng, size, others, constants, way_back: "back")
  code.jump("back0")
  for place in 0..size {
    code.label("back{place}")
    code.subtract(fuel, 20)
    code.jump_if(fuel, :above, 0, "at{rng.below(place + 1)}")
    code.halt()
  }

  code.build()
}

// Labels the places "at0", "at1" and so on, and then their end. A jump that doesn't lead onward
// goes to a label that has `way_back` for its "at".
fn add_places(
  edit code: Builder,
  edit rng: random.Rng,
  size: Size,
  registers: [Register],
  constants: [Int],
  way_back: Str,
) {
  for place in 0..size {
    code.label("at{place}")
    near = min(place + 1 + rng.below(3), size)
    to = if rng.below(4) == 0 { rng.below(size) } else { near }
    target = "{if to > place { "at" } else { way_back }}{to}"
    register = registers[rng.below(registers.size)]
    if rng.below(4) == 0 {
      other = registers[rng.below(registers.size)]
      add_any(edit code, edit rng, register, other, target)
    } else {
      constant = constants[rng.below(constants.size)]
      add_any(edit code, edit rng, register, constant, target)
    }
  }

  code.label("at{size}")
}

fn add_any(
  edit code: Builder,
  edit rng: random.Rng,
  register: Register,
  value: any Value,
  target: Str,
) {
  comparison = Comparison.all[rng.below(Comparison.all.size)]
  sensor = Sensor.all[rng.below(Sensor.all.size)]
  match rng.below(32) {
    0 => code.halt()
    1..=2 => code.jump(target)
    3..=7 => code.jump_if(register, comparison, value, target)
    8..=13 => {
      code.sense(register, sensor)
      code.jump_if(register, comparison, value, target)
    }
    14..=16 => code.sense(register, sensor)
    17..=18 => code.set(register, value)
    19..=20 => code.add(register, value)
    21 => code.subtract(register, value)
    22 => code.multiply(register, value)
    23..=25 => code.wait(value)
    else => {
      for _ in 0..=rng.below(5) {
        actuator = Actuator.all[rng.below(Actuator.all.size)]
        if rng.below(2) == 0 { code.drive(actuator, value) } else { code.drive(actuator, register) }
      }
    }
  }
}
