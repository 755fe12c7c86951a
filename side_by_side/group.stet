// The machines of the washes that share a vector, and what each instruction does to them.

import ../machine/bytecode { Instruction, Operand, Register }
import ./crowd { Crowd, both, nobody, without }
import ./lane_bays { LaneBays }
import ./lanes { Lane, Mask, Row, assign, lane_count, lanes_where, row_of, zeros }

pub type Group { registers: [Row; Register.all.size], bays: LaneBays }

// It has no washes until `admit`.
pub fn Group.new() -> Group {
  Group { registers: [zeros; Register.all.size], bays: LaneBays.new() }
}

// Starts a new wash in each lane, with consecutive seeds.
pub fn Group.admit(edit self, first_seed: Int) {
  for edit register in @registers { register = zeros }
  @bays.admit(first_seed)
}

pub fn Group.is_sure(self) -> Bool { @bays.is_sure() }

pub inline fn Group.copy_lane(edit self, to: Lane, other: Group, from: Lane) {
  for register in 0..Register.all.size {
    @registers[register][to] = other.registers[register][from]
  }

  @bays.copy_lane(to, other.bays, from)
}

// Runs an instruction for the crowd. A conditional jump says in `jumped` which washes take it.
pub inline fn execute(
  instruction: Instruction,
  edit groups: [Group],
  crowd: Crowd,
  edit jumped: Crowd,
  edit has_overflowed: Bool,
) {
  match instruction {
    :set(register, value) => for_each(edit groups, value, (index, edit group, values) => {
      assign(edit group.registers[Int(register)], crowd[index], values)
    })
    :add(register, value) =>
      has_overflowed |= calculate(edit groups, crowd, register, value, (a, b) => a + b)
    :subtract(register, value) =>
      has_overflowed |= calculate(edit groups, crowd, register, value, (a, b) => a - b)
    :multiply(register, value) =>
      has_overflowed |= calculate(edit groups, crowd, register, value, (a, b) => a * b)
    :sense(register, sensor) => {
      for index, edit group in groups {
        readings = group.bays.sense(crowd[index], sensor)
        assign(edit group.registers[Int(register)], crowd[index], readings)
      }
    }
    :drive(actuator, level) => for_each(edit groups, level, (index, edit group, levels) => {
      group.bays.drive(crowd[index], actuator, levels)
    })
    :wait(seconds) => for_each(edit groups, seconds, (index, edit group, times) => {
      group.bays.wait(crowd[index], times)
    })
    :jump_if(register, comparison, value, _) => {
      holding = match comparison {
        :equals | :differs_from => compare(edit groups, register, value, (a, b) => a == b)
        :below | :at_least => compare(edit groups, register, value, (a, b) => a < b)
        :above | :at_most => compare(edit groups, register, value, (a, b) => a > b)
      }

      is_opposite = comparison is :differs_from | :at_least | :at_most
      jumped = if is_opposite { without(crowd, holding) } else { both(crowd, holding) }
    }
    else => {}
  }
}

// Calls `action` for each group, with the operand's value in each of its lanes.
inline fn for_each(edit groups: [Group], operand: Operand, action: fn(Int, edit Group, Row)) {
  match operand {
    :constant(constant) => {
      values: Row = [i16(constant); lane_count]
      for index, edit group in groups { action(index, edit group, values) }
    }
    :register(register) => {
      for index, edit group in groups {
        values = row_of(lane => group.registers[Int(register)][lane])
        action(index, edit group, values)
      }
    }
  }
}

// Returns whether any of the crowd's results was too large for its lane.
inline fn calculate(
  edit groups: [Group],
  crowd: Crowd,
  register: Register,
  value: Operand,
  operation: fn(i32, i32) -> i32,
) -> Bool {
  var overflows: Mask = 0
  for_each(edit groups, value, (index, edit group, right) => {
    edit left = group.registers[Int(register)]
    results = row_of(lane => i16.wrap(operation(left[lane], right[lane])))
    overflows |= crowd[index]
      & lanes_where(lane => operation(left[lane], right[lane]) != results[lane])
    assign(edit left, crowd[index], results)
  })

  overflows != 0
}

// Returns the lanes where the test holds, whether or not they're running it.
inline fn compare(
  edit groups: [Group],
  register: Register,
  value: Operand,
  test: fn(i16, i16) -> Bool,
) -> Crowd {
  var holding = nobody
  for_each(edit groups, value, (index, edit group, right) => {
    holding[index] = lanes_where(lane => test(group.registers[Int(register)][lane], right[lane]))
  })

  holding
}
