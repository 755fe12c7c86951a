// The machine's instruction set.

import ../bay { Actuator, Sensor }

// The position of an instruction in its program.
pub type Address = u32

// Each holds a 64-bit word, which is 0 when a run starts.
pub type Register =
  | r0
  | r1
  | r2
  | r3
  | r4
  | r5
  | r6
  | r7
  | r8
  | r9
  | r10
  | r11
  | r12
  | r13
  | r14
  | r15

pub type Operand = register(Register) | constant(Int)
pub type Comparison = equals | differs_from | below | at_most | above | at_least

// The comparison that holds exactly when this one doesn't.
pub fn Comparison.opposite(self) -> Comparison {
  match self {
    :equals => :differs_from
    :differs_from => :equals
    :below => :at_least
    :at_most => :above
    :above => :at_most
    :at_least => :below
  }
}

// Arithmetic changes its first register, and wraps around as a processor's does.
pub type Instruction =
  | set(Register, Operand)
  | add(Register, Operand)
  | subtract(Register, Operand)
  | multiply(Register, Operand)
  | sense(Register, Sensor)
  | drive(Actuator, Operand)
  | wait(Operand)
  | jump(Address)
  | jump_if(Register, Comparison, Operand, Address)
  | halt
  // The rest are probes, which only the profiler writes. They touch nothing but the path register
  // and the counters, which nothing else can. One that stands on an edge goes on to its Address.
  | path_add(Int, Address)
  | path_count(Int)                  // Adds 1 to the counter at the path register plus this offset.
  | path_restart(Int, Int, Address)  // Counts likewise, and then sets the path register.

pub fn Instruction.is_probe(self) -> Bool {
  self is :path_add(_, _) | :path_count(_) | :path_restart(_, _, _)
}

// Whether this is one of a program's own instructions, and always goes on to the next.
pub fn Instruction.is_straight(self) -> Bool {
  not @is_probe() and self is not :jump(_) | :jump_if(_, _, _, _) | :halt
}

// Where the instruction can jump to, if it jumps at all.
pub fn Instruction.target(self) -> Address? {
  match self {
    :jump(target) | :jump_if(_, _, _, target) => target
    :path_add(_, target) | :path_restart(_, _, target) => target
    else => none
  }
}

// Whether the instruction after this one can be the next to run.
pub fn Instruction.falls_through(self) -> Bool {
  self is not :jump(_) | :halt | :path_add(_, _) | :path_restart(_, _, _)
}

// Changes where the instruction jumps to, if it jumps at all.
pub fn Instruction.retarget(edit self, new_target: fn(Address) -> Address) {
  match edit self {
    :jump(target) | :jump_if(_, _, _, target) => target = new_target(target)
    :path_add(_, target) | :path_restart(_, _, target) => target = new_target(target)
    else => {}
  }
}

// The same instruction with another target, if it has one.
pub spec fn Instruction.with_target(self, target: Address) -> Instruction {
  match self {
    :jump(_) => :jump(target)
    :jump_if(register, comparison, value, _) => :jump_if(register, comparison, value, target)
    :path_add(amount, _) => :path_add(amount, target)
    :path_restart(offset, start, _) => :path_restart(offset, start, target)
    else => self
  }
}

Operand is Shown {
  fn text(self) -> Text {
    match self {
      :register(register) => register.name
      :constant(value) => "{value}"
    }
  }
}

Instruction is Shown {
  fn text(self) -> Text {
    match self {
      :set(register, value) => "set {register.name}, {value}"
      :add(register, value) => "add {register.name}, {value}"
      :subtract(register, value) => "subtract {register.name}, {value}"
      :multiply(register, value) => "multiply {register.name}, {value}"
      :sense(register, sensor) => "sense {register.name}, {sensor.name}"
      :drive(actuator, level) => "drive {actuator.name}, {level}"
      :wait(seconds) => "wait {seconds}"
      :jump(target) => "jump {target}"
      :jump_if(register, comparison, value, target) => {
        "jump {target} if {register.name} {comparison.name} {value}"
      }
      :halt => "halt"
      :path_add(amount, next) => "path_add {amount}, then {next}"
      :path_count(offset) => "path_count {offset}"
      :path_restart(offset, start, next) => "path_restart {offset}, {start}, then {next}"
    }
  }
}

// One line for each instruction, with its address.
pub fn listing(code: [Instruction]) -> Text {
  var text = ""
  for address, instruction in code { text.add("{address}: {instruction}\n") }
  text
}
