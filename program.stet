// Programs, and the builder that makes them. A Program can only come from `Builder.build`, so every
// jump in one lands on an instruction, and no run can pass its end.

import ./bay { Actuator, Bay, Sensor }
import ./machine/bytecode { Address, Comparison, Instruction, Operand, Register }
import ./machine/machine { Cost, OutOfSteps }

pub data Label { name: Text, address: Address }

pub type Program { internal readonly code: List<Instruction>, labels: List<Label> }
  claim stays_inside(@code) and are_in_order(@labels)

// Whether the code has only a program's own instructions, and none leads to an address outside it.
spec fn stays_inside(code: [Instruction]) -> Bool {
  code.size > 0 and not code[code.size - 1].falls_through() and has_targets_below(code, code.size)
}

spec fn has_targets_below(code: [Instruction], end: Int) -> Bool {
  every instruction in code {
    not instruction.is_probe() and if instruction.target() is some(target) { target < end }
  }
}

spec fn are_in_order(labels: [Label]) -> Bool {
  every j in 0..labels.size {
    every i in 0..j { labels[i].address <= labels[j].address }
  }
}

// Runs one wash. A program that's still running after `step_limit` instructions is stopped at its
// next jump.
pub fn Program.run(self, edit bay: any Bay, step_limit: Int = machine.no_step_limit) -> Cost
    fails OutOfSteps {
  var no_counts = List<Int>()
  machine.run(@code, edit bay, edit no_counts, step_limit)
}

// One line for each instruction, with its address.
pub fn Program.listing(self) -> Text { bytecode.listing(@code) }

// Names an address by the nearest label at or before it, as in "rinse" or "rinse+3". With no such
// label, it's just the number.
pub fn Program.name_of(self, address: Address) -> Text {
  claim result == @name(address)

  var name = ""
  @write_name(address, edit name)
  name
}

internal spec fn Program.name(self, address: Address) -> [u8] {
  label = @labels.last_where(label => label.address <= address) else return signed_decimal(address)
  if label.address == address { return label.name.bytes }
  label.name.bytes + "+" + signed_decimal(address - label.address)
}

// Adds the address's name to the text.
internal fn Program.write_name(self, address: Address, edit text: Text) {
  claim text == old text + @name(address)

  labels_before = @labels.partition_point(label => label.address <= address)
  label = @labels[..labels_before].last() else return text.add_int(address)
  text.add(label.name)
  if label.address != address { text.add("+{address - label.address}") }
}

// A register or a whole number. An instruction can read either.
pub trait Value { operand(self) -> Operand }

pub Register is Value {
  fn operand(self) -> Operand { :register(self) }
}

pub Int is Value {
  fn operand(self) -> Operand { :constant(self) }
}

pub type BuildError = missing_label(Text) | duplicate_label(Text) | runs_past_end

BuildError is Shown {
  fn text(self) -> Text {
    match self {
      :missing_label(name) => "a jump goes to the label {name}, which isn't in the program"
      :duplicate_label(name) => "the label {name} is in the program twice"
      :runs_past_end =>
        "the program has to end with a halt or a jump, and no jump can go to a label after that"
    }
  }
}

// Builds a program, an instruction for each call. A jump may come before its label.
pub type Builder {
  // Until `build`, a jump's target is an index into `jumps`, which has the name of its label.
  code: List<Instruction> = [],
  jumps: List<Text> = [],
  labels: List<Label> = [],
}
  claim are_in_order(@labels) and every label in @labels { label.address <= @code.size }
  claim has_targets_below(@code, @jumps.size)

pub fn Builder.new() -> Builder { Builder {} }

// Names the next instruction.
pub fn Builder.label(edit self, name: Str) {
  @labels.push(Label { name, address: Address(@code.size) })
}

pub fn Builder.set(edit self, register: Register, value: any Value) {
  @code.push(:set(register, value.operand()))
}

pub fn Builder.add(edit self, register: Register, value: any Value) {
  @code.push(:add(register, value.operand()))
}

pub fn Builder.subtract(edit self, register: Register, value: any Value) {
  @code.push(:subtract(register, value.operand()))
}

pub fn Builder.multiply(edit self, register: Register, value: any Value) {
  @code.push(:multiply(register, value.operand()))
}

// Reads a sensor into a register.
pub fn Builder.sense(edit self, register: Register, sensor: Sensor) {
  @code.push(:sense(register, sensor))
}

pub fn Builder.drive(edit self, actuator: Actuator, level: any Value) {
  @code.push(:drive(actuator, level.operand()))
}

pub fn Builder.wait(edit self, seconds: any Value) { @code.push(:wait(seconds.operand())) }

pub fn Builder.jump(edit self, label: Str) {
  target = @refer_to(label)
  @code.push(:jump(target))
}

// Jumps if the comparison holds, as in `jump_if(dirt, :below, 50, "rinse")`.
pub fn Builder.jump_if(
  edit self,
  register: Register,
  comparison: Comparison,
  value: any Value,
  label: Str,
) {
  target = @refer_to(label)
  @code.push(:jump_if(register, comparison, value.operand(), target))
}

pub fn Builder.halt(edit self) { @code.push(:halt) }

fn Builder.refer_to(edit self, label: Str) -> Address {
  @jumps.push(label)
  Address(@jumps.size - 1)
}

pub fn Builder.build(self) -> Program fails BuildError {
  // A program is refused only for one of these, and the failure names one that it has.
  claim fails
    == (@can_run_past_end()
      or @labels.any(label => @is_repeated(label.name))
      or @jumps.any(name => @is_missing(name)))
  claim if fails :runs_past_end { @can_run_past_end() }
  claim if fails :duplicate_label(name) { @is_repeated(name) }
  claim if fails :missing_label(name) { @jumps.has(name) and @is_missing(name) }

  // Each instruction is the one that was added, and each jump goes to its label.
  claim if succeeds {
    result.labels == @labels
      and result.code.size == @code.size
      and every at, added in @code { @is_built_as(added, result.code[at]) }
  }

  last = @code.last() else fail :runs_past_end
  if last.falls_through() { fail :runs_past_end }

  var addresses = Map<Text, Address>()
  for done, label in @labels {
    invariant every name, _ in addresses {
      any i in 0..done { @labels[i].name == name }
    }

    if addresses.has(label.name) { fail :duplicate_label(label.name) }
    addresses[label.name] = label.address
  }

  targets = @jumps.map(name => addresses.get(name) else fail BuildError.missing_label(name))
  if targets.any(target => target == @code.size) { fail :runs_past_end }

  var code = copy @code
  for edit instruction in code { instruction.retarget(jump => targets[jump]) }
  Program { code, labels: @labels }
}

// The claims above are written in terms of these definitions.

spec fn Builder.can_run_past_end(self) -> Bool {
  last = @code.last() else return true
  last.falls_through()
    or any label in @labels { label.address == @code.size and @jumps.has(label.name) }
}

spec fn Builder.is_repeated(self, name: Str) -> Bool {
  any j in 0..@labels.size {
    @labels[j].name == name and any i in 0..j { @labels[i].name == name }
  }
}

spec fn Builder.is_missing(self, name: Str) -> Bool {
  every label in @labels { label.name != name }
}

spec fn Builder.is_built_as(self, added: Instruction, built: Instruction) -> Bool {
  jump = added.target() else return built == added
  any label in @labels {
    @jumps.get(jump) == label.name and built == added.with_target(label.address)
  }
}
