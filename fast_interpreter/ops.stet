// What the fast interpreter runs. translate.stet makes these ops from a rewritten program, and
// engine.stet runs them.
//
// The ops are laid out in traces. A trace follows the program's likely route, so that going on to
// the next op costs nothing, and only an Exit has to add up what has run.

import ../bay { Actuator, Sensor }
import ../machine/bytecode { Address, Comparison, Register }
import ../machine/machine { Cost }
import ./tally { Gain }

// The machine's registers are followed by one more, which is always 0.
pub const zero_slot = Register.all.size
pub type Slot = u8 where it <= zero_slot

// A slot's word plus a constant. That covers both kinds of operand with no test.
pub data Sum { slot: Slot, constant: Int }

// What a trace has run before one of its ops, and the sum of its `path_add` probes. The engine's
// totals leave this out.
pub data Lead { cost: Cost = Cost { steps: 0, probes: 0 }, path: Int = 0 }

// A jump to another op. It gains its own lead, less that of its target.
pub data Exit { target: u32 = 0, gain: Gain = Gain.of(0, Cost { steps: 0, probes: 0 }) }

// The target of an exit that ends the run.
pub const halted = u32.max_value()

// The words from `low` to `low + span`, wrapping around. Any comparison with a constant is one.
pub data Range { low: Int, span: u64 }

pub const every_word = Range { low: 0, span: u64.max_value() }

pub inline fn Range.has(self, word: Int) -> Bool { u64.wrap(word -% @low) <= @span }

// Takes the exit unless the register is in the range.
pub data Test { register: Register, stay: Range, exit: Exit }

// One of several drives that share an op. Its level is like a Sum, but smaller.
pub data Drive { actuator: Actuator, slot: Slot, constant: i32 }

// Going from op to op costs more than most instructions do, so the usual runs of them have ops of
// their own.
pub type Op =
  // Each of these reads its sensor into the test's register, and then makes the test. With an op
  // for each sensor, the bay's own `match` on the sensor is compiled away.
  | package(Test)
  | height(Test)
  | dirt(Test)
  | roof_rack(Test)
  | open_bed(Test)
  | air_temperature(Test)
  | soap_left(Test)
  | water_pressure(Test)
  | car_ready(Test)
  | position(Test)
  | brush_load(Test)
  | exit_blocked(Test)
  | emergency_stop(Test)
  | test(Test)
  | compare(Register, Comparison, Register, Exit)  // Takes the exit if the comparison holds.
  | set(Register, Sum)
  | add(Register, Register)
  | subtract(Register, Sum)
  | multiply(Register, Sum)
  | drive(Actuator, Sum)
  | drive_2([Drive; 2])
  | drive_3([Drive; 3])
  | drive_4([Drive; 4])
  | wait(Sum)
  | jump(Exit)
  // These count the path at the path register plus their offset. A restart then clears the
  // register.
  | path_count(u32)
  | path_restart(u32, Exit)
  | wait_and_restart(Sum, u32, Exit)

pub fn Op.sense(sensor: Sensor, test: Test) -> Op {
  match sensor {
    :package => :package(test)
    :height => :height(test)
    :dirt => :dirt(test)
    :roof_rack => :roof_rack(test)
    :open_bed => :open_bed(test)
    :air_temperature => :air_temperature(test)
    :soap_left => :soap_left(test)
    :water_pressure => :water_pressure(test)
    :car_ready => :car_ready(test)
    :position => :position(test)
    :brush_load => :brush_load(test)
    :exit_blocked => :exit_blocked(test)
    :emergency_stop => :emergency_stop(test)
  }
}

// The op's test, if it has one.
pub fn Op.own_test(self) -> edit Test? {
  match edit self {
    :package(test) | :height(test) | :dirt(test) | :roof_rack(test) | :open_bed(test) => test
    :air_temperature(test) | :soap_left(test) | :water_pressure(test) | :car_ready(test) => test
    :position(test) | :brush_load(test) | :exit_blocked(test) | :emergency_stop(test) => test
    :test(test) => test
    else => none
  }
}

// The op's exit, if it has one.
pub fn Op.exit(self) -> edit Exit? {
  match edit self {
    :compare(_, _, _, exit) | :jump(exit) | :path_restart(_, exit) => exit
    :wait_and_restart(_, _, exit) => exit
    else => (try @own_test()).exit
  }
}

// An op that exits go to, with the address that it stands for.
pub data Entry { op: u32, address: Address, lead: Lead }

// The entries are in the order of their ops. No lead has more steps than `longest_trace`.
pub data Translation { ops: List<Op>, entries: List<Entry>, longest_trace: Int }

// Several entries can share an op, if only jumps lie between them. This returns the first, so that
// a run that carries on from it misses none of those jumps, where it might have to stop.
pub fn Translation.entry_of(self, op: u32) -> Entry {
  @entries[@entries.partition_point(entry => entry.op < op)]
}
