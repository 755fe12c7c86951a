// The plain interpreter, which runs one instruction at a time.

import ../bay { Bay }
import ./bytecode { Address, Comparison, Instruction, Operand, Register }

pub const no_step_limit = Int.max_value()

// How many instructions a run executed. Steps are the program's own, and probes are the profiler's.
pub data Cost { steps: Int, probes: Int }

pub inline fn Cost.plus(self, other: Cost) -> Cost {
  Cost { steps: @steps + other.steps, probes: @probes + other.probes }
}

// The run was stopped before it halted, and the bay is as the program left it.
pub data OutOfSteps { step_limit: Int }

OutOfSteps is Shown {
  fn text(self) -> Text {
    "the program hadn't halted after its step_limit of {@step_limit} steps"
  }
}

pub type Registers = [Int; Register.all.size]

// A run that's under way.
pub data State {
  next: Size = 0,
  registers: Registers = [0; Register.all.size],

  // This wraps around, as a tally's does. Only the sum at the end of a path has to fit.
  path: u32 = 0,

  // How many instructions have run, and how many of those were probes.
  executed: Int = 0,
  probes: Int = 0,
}

// Runs code from its first instruction until it halts. Only a jump can keep a program running, so
// the limit is tested only there: the run stops at the first jump that's past it, taken or not.
// Probes aren't steps, so a rewritten program stops at the same point as its original.
pub fn run(code: [Instruction], edit bay: any Bay, edit counts: [Int], step_limit: Int) -> Cost
    fails OutOfSteps {
  resume(code, State {}, edit bay, edit counts, step_limit)
}

// Carries on with a run, as `run` would from there.
pub fn resume(
  code: [Instruction],
  start: State,
  edit bay: any Bay,
  edit counts: [Int],
  step_limit: Int,
) -> Cost fails OutOfSteps {
  var state = copy start
  loop {
    match state.step(code, edit bay, edit counts, step_limit) {
      :running => {}
      :halted => return Cost { steps: state.steps(), probes: state.probes }
      :stopped => fail OutOfSteps { step_limit }
    }
  }
}

pub type Status = running | halted | stopped

// Runs one instruction. proofs/exactness.stet calls this too, so keep all that a run does in here.
pub inline fn State.step(
  edit self,
  code: [Instruction],
  edit bay: any Bay,
  edit counts: [Int],
  step_limit: Int,
) -> Status {
  instruction = code[@next]
  @next += 1
  @executed += 1

  match instruction {
    :set(register, value) => @registers[Int(register)] = value_of(value, @registers)
    :add(register, value) => @registers[Int(register)] +%= value_of(value, @registers)
    :subtract(register, value) => @registers[Int(register)] -%= value_of(value, @registers)
    :multiply(register, value) => @registers[Int(register)] *%= value_of(value, @registers)
    :sense(register, sensor) => @registers[Int(register)] = bay.sense(sensor)
    :drive(actuator, level) => bay.drive(actuator, value_of(level, @registers))
    :wait(seconds) => bay.wait(value_of(seconds, @registers))
    :jump(target) => {
      if @steps() > step_limit { return :stopped }
      @next = target
    }
    :jump_if(register, comparison, value, target) => {
      if @steps() > step_limit { return :stopped }
      if holds(@registers[Int(register)], comparison, value_of(value, @registers)) {
        @next = target
      }
    }
    :halt => return :halted
    :path_add(amount, target) => {
      @probes += 1
      @path +%= u32.wrap(amount)
      @next = target
    }
    :path_count(offset) => {
      @probes += 1
      counts[@path +% u32.wrap(offset)] += 1
    }
    :path_restart(offset, start, target) => {
      @probes += 1
      counts[@path +% u32.wrap(offset)] += 1
      @path = u32.wrap(start)
      @next = target
    }
  }

  :running
}

pub inline fn State.steps(self) -> Int { @executed - @probes }

inline fn value_of(operand: Operand, registers: Registers) -> Int {
  match operand {
    :register(register) => registers[Int(register)]
    :constant(value) => value
  }
}

pub inline fn holds(left: Int, comparison: Comparison, right: Int) -> Bool {
  match comparison {
    :equals => left == right
    :differs_from => left != right
    :below => left < right
    :at_most => left <= right
    :above => left > right
    :at_least => left >= right
  }
}

pub proof fn opposites_disagree(left: Int, comparison: Comparison, right: Int) {
  claim holds(left, comparison.opposite(), right) != holds(left, comparison, right)
}
