// Translates a rewritten program into ops. ops.stet explains traces, exits and leads.

import ../bay { Actuator }
import ../machine/bytecode { Address, Comparison, Instruction, Operand, Register }
import ../machine/machine { Cost }
import ./ops { Drive, Entry, Exit, Lead, Op, Range, Slot, Sum, Test, Translation }
import ./tally { Gain }

// A longer trace is cut in two. The engine hands a run over when it's within a trace of its step
// limit, so this keeps the slow end of such a run short. It also keeps each gain within what a
// tally allows.
const most_steps_in_a_trace = 256

const longest_copied_ending = 6

// An op's exit as the rewritten program sees it: the address that it goes to, and its own lead.
data Departure { op: u32, address: Address, lead: Lead }

type Translator {
  code: [Instruction],

  // Whether more than one edge leads to each address.
  is_join: List<Bool>,

  // These are for the joins, and for the first address of each trace.
  entries: Map<Address, Entry> = Map(),
  ops: List<Op> = [],
  departures: List<Departure> = [],
  longest_trace: Int = 0,

  // What the trace that's being written has run so far.
  lead: Lead = Lead {},

  // An op can only take in the next instruction if nothing jumps between them.
  last_entry: Size = 0,
}

pub fn translate(code: [Instruction]) -> Translation {
  var translator = Translator { code, is_join: find_joins(code) }
  _ = translator.entry_at(0)

  // Each new trace adds its own departures.
  var linked = 0
  while translator.departures.get(linked) is some(departure) {
    translator.link(departure)
    linked += 1
  }

  Translator { entries, ops, longest_trace, .. } = take translator
  Translation { ops, entries: entries.values(), longest_trace }
}

fn find_joins(code: [Instruction]) -> List<Bool> {
  var ways_in = List.filled(code.size, 0)
  ways_in[0] = 1
  for address, instruction in code {
    if instruction.falls_through() { ways_in[address + 1] += 1 }
    if instruction.target() is some(target) { ways_in[target] += 1 }
  }

  ways_in.map(ways => ways > 1)
}

// Whether the code from here soon ends its path at a back edge, with no branch on the way. Each
// trace that gets to such an ending has its own copy, which saves it an exit.
fn is_short_ending(code: [Instruction], start: Address) -> Bool {
  var address = start
  for _ in 0..longest_copied_ending {
    match code[address] {
      :path_restart(_, _, _) => return true
      :jump_if(_, _, _, _) | :halt => return false
      else => address = code[address].target() else (address + 1)
    }
  }

  false
}

fn Translator.link(edit self, departure: Departure) {
  entry = @entry_at(departure.address)
  edit exit = @ops[departure.op].exit() else panic("only an op with an exit has a departure")
  exit = Exit { target: entry.op, gain: gain_between(departure.lead, entry.lead) }
}

fn gain_between(own: Lead, target: Lead) -> Gain {
  Gain.of(own.path - target.path, Cost {
    steps: own.cost.steps - target.cost.steps,
    probes: own.cost.probes - target.cost.probes,
  })
}

// Writes a new trace, unless one already has the address.
fn Translator.entry_at(edit self, start: Address) -> Entry {
  if @entries.get(start) is some(entry) { return entry }

  @lead = Lead {}
  entry = @enter(start)
  var next = @add_instruction(start)
  while next is some(address) {
    is_shared = @is_join[address] and not is_short_ending(@code, address)
    if (is_shared and @entries.has(address)) or @lead.cost.steps >= most_steps_in_a_trace {
      @add_exit(:jump(Exit {}), address)
      break
    }

    if is_shared { _ = @enter(address) }
    next = @add_instruction(address)
  }

  @longest_trace = max(@longest_trace, @lead.cost.steps)
  entry
}

fn Translator.enter(edit self, address: Address) -> Entry {
  entry = Entry { op: u32(@ops.size), address, lead: @lead }
  @entries[address] = entry
  @last_entry = @ops.size
  entry
}

// Returns the address that the trace goes on to, or none if it ends here.
fn Translator.add_instruction(edit self, address: Address) -> Address? {
  instruction = @code[address]
  if instruction.is_probe() { @lead.cost.probes += 1 } else { @lead.cost.steps += 1 }

  match instruction {
    :set(register, value) => @add_op(:set(register, sum_of(value)))
    :add(register, :constant(value)) => @add_op(:set(register, plus(register, value)))
    :add(register, :register(other)) => @add_op(:add(register, other))
    :subtract(register, :constant(value)) => @add_op(:set(register, plus(register, 0 -% value)))
    :subtract(register, value) => @add_op(:subtract(register, sum_of(value)))
    :multiply(register, value) => @add_op(:multiply(register, sum_of(value)))
    :sense(register, sensor) => {
      @add_op(Op.sense(sensor, Test { register, stay: ops.every_word, exit: Exit {} }))
    }
    :drive(actuator, level) => @add_op(:drive(actuator, sum_of(level)))
    :wait(seconds) => @add_op(:wait(sum_of(seconds)))
    :jump(target) => return target
    :jump_if(register, comparison, value, target) => {
      // The spanning tree keeps additions off the busy edges, so one marks the unlikely way.
      if @code[address + 1] is :path_add(_, _) {
        return @add_branch(register, comparison, value, stay: target, leave: address + 1)
      }

      return @add_branch(register, comparison.opposite(), value, stay: address + 1, leave: target)
    }
    :halt => {
      @add_op(:jump(Exit { target: ops.halted, gain: gain_between(@lead, Lead {}) }))
      return none
    }
    :path_add(amount, target) => {
      @lead.path += amount
      return target
    }
    :path_count(offset) => @add_op(:path_count(u32.wrap(@lead.path + offset)))
    :path_restart(offset, start, target) => {
      @add_op(:path_restart(u32.wrap(@lead.path + offset), Exit {}))
      @lead.path = start
      @depart(target)
      return none
    }
  }

  address + 1
}

// The program goes to `stay` if the comparison holds. Returns where the trace goes on.
fn Translator.add_branch(
  edit self,
  register: Register,
  comparison: Comparison,
  value: Operand,
  stay: Address,
  leave: Address,
) -> Address {
  match value {
    :register(other) => @add_exit(:compare(register, comparison.opposite(), other, Exit {}), leave)
    :constant(constant) => {
      range = range_where(comparison, constant) else return leave
      if range != ops.every_word {
        @add_exit(:test(Test { register, stay: range, exit: Exit {} }), leave)
      }
    }
  }

  stay
}

fn Translator.add_op(edit self, op: Op) {
  if @ops.size > @last_entry and merged(@ops[@ops.size - 1], op) is some(both) {
    @ops[@ops.size - 1] = both
  } else {
    @ops.push(op)
  }
}

// The one op that does what these two do in turn, if there is one.
fn merged(first: Op, second: Op) -> Op? {
  match second {
    :test(test) => {
      var both = first
      edit own = try both.own_test()
      if own.register != test.register or own.stay != ops.every_word { return none }
      own = test
      both
    }
    :drive(actuator, level) => {
      last = try small_drive(actuator, level)
      match first {
        :drive(other, other_level) => :drive_2([try small_drive(other, other_level), last])
        :drive_2([a, b]) => :drive_3([a, b, last])
        :drive_3([a, b, c]) => :drive_4([a, b, c, last])
        else => none
      }
    }
    :path_restart(offset, exit) if first is :wait(seconds) =>
      :wait_and_restart(seconds, offset, exit)
    else => none
  }
}

fn small_drive(actuator: Actuator, level: Sum) -> Drive? {
  Drive { actuator, slot: level.slot, constant: try i32.of(level.constant) }
}

// The op's exit is filled in later, by `link`.
fn Translator.add_exit(edit self, op: Op, address: Address) {
  @add_op(op)
  @depart(address)
}

fn Translator.depart(edit self, address: Address) {
  @departures.push(Departure { op: u32(@ops.size - 1), address, lead: @lead })
}

// The words that compare with the constant in this way, or none if no word does.
fn range_where(comparison: Comparison, constant: Int) -> Range? {
  claim every word: Int {
    (result is some(range) and range.has(word)) == machine.holds(word, comparison, constant)
  }

  (low, high) = match comparison {
    :equals => (constant, constant)
    :differs_from => (constant +% 1, constant -% 1)
    :below => (Int.min_value(), try constant.checked_sub(1))
    :at_most => (Int.min_value(), constant)
    :above => (try constant.checked_add(1), Int.max_value())
    :at_least => (constant, Int.max_value())
  }

  span = u64.wrap(high -% low)
  if span == u64.max_value() { ops.every_word } else { Range { low, span } }
}

fn sum_of(operand: Operand) -> Sum {
  match operand {
    :register(register) => plus(register, 0)
    :constant(constant) => Sum { slot: ops.zero_slot, constant }
  }
}

fn plus(register: Register, constant: Int) -> Sum { Sum { slot: Slot(Int(register)), constant } }
