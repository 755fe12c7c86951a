// A slow and plain version of the profiler, which only the tests use. It's written from the spec's
// words, and shares nothing with the real one but types. Keep it that way.

import ../bay { Bay }
import ../machine/bytecode { Address, Comparison, Instruction, Operand }
import ../profiler/paths { Beginning, Path }
import ../program { Program }

pub type Reference {
  code: List<Instruction>,
  block_starts: Set<Address>,

  // Each is from one block's start to another's.
  back_edges: Set<(Address, Address)> = Set(),
}

pub fn Reference.of(program: Program) -> Reference {
  var block_starts = Set<Address>.of([0])
  for address, instruction in program.code {
    match instruction {
      :jump(target) | :jump_if(_, _, _, target) =>
        block_starts.extend([target, Address(address + 1)])
      :halt => block_starts.add(Address(address + 1))
      else => {}
    }
  }

  var reference = Reference { code: program.code, block_starts }
  var route = List<Address>(), seen = Set<Address>()
  reference.find_back_edges(0, edit route, edit seen)
  reference
}

// A back edge returns to a block that's on the route by which the search got here.
fn Reference.find_back_edges(
  edit self,
  block: Address,
  edit route: List<Address>,
  edit seen: Set<Address>,
) {
  seen.add(block)
  route.push(block)
  for next in @blocks_after(block) {
    if route.has(next) { @back_edges.add((block, next)) }

    // allow(may-not-terminate): each call marks another block as seen.
    if not seen.has(next) { @find_back_edges(next, edit route, edit seen) }
  }

  _ = route.pop()
}

fn Reference.blocks_after(self, block: Address) -> List<Address> {
  var end = block + 1
  while not @block_starts.has(end) { end += 1 }

  match @code[end - 1] {
    :halt => []
    :jump(target) => [target]
    :jump_if(_, _, _, target) if target != end => [end, target]
    else => [end]
  }
}

// Finds every path by walking it.
pub fn Reference.all_paths(self) -> List<Path> {
  var found = List<Path>()
  @walk(:start, [0], edit found)
  for header in Set.of(@back_edges.map(((_, header)) => header)) {
    @walk(:after_back_edge, [header], edit found)
  }

  found
}

fn Reference.walk(self, beginning: Beginning, blocks: List<Address>, edit found: List<Path>) {
  block = blocks[blocks.size - 1]
  if @blocks_after(block).is_empty() { found.push(Path { beginning, blocks, ending: :halt }) }
  for next in @blocks_after(block) {
    if @back_edges.has((block, next)) {
      found.push(Path { beginning, blocks: copy blocks, ending: :back_edge(next) })
    } else {
      // allow(may-not-terminate): without its back edges, the graph has no cycle.
      @walk(beginning, copy blocks + [next], edit found)
    }
  }
}

// Runs the original program, writing down each block that it enters, and counts each path that it
// finishes. Returns the number of steps, or none if it was stopped.
pub fn Reference.trace(
  self,
  edit bay: any Bay,
  edit counts: Map<Path, Int>,
  step_limit: Int,
) -> Int? {
  var registers = List.filled(16, 0), steps = 0, address: Address = 0
  var beginning = Beginning.start, blocks: List<Address> = [0]
  loop {
    instruction = @code[address]
    steps += 1
    if instruction is :halt {
      counts.increment(Path { beginning, blocks, ending: :halt })
      return steps
    }

    if instruction is :jump(_) | :jump_if(_, _, _, _) and steps > step_limit { return none }
    address = execute(instruction, edit registers, edit bay) else (address + 1)
    if not @block_starts.has(address) { continue }

    if @back_edges.has((blocks[blocks.size - 1], address)) {
      counts.increment(Path { beginning, blocks: copy blocks, ending: :back_edge(address) })
      beginning = :after_back_edge
      blocks.clear()
    }

    blocks.push(address)
  }
}

// Returns the target if it jumps.
fn execute(instruction: Instruction, edit registers: [Int], edit bay: any Bay) -> Address? {
  match instruction {
    :set(to, value) => registers[Int(to)] = evaluate(value, registers)
    :add(to, value) => registers[Int(to)] +%= evaluate(value, registers)
    :subtract(to, value) => registers[Int(to)] -%= evaluate(value, registers)
    :multiply(to, value) => registers[Int(to)] *%= evaluate(value, registers)
    :sense(to, sensor) => registers[Int(to)] = bay.sense(sensor)
    :drive(actuator, level) => bay.drive(actuator, evaluate(level, registers))
    :wait(seconds) => bay.wait(evaluate(seconds, registers))
    :jump(target) => return target
    :jump_if(register, comparison, value, target) => {
      if compare(registers[Int(register)], comparison, evaluate(value, registers)) { return target }
    }
    else => panic("an original program has no probes, and its halts aren't executed here")
  }

  none
}

fn evaluate(operand: Operand, registers: [Int]) -> Int {
  match operand {
    :register(register) => registers[Int(register)]
    :constant(value) => value
  }
}

fn compare(left: Int, comparison: Comparison, right: Int) -> Bool {
  if left < right { return comparison is :differs_from | :below | :at_most }
  if left > right { return comparison is :differs_from | :above | :at_least }
  comparison is :equals | :at_most | :at_least
}
