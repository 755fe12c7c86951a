// A slow and plain version of the profiler, which only the tests use. It's written from the spec's
// words, and shares nothing with the real one but types. Keep it that way.

import ./bytecode { Address, Instruction }
import ./paths { Beginning, Path }
import ./program { Program }

pub type Reference {
  code: List<Instruction>,
  block_starts: Set<Address>,

  // Each is from one block's start to another's.
  back_edges: Set<(Address, Address)> = Set(),
}

pub fn Reference.of(program: Program) -> Reference {
  var block_starts = Set<Address>.of([0])
  for address, instruction in program.code {
    match instruction {
      :jump(target) | :jump_if(_, _, _, target) =>
        block_starts.extend([target, Address(address + 1)])
      :halt => block_starts.add(Address(address + 1))
      else => {}
    }
  }

  var reference = Reference { code: program.code, block_starts }
  var route = List<Address>(), seen = Set<Address>()
  reference.find_back_edges(0, edit route, edit seen)
  reference
}

// A back edge returns to a block that's on the route by which the search got here.
fn Reference.find_back_edges(
  edit self,
  block: Address,
  edit route: List<Address>,
  edit seen: Set<Address>,
) {
  seen.add(block)
  route.push(block)
  for next in @blocks_after(block) {
    if route.has(next) { @back_edges.add((block, next)) }
    if not seen.has(next) { @find_back_edges(next, edit route, edit seen) }
  }

  _ = route.pop()
}

fn Reference.blocks_after(self, block: Address) -> List<Address> {
  var end = block + 1
  while not @block_starts.has(end) { end += 1 }

  match @code[end - 1] {
    :halt => []
    :jump(target) => [target]
    :jump_if(_, _, _, target) if target != end => [end, target]
    else => [end]
  }
}

// Finds every path by walking it.
pub fn Reference.all_paths(self) -> List<Path> {
  var found = List<Path>()
  @walk(:start, [0], edit found)
  for header in Set.of(@back_edges.map(((_, header)) => header)) {
    @walk(:after_back_edge, [header], edit found)
  }

  found
}

fn Reference.walk(self, beginning: Beginning, blocks: List<Address>, edit found: List<Path>) {
  block = blocks[blocks.size - 1]
  if @blocks_after(block).is_empty() { found.push(Path { beginning, blocks, ending: :halt }) }
  for next in @blocks_after(block) {
    if @back_edges.has((block, next)) {
      found.push(Path { beginning, blocks, ending: :back_edge(next) })
    } else {
      @walk(beginning, blocks + [next], edit found)
    }
  }
}
