// What it means for blocks to be a program's, and a check of that in linear time. The proofs about
// paths and probes rest on nothing else about flow.stet.

import ../machine/bytecode { Instruction }
import ./flow { Block }

pub spec fn is_flow_of(code: [Instruction], blocks: [Block]) -> Bool {
  code.size <= Size.max_items()
    and 0 < blocks.size <= Size.max_items()
    and blocks[blocks.size - 1].start == 0
    and (every index in 0..blocks.size { is_block_of(code, blocks, index) })
    and are_apart(blocks)
    and are_reached(blocks)
}

// No instruction is in two blocks.
pub spec fn are_apart(blocks: [Block]) -> Bool {
  every j in 0..blocks.size {
    every i in 0..j {
      blocks[i].last < blocks[j].start or blocks[j].last < blocks[i].start
    }
  }
}

// A forward edge leads to every block but the one that the program starts in.
pub spec fn are_reached(blocks: [Block]) -> Bool {
  every target in 0..blocks.size - 1 {
    any source in 0..blocks.size { blocks[source].exits.has(:forward(target)) }
  }
}

// Whether the block runs straight to its last instruction, and has an exit for each place that one
// can go.
pub fn is_block_of(code: [Instruction], blocks: [Block], index: Size) -> Bool {
  block = blocks.get(index) else return false
  if not block.start <= block.last < code.size { return false }

  runs_straight = every address in block.start..block.last { code[address].is_straight() }
  runs_straight and has_exits_of(code[block.last], blocks, block) and block.exits.all(exit => {
    match exit {
      :forward(target) => target < index
      :back(header) => index <= header < blocks.size
      :halt => true
    }
  })
}

pub fn has_exits_of(last: Instruction, blocks: [Block], block: Block) -> Bool {
  exits = block.exits
  if last.is_probe() or exits.is_empty() { return false }

  first = exits[0].destination(blocks)
  if not last.falls_through() { return exits.size == 1 and first == last.target() }
  if not (first is some(next) and next == Int(block.last) + 1) { return false }
  if last.target() is none or last.target() == first { return exits.size == 1 }
  exits.size == 2 and exits[1].destination(blocks) == last.target()
}

pub fn passes(code: [Instruction], blocks: [Block]) -> Bool {
  claim if result { is_flow_of(code, blocks) }

  blocks.size > 0
    and blocks[blocks.size - 1].start == 0
    and (every index in 0..blocks.size { is_block_of(code, blocks, index) })
    and check_apart(code.size, blocks)
    and check_reached(blocks)
}

fn check_apart(code_size: Size, blocks: [Block]) -> Bool {
  proved require every block in blocks { block.start <= block.last < code_size }
  claim if result { are_apart(blocks) }

  var is_taken = List.filled(code_size, false)
  for done, block in blocks {
    invariant every i in 0..done {
      every address in blocks[i].start..blocks[i].last + 1 { is_taken[address] }
    }

    (start, end) = (Int(block.start), Int(block.last) + 1)
    if any address in start..end { is_taken[address] } { return false }
    prove every i in 0..done {
      if blocks[i].last >= block.start and block.last >= blocks[i].start {
        is_taken[max(start, blocks[i].start)]
      }
    }

    for address in start..end { is_taken[address] = true }
  }

  true
}

fn check_reached(blocks: [Block]) -> Bool {
  claim if result { are_reached(blocks) }

  var source_of = List.filled(blocks.size, 0)
  for source, block in blocks {
    for exit in block.exits {
      if exit is :forward(target) { source_of[target] = source }
    }
  }

  every target in 0..blocks.size - 1 { blocks[source_of[target]].exits.has(:forward(target)) }
}
