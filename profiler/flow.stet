// Finds a program's basic blocks, and the back edges that close its loops.

import graph { Graph }

import ../machine/bytecode { Address, Instruction }
import ./flow_check

// A way out of a block. An edge holds its target's index among the blocks.
pub type Exit = forward(Size) | back(Size) | halt

pub fn Exit.forward_target(self) -> Size? {
  if self is :forward(target) { target } else { none }
}

// The address that the exit goes to, or none for a halt.
pub fn Exit.destination(self, blocks: [Block]) -> Address? {
  match self {
    :forward(target) | :back(target) => blocks.get(target)?.start
    :halt => none
  }
}

// Control enters a block only at `start`, and leaves it only after `last`. The exit that falls
// through comes first. A jump to the very next instruction is the same exit as falling through.
pub data Block { start: Address, last: Address, exits: List<Exit> }

// Returns the blocks that control can reach, in depth-first postorder. So a forward edge leads to
// an earlier block of the list, and the program starts in the last one. Every other edge is a back
// edge, which leaves no cycle uncut even if a loop has several ways in.
pub fn find_blocks(code: [Instruction]) -> List<Block> {
  claim flow_check.is_flow_of(code, result)

  // `graph` claims too little about its search to prove this, so the answer is checked.
  blocks = search_blocks(code)
  if not flow_check.passes(code, blocks) { panic("the blocks don't match the program") }
  blocks
}

fn search_blocks(code: [Instruction]) -> List<Block> {
  spans = split(code)
  var span_at = Map<Address, Size>()
  for index, span in spans { span_at[span.start] = index }

  flow = Graph.of(spans, (edit edges, span) => {
    for address in successors(code, span.last) { edges.add(span_at[address]) }
  })

  // allow(slow-guard): the list of starts that it checks has one item.
  order = flow.postorder([0])
  var block_of = Map<u32, Size>()
  for block, span in order { block_of[span] = block }

  List.filled_by(order.size, block => {
    span = spans[order[block]]
    exits = flow.successors(order[block]).map(successor => exit_to(block, block_of[successor]))
    Block {
      start: span.start,
      last: span.last,
      exits: if exits.is_empty() { [:halt] } else { exits },
    }
  })
}

fn exit_to(source: Size, target: Size) -> Exit {
  if target < source { :forward(target) } else { :back(target) }
}

data Span { start: Address, last: Address }

// Cuts the code before each jump's target, and after each jump and halt.
fn split(code: [Instruction]) -> List<Span> {
  var is_cut_before = List.filled(code.size + 1, false)
  for address, instruction in code {
    if instruction.target() is some(target) { is_cut_before[target] = true }
    if instruction is :jump(_) | :jump_if(_, _, _, _) | :halt { is_cut_before[address + 1] = true }
  }

  var spans = List<Span>(), start = 0
  for last in 0..code.size {
    if not is_cut_before[last + 1] { continue }
    spans.push(Span { start: Address(start), last: Address(last) })
    start = last + 1
  }

  spans
}

fn successors(code: [Instruction], address: Address) -> List<Address> {
  var next = List<Address>()
  if code[address].falls_through() { next.push(address + 1) }
  if code[address].target() is some(target) { next.push_unique(target) }
  next
}
