// A program's blocks and probes in flat tables, for batch.stet.

import ../machine/bytecode { Instruction }
import ../machine/machine { Cost }
import ../profiler/flow { Block }

// A batch keeps masks for every block, and looks at them on each pass. With more blocks than this,
// washes are better run one at a time.
const most_blocks = 4096

// Where an exit leads. A back edge holds what the path register starts again at.
pub type Destination = forward(u32) | back(u32, Int) | halt

// A block's exit, with what its probe adds to the path register, and what the two cost to run.
pub data Way { to: Destination, addition: Int, cost: Cost }

// The second way is the one that jumps. A block with one exit has it in both places.
pub data Stage { instructions: List<Instruction>, ways: [Way; 2], has_branch: Bool }

// Returns a stage for each block, or none if the program doesn't suit a batch.
pub fn stages_of(
  code: [Instruction],
  blocks: [Block],
  probes: [List<Instruction?>],
) -> List<Stage>? {
  if blocks.size > most_blocks or not code.all(fits_a_lane) { return none }

  List.filled_by(blocks.size, index => {
    block = blocks[index]
    last = block.exits.size - 1
    Stage {
      instructions: code[block.start..block.last + 1],
      ways: [way_of(block, 0, probes[index][0]), way_of(block, last, probes[index][last])],
      has_branch: last > 0,
    }
  })
}

fn fits_a_lane(instruction: Instruction) -> Bool {
  match instruction {
    :set(_, value)
        | :add(_, value)
        | :subtract(_, value)
        | :multiply(_, value)
        | :drive(_, value)
        | :wait(value)
        | :jump_if(_, _, value, _) => {
      if value is :constant(constant) { i16.of(constant) is not none } else { true }
    }
    else => true
  }
}

fn way_of(block: Block, choice: Size, probe: Instruction?) -> Way {
  (addition, restart) = match probe {
    some(:path_add(amount, _)) | some(:path_count(amount)) => (amount, 0)
    some(:path_restart(offset, start, _)) => (offset, start)
    else => (0, 0)
  }

  to: Destination = match block.exits[choice] {
    :forward(target) => :forward(u32(target))
    :back(header) => :back(u32(header), restart)
    :halt => :halt
  }

  steps = Int(block.last - block.start) + 1
  Way { to, addition, cost: Cost { steps, probes: Int(probe is not none) } }
}
