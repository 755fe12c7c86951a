// A program's acyclic paths. A back edge ends one path, and starts the next at the loop's header.
//
// The numbering has a node for each block, under the block's own index, and then an entry node. The
// entry has one edge for the start of a run, and one for each header.

import ./bytecode { Address, Instruction }
import ./flow { Block }
import ./numbering { Numbering, PathLimit, TooManyPaths }

// Whether a path starts a run, or follows a back edge.
pub type Beginning = start | after_back_edge

// A back edge holds the address of the header that it returns to.
pub type Ending = halt | back_edge(Address)

// Each block is given by the address of its first instruction.
pub data Path { beginning: Beginning, blocks: List<Address>, ending: Ending }

// An edge out of the entry node.
pub data Entrance { beginning: Beginning, block: Size }

pub type Paths {
  pub readonly blocks: List<Block>,
  pub readonly entrances: List<Entrance>,
  numbering: Numbering,
}

pub fn Paths.of(code: [Instruction], path_limit: PathLimit) -> Paths fails TooManyPaths {
  blocks = flow.find_blocks(code)
  entrances = find_entrances(blocks)

  var targets = blocks.map(block => block.exits.map(exit => exit.forward_target()))
  targets.push(entrances.map(entrance => some(entrance.block)))
  numbering = Numbering.of(targets, path_limit)
  Paths { blocks, entrances, numbering }
}

// A header has one entrance however many back edges it has, or its paths would be numbered twice.
// The start of a run comes first, and then the headers from the last block of the list down.
fn find_entrances(blocks: [Block]) -> List<Entrance> {
  var is_header = List.filled(blocks.size, false)
  for block in blocks {
    for exit in block.exits {
      if exit is :back(header) { is_header[header] = true }
    }
  }

  var entrances: List<Entrance> = [Entrance { beginning: :start, block: blocks.size - 1 }]
  for block in reverse 0..blocks.size {
    if is_header[block] {
      entrances.push(Entrance { beginning: :after_back_edge, block })
    }
  }

  entrances
}

pub fn Paths.count(self) -> Int { @numbering.path_count() }

// What a path's number gains by leaving a block through one of its exits.
pub fn Paths.exit_value(self, block: Size, choice: Size) -> Int { @numbering.value(block, choice) }

// What a path's number begins as after a back edge to this header. At the start of a run, it's 0.
pub fn Paths.restart_value(self, header: Size) -> Int {
  choice = 1 + @entrances[1..].partition_point(entrance => entrance.block > header)
  @numbering.value(@blocks.size, choice)
}

// How many paths go on from a block.
pub fn Paths.count_from(self, block: Size) -> Int { @numbering.path_count_from(block) }

pub fn Paths.decode(self, number: Int) -> Path {
  require 0 <= number < @count()

  choices = @numbering.decode(number)
  entrance = @entrances[choices[0]]
  var path = Path { beginning: entrance.beginning, blocks: [], ending: :halt }
  var block = entrance.block
  for choice in choices[1..] {
    path.blocks.push(@blocks[block].start)
    match @blocks[block].exits[choice] {
      :forward(target) => block = target
      :back(header) => path.ending = :back_edge(@blocks[header].start)
      :halt => {}
    }
  }

  path
}

// Returns none if the program has no such path.
pub fn Paths.encode(self, path: Path) -> Int? {
  first = try path.blocks.first()
  entrance = try @entrances.find_where(entrance => {
    entrance.beginning == path.beginning and @blocks[entrance.block].start == first
  })

  var choices: List<Size> = [entrance], block = @entrances[entrance].block
  for address in path.blocks[1..] {
    exits = @blocks[block].exits
    choice = try exits.find_where(exit => exit is :forward(to) and @blocks[to].start == address)
    choices.push(choice)
    block = try exits[choice].forward_target()
  }

  choices.push(try @blocks[block].exits.find_where(exit => @ending_of(exit) == path.ending))
  @numbering.encode(choices)
}

// Returns none if the path goes on.
pub fn Paths.ending_of(self, exit: flow.Exit) -> Ending? {
  match exit {
    :forward(_) => none
    :back(header) => :back_edge(@blocks[header].start)
    :halt => :halt
  }
}
