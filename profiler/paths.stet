// A program's acyclic paths. A back edge ends one path, and starts the next at the loop's header.
//
// The numbering has a node for each block, under the block's own index, and then an entry node. The
// entry has one edge for the start of a run, and one for each header.

part proofs/paths

import ../machine/bytecode { Address, Instruction }
import ./flow { Block }
import ./flow_check
import ./numbering { Numbering, PathLimit, TooManyPaths, count_paths, paths_before }

// Whether a path starts a run, or follows a back edge.
pub type Beginning = start | after_back_edge

// A back edge holds the address of the header that it returns to.
pub type Ending = halt | back_edge(Address)

// Each block is given by the address of its first instruction.
pub data Path { beginning: Beginning, blocks: List<Address>, ending: Ending }

// An edge out of the entry node.
pub data Entrance { beginning: Beginning, block: Size }

pub type Paths {
  pub readonly code: ProofOnly<List<Instruction>>,
  pub readonly blocks: List<Block>,
  pub readonly entrances: List<Entrance>,
  numbering: Numbering,
}
  claim flow_check.is_flow_of(@code, @blocks)
  claim are_entrances_of(@blocks, @entrances)
  claim is_graph_of(@blocks, @entrances, @numbering.graph)
  claim total_paths(@numbering.graph) <= 1 << 30

pub fn Paths.of(code: [Instruction], path_limit: PathLimit) -> Paths fails TooManyPaths {
  // A program is refused if it has too many paths, and only then.
  claim fails == (total_paths(graph_of_code(code)) > path_limit)
  claim if succeeds {
    result.code == code and result.count() == total_paths(graph_of_code(code))
  }

  blocks = flow.find_blocks(code)
  entrances = find_entrances(blocks)
  graph = graph_of(blocks, entrances)
  prove every node in 0..graph.size { count_paths(graph, node) <= total_paths(graph) } by {
    no_block_has_more_paths(code, blocks, entrances, graph, node)
  }

  numbering = Numbering.of(graph, path_limit)
  Paths { code: proof_only(code), blocks, entrances, numbering }
}

// A header has one entrance however many back edges it has, or its paths would be numbered twice.
// The start of a run comes first, and then the headers from the last block of the list down.
fn find_entrances(blocks: [Block]) -> List<Entrance> {
  proved require blocks.size > 0
  claim are_entrances_of(blocks, result)

  is_header = find_headers(blocks)
  var entrances: List<Entrance> = [Entrance { beginning: :start, block: blocks.size - 1 }]
  for block in reverse 0..blocks.size {
    // The headers from this block up have their entrances.
    invariant are_entrances_from(blocks, entrances, block)

    if is_header[block] {
      entrances.push(Entrance { beginning: :after_back_edge, block })
    }
  }

  entrances
}

fn find_headers(blocks: [Block]) -> List<Bool> {
  claim result.size == blocks.size
  claim every block in 0..blocks.size { result[block] == has_back_edge_to(blocks, block) }

  var is_header = List.filled(blocks.size, false)
  for done, block in blocks {
    for choice, exit in block.exits {
      invariant every header in 0..blocks.size {
        is_header[header]
          == (has_back_edge_to(blocks[..done], header) or block.exits[..choice].has(:back(header)))
      }

      if exit is :back(header) { is_header[header] = true }
    }
  }

  is_header
}

fn graph_of(blocks: [Block], entrances: [Entrance]) -> List<List<Size?>> {
  claim is_graph_of(blocks, entrances, result)

  var graph = blocks.map(block => block.exits.map(exit => exit.forward_target()))
  graph.push(entrances.map(entrance => some(entrance.block)))
  graph
}

// The graph that `Paths.of` numbers, for its claims to name.
pub fn graph_of_code(code: [Instruction]) -> List<List<Size?>> {
  blocks = flow.find_blocks(code)
  graph_of(blocks, find_entrances(blocks))
}

pub fn Paths.count(self) -> Int {
  claim result == @paths_from(@blocks.size)

  @numbering.path_count()
}

// What a path's number gains by leaving a block through one of its exits.
pub fn Paths.exit_value(self, block: Size, choice: Size) -> Int {
  claim result == @paths_before(block, choice)

  @numbering.value(block, choice)
}

// What a path's number begins as after a back edge to this header. At the start of a run, it's 0.
pub fn Paths.restart_value(self, header: Size) -> Int {
  claim every choice in 1..@entrances.size {
    if @entrances[choice].block == header { result == @paths_before(@blocks.size, choice) }
  }

  choice = 1 + @entrances[1..].partition_point(entrance => entrance.block > header)
  @numbering.value(@blocks.size, choice)
}

// How many paths go on from a block.
pub fn Paths.count_from(self, block: Size) -> Int {
  claim result == @paths_from(block)

  @numbering.path_count_from(block)
}

pub fn Paths.decode(self, number: Int) -> Path {
  require 0 <= number < @count()
  claim @is_number_of(number, result.beginning, result.blocks, result.ending)

  choices = @numbering.decode(number)
  entrance = @entrances[choices[0]]
  proof numbering.number_is_in_a_share(@numbering, @blocks.size, number)
  spec var rest = number - @paths_before(@blocks.size, choices[0])

  var path = Path { beginning: entrance.beginning, blocks: [], ending: :halt }
  var block = entrance.block
  for at, choice in choices[1..] {
    invariant path.beginning == entrance.beginning
    invariant if at + 1 < choices.size {
      block < @blocks.size
        and 0 <= rest < @paths_from(block)
        and choices[at + 1..] == @numbering.choices_from(block, rest)
        and path.ending is :halt
        and @route(number).blocks == path.blocks + @route_from(block, rest).blocks
        and @route(number).ending == @route_from(block, rest).ending
    } else {
      @route(number).blocks == path.blocks and @route(number).ending == path.ending
    }

    proof numbering.number_is_in_a_share(@numbering, block, rest)
    prove flow_check.is_block_of(@code, @blocks, block)
    prove choice == @numbering.choice_at(block, rest)
    spec rest -= @paths_before(block, choice)

    path.blocks.push(@blocks[block].start)
    match @blocks[block].exits[choice] {
      :forward(target) => block = target
      :back(header) => path.ending = :back_edge(@blocks[header].start)
      :halt => {}
    }
  }

  path
}

// Returns none if the program has no such path.
pub fn Paths.encode(self, path: Path) -> Int? {
  claim (result is not none) == @has_path(path.beginning, path.blocks, path.ending)
  claim if result is some(number) {
    @is_number_of(number, path.beginning, path.blocks, path.ending)
  }

  proof starts_differ(self)
  first = try path.blocks.first()
  entrance = try @entrances.find_where(entrance => {
    entrance.beginning == path.beginning and @blocks[entrance.block].start == first
  })

  var choices: List<Size> = [entrance], block = @entrances[entrance].block
  spec var sum = @paths_before(@blocks.size, entrance)
  proof entering(self, entrance)
  proof first_choice(self, entrance)
  for at, address in path.blocks[1..] {
    invariant block < @blocks.size and @blocks[block].start == path.blocks[at]
    invariant @is_prefix(path.beginning, path.blocks[..at], block, sum)
    invariant @is_chosen(choices, block, sum)
    invariant @has_path(path.beginning, path.blocks, path.ending)
      == @goes_through(block, path.blocks[at..], path.ending)

    prove flow_check.is_block_of(@code, @blocks, block)
    exits = @blocks[block].exits
    choice = try exits.find_where(exit => exit is :forward(to) and @blocks[to].start == address)
    proof leaving(self, path.beginning, path.blocks[..at], block, sum, choice)
    proof next_choice(self, choices, block, sum, choice)
    spec sum += @paths_before(block, choice)
    choices.push(choice)
    block = try exits[choice].forward_target()
  }

  prove flow_check.is_block_of(@code, @blocks, block)
  last = try @blocks[block].exits.find_where(exit => @ending_of(exit) == path.ending)
  proof leaving(self, path.beginning, path.blocks[..path.blocks.size - 1], block, sum, last)
  proof next_choice(self, choices, block, sum, last)
  choices.push(last)
  proof numbering.choices_have_their_number(@numbering, sum + @paths_before(block, last), choices)
  @numbering.encode(choices)
}

// Returns none if the path goes on.
pub fn Paths.ending_of(self, exit: flow.Exit) -> Ending? {
  match exit {
    :forward(_) => none
    :back(header) => :back_edge(@blocks[header].start)
    :halt => :halt
  }
}

// These two carry the rule that paths and their numbers match one to one.

// Every number below the count decodes to a path that has that number. So there are no gaps.
pub proof fn every_number_has_a_path(paths: Paths, number: Int) {
  require 0 <= number < paths.count()

  claim paths.encode(paths.decode(number)) == number

  route_is_a_path(paths, number)
  if paths.encode(paths.decode(number)) is some(other) { routes_differ(paths, number, other) }
}

// Every path has a number below the count, which decodes back to it. So no two share a number.
pub proof fn every_path_has_its_own_number(paths: Paths, path: Path) {
  require paths.has_path(path.beginning, path.blocks, path.ending)

  claim paths.encode(path) is some(number)
    and 0 <= number < paths.count()
    and paths.decode(number) == path
}

// The claims above are written in terms of these definitions.

// Whether the program has this path. That doesn't depend on the numbering.
pub spec fn Paths.has_path(self, beginning: Beginning, blocks: [Address], ending: Ending) -> Bool {
  any entrance in @entrances {
    entrance.beginning == beginning and @goes_through(entrance.block, blocks, ending)
  }
}

// Whether forward edges lead from the block through these addresses, and the last can end so.
spec fn Paths.goes_through(self, block: Size, addresses: [Address], ending: Ending) -> Bool {
  decreases addresses.size

  if block >= @blocks.size or addresses.size == 0 or addresses[0] != @blocks[block].start {
    return false
  }

  any exit in @blocks[block].exits {
    if exit is :forward(next) {
      @goes_through(next, addresses[1..], ending)
    } else {
      addresses.size == 1 and @ending_by(exit) == ending
    }
  }
}

pub spec fn total_paths(graph: [List<Size?>]) -> Int { count_paths(graph, graph.size - 1) }

pub spec fn Paths.paths_from(self, node: Int) -> Int { count_paths(@numbering.graph, node) }

pub spec fn Paths.paths_before(self, node: Int, choice: Int) -> Int {
  paths_before(@numbering.graph, node, choice)
}

// The blocks of a path, or of what's left of one, and how it ends.
pub spec data Route { blocks: [Address], ending: Ending }

pub spec fn Paths.is_number_of(
  self,
  number: Int,
  beginning: Beginning,
  blocks: [Address],
  ending: Ending,
) -> Bool {
  0 <= number < @paths_from(@blocks.size)
    and @entrance_of(number).beginning == beginning
    and @route(number).blocks == blocks
    and @route(number).ending == ending
}

pub spec fn Paths.entrance_of(self, number: Int) -> Entrance {
  @entrances.get(@numbering.choice_at(@blocks.size, number)) else @entrances[0]
}

pub spec fn Paths.route(self, number: Int) -> Route {
  choice = @numbering.choice_at(@blocks.size, number)
  @route_from(@entrance_of(number).block, number - @paths_before(@blocks.size, choice))
}

// The route that has this number among those from the block.
pub spec fn Paths.route_from(self, block: Size, number: Int) -> Route {
  decreases block

  if block >= @blocks.size { return Route { blocks: [], ending: :halt } }
  choice = @numbering.choice_at(block, number)
  exit = @blocks[block].exits.get(choice) else :halt
  if exit is :forward(next) and next < block {
    rest = @route_from(next, number - @paths_before(block, choice))
    return Route { blocks: [@blocks[block].start] + rest.blocks, ending: rest.ending }
  }

  Route { blocks: [@blocks[block].start], ending: @ending_by(exit) }
}

// How a path ends if this is its last exit.
pub spec fn Paths.ending_by(self, exit: flow.Exit) -> Ending {
  if exit.destination(@blocks) is some(header) { :back_edge(header) } else { :halt }
}

spec fn has_back_edge_to(blocks: [Block], header: Size) -> Bool {
  any block in blocks { block.exits.has(:back(header)) }
}

spec fn are_entrances_of(blocks: [Block], entrances: [Entrance]) -> Bool {
  are_entrances_from(blocks, entrances, 0)
}

// The start of a run, and then one entrance for each header from `lowest` up, the highest first.
spec fn are_entrances_from(blocks: [Block], entrances: [Entrance], lowest: Size) -> Bool {
  entrances.size > 0
    and entrances[0].beginning is :start
    and entrances[0].block == blocks.size - 1
    and (every j in 1..entrances.size {
      entrances[j].beginning is :after_back_edge
        and lowest <= entrances[j].block < blocks.size
        and has_back_edge_to(blocks, entrances[j].block)
        and every i in 1..j { entrances[i].block > entrances[j].block }
    })
    and every header in lowest..blocks.size {
      if has_back_edge_to(blocks, header) {
        any j in 1..entrances.size { entrances[j].block == header }
      }
    }
}

spec fn is_graph_of(blocks: [Block], entrances: [Entrance], graph: [List<Size?>]) -> Bool {
  graph.size == blocks.size + 1
    and (every index, block in blocks {
      graph[index].size == block.exits.size
        and every choice, exit in block.exits { graph[index][choice] == exit.forward_target() }
    })
    and graph[blocks.size].size == entrances.size
    and every choice, entrance in entrances { graph[blocks.size][choice] == entrance.block }
}
