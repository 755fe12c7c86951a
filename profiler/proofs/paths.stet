// Lemmas about a program's paths.

part of paths

// Every block can be reached, so the paths from it are the ends of as many whole paths.
proof fn no_block_has_more_paths(
  code: [Instruction],
  blocks: [Block],
  entrances: [Entrance],
  graph: [List<Size?>],
  node: Size,
) {
  require flow_check.is_flow_of(code, blocks), are_entrances_of(blocks, entrances)
  require is_graph_of(blocks, entrances, graph), node <= blocks.size

  claim count_paths(graph, node) <= total_paths(graph)
  decreases blocks.size - node

  if node == blocks.size - 1 { numbering.edge_fits(graph, blocks.size, 0) }
  if node < blocks.size - 1
      and blocks.find_where(block => block.exits.has(:forward(node))) is some(source)
      and blocks[source].exits.find(:forward(node)) is some(choice) {
    prove flow_check.is_block_of(code, blocks, source)

    // The source has at least as many paths, and is nearer to the start.
    numbering.edge_fits(graph, source, choice)
    no_block_has_more_paths(code, blocks, entrances, graph, source)
  }
}

// Whether the paths that begin in this way, and come through the walked blocks to this one, are
// those that are numbered from `first` on.
pub spec fn Paths.is_prefix(
  self,
  beginning: Beginning,
  walked: [Address],
  block: Size,
  first: Int,
) -> Bool {
  opaque
  block < @blocks.size
    and 0 <= first
    and first + @paths_from(block) <= @paths_from(@blocks.size)
    and every number in first..first + @paths_from(block) {
      @entrance_of(number).beginning == beginning
        and @route(number).blocks == walked + @route_from(block, number - first).blocks
        and @route(number).ending == @route_from(block, number - first).ending
    }
}

// The numbers in an entrance's share are those of the paths that come in by it.
pub proof fn entrance_has_its_share(paths: Paths, choice: Size) {
  require choice < paths.entrances.size

  spec entrance = paths.entrances[choice]
  spec first = paths.paths_before(paths.blocks.size, choice)
  spec end = first + paths.paths_from(entrance.block)

  claim entrance.block < paths.blocks.size
  claim 0 <= first < end <= paths.paths_from(paths.blocks.size)
  claim end == paths.paths_before(paths.blocks.size, choice + 1)
  claim every number in first..end {
    paths.entrance_of(number) == entrance
      and paths.route(number) == paths.route_from(entrance.block, number - first)
  }

  numbering.share_decodes(paths.numbering, paths.blocks.size, choice)
}

// The numbers in an exit's share are those of the routes that leave by it.
pub proof fn exit_has_its_share(paths: Paths, block: Size, choice: Size) {
  require block < paths.blocks.size, choice < paths.blocks[block].exits.size

  spec exit = paths.blocks[block].exits[choice]
  spec start = paths.blocks[block].start
  spec first = paths.paths_before(block, choice)
  spec end = paths.paths_before(block, choice + 1)

  claim 0 <= first < end <= paths.paths_from(block)
  claim if exit is :forward(next) {
    next < block and end == first + paths.paths_from(next) and every number in first..end {
      paths.route_from(block, number).blocks
          == [start] + paths.route_from(next, number - first).blocks
        and paths.route_from(block, number).ending == paths.route_from(next, number - first).ending
    }
  } else {
    end == first + 1
      and paths.route_from(block, first).blocks == [start]
      and paths.route_from(block, first).ending == paths.ending_by(exit)
  }
}

pub proof fn entering(paths: Paths, choice: Size) {
  require choice < paths.entrances.size

  spec entrance = paths.entrances[choice]

  claim paths.is_prefix(
    entrance.beginning,
    [],
    entrance.block,
    paths.paths_before(paths.blocks.size, choice),
  )

  entrance_has_its_share(paths, choice)
}

// Adding an exit's value gives a longer prefix, or the number of the whole path.
pub proof fn leaving(
  paths: Paths,
  beginning: Beginning,
  walked: [Address],
  block: Size,
  first: Int,
  choice: Size,
) {
  require paths.is_prefix(beginning, walked, block, first)
  require block < paths.blocks.size, choice < paths.blocks[block].exits.size

  spec exit = paths.blocks[block].exits[choice]
  spec longer = walked + [paths.blocks[block].start]
  spec sum = first + paths.paths_before(block, choice)

  claim if exit is :forward(next) {
    paths.is_prefix(beginning, longer, next, sum)
  } else {
    paths.is_number_of(sum, beginning, longer, paths.ending_by(exit))
  }

  exit_has_its_share(paths, block, choice)
}

// As `is_prefix`, for the choices that have been made on the way to the block.
spec fn Paths.is_chosen(self, choices: [Size], block: Size, first: Int) -> Bool {
  opaque
  every number in first..first + @paths_from(block) {
    @numbering.choices_from(@blocks.size, number)
      == choices + @numbering.choices_from(block, number - first)
  }
}

proof fn first_choice(paths: Paths, choice: Size) {
  require choice < paths.entrances.size

  spec entry = paths.blocks.size
  spec first = paths.paths_before(entry, choice)

  claim paths.is_chosen([choice], paths.entrances[choice].block, first)

  numbering.share_decodes(paths.numbering, entry, choice)
}

proof fn next_choice(paths: Paths, choices: [Size], block: Size, first: Int, choice: Size) {
  require block < paths.blocks.size, choice < paths.blocks[block].exits.size
  require paths.is_chosen(choices, block, first)

  spec sum = first + paths.paths_before(block, choice)

  claim if paths.blocks[block].exits[choice] is :forward(next) {
    paths.is_chosen(choices + [choice], next, sum)
  } else {
    paths.numbering.choices_from(paths.blocks.size, sum) == choices + [choice]
  }

  numbering.share_decodes(paths.numbering, block, choice)
}

// An address names just one block.
pub proof fn starts_differ(paths: Paths) {
  claim every j in 0..paths.blocks.size {
    every i in 0..paths.blocks.size { i == j or paths.blocks[i].start != paths.blocks[j].start }
  }
}

proof fn route_is_a_path(paths: Paths, number: Int) {
  require 0 <= number < paths.paths_from(paths.blocks.size)

  claim paths.has_path(
    paths.entrance_of(number).beginning,
    paths.route(number).blocks,
    paths.route(number).ending,
  )

  spec choice = paths.numbering.choice_at(paths.blocks.size, number)
  route_goes_through(
    paths,
    paths.entrance_of(number).block,
    number - paths.paths_before(paths.blocks.size, choice),
  )
}

proof fn route_goes_through(paths: Paths, block: Size, number: Int) {
  require block < paths.blocks.size, 0 <= number < paths.paths_from(block)

  spec route = paths.route_from(block, number)

  claim paths.goes_through(block, route.blocks, route.ending)

  decreases block

  spec choice = paths.numbering.choice_at(block, number)
  if paths.blocks[block].exits[choice] is :forward(next) {
    route_goes_through(paths, next, number - paths.paths_before(block, choice))
  }
}

proof fn routes_differ(paths: Paths, a: Int, b: Int) {
  spec entry = paths.blocks.size

  require 0 <= a < paths.paths_from(paths.blocks.size), 0 <= b < paths.paths_from(paths.blocks.size)
  require paths.entrance_of(a).beginning == paths.entrance_of(b).beginning
  require paths.route(a) == paths.route(b)

  claim a == b

  numbering.number_is_in_a_share(paths.numbering, entry, a)
  numbering.number_is_in_a_share(paths.numbering, entry, b)
  starts_differ(paths)
  spec choice = paths.numbering.choice_at(entry, a)
  prove choice == paths.numbering.choice_at(entry, b)
  spec first = paths.paths_before(entry, choice)
  routes_from_differ(paths, paths.entrance_of(a).block, a - first, b - first)
}

proof fn routes_from_differ(paths: Paths, block: Size, a: Int, b: Int) {
  require block < paths.blocks.size
  require 0 <= a < paths.paths_from(block), 0 <= b < paths.paths_from(block)
  require paths.route_from(block, a) == paths.route_from(block, b)

  claim a == b
  decreases block

  numbering.number_is_in_a_share(paths.numbering, block, a)
  numbering.number_is_in_a_share(paths.numbering, block, b)
  prove flow_check.is_block_of(paths.code, paths.blocks, block)
  spec choice = paths.numbering.choice_at(block, a)
  spec other = paths.numbering.choice_at(block, b)
  spec exits = paths.blocks[block].exits
  prove exits[choice].destination(paths.blocks) == exits[other].destination(paths.blocks)
  prove choice == other
  spec first = paths.paths_before(block, choice)
  if exits[choice] is :forward(next) { routes_from_differ(paths, next, a - first, b - first) }
}

// No other number has the path that this one has.
pub proof fn number_is_unique(paths: Paths, number: Int) {
  require 0 <= number < paths.paths_from(paths.blocks.size)

  spec beginning = paths.entrance_of(number).beginning
  spec route = paths.route(number)

  claim paths.has_path(beginning, route.blocks, route.ending)
  claim every other: Int {
    if paths.is_number_of(other, beginning, route.blocks, route.ending) { other == number }
  }

  route_is_a_path(paths, number)
  prove every other: Int {
    if paths.is_number_of(other, beginning, route.blocks, route.ending) { other == number }
  } by {
    routes_differ(paths, number, other)
  }
}
