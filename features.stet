// Finds the paths that have a mark. Here a mark is called a feature, and gives its blocks by their
// addresses, since two blocks can have the same name.
//
// The paths that reach a block by one route have consecutive numbers. So the paths that take an
// edge are a run of numbers for each route to it, and none of them has to be decoded.

import bitset { BitSet }

import ./bytecode { Address }
import ./paths { Beginning, Ending, Paths }

// One part of a path.
pub type Place = beginning(Beginning) | block(Address) | ending(Ending)

// A turn is two neighboring parts.
pub type Feature = part(Place) | turn(Place, Place)

// An entrance or an exit. Of the paths that go on from its node, it takes those from `first` up to
// `end`. A node is a block, or the entry that comes after them.
data Edge { node: Size, next: Size?, from: Place, to: Place, first: Int, end: Int }

pub type Index {
  path_count: Size,

  // For each node, the lowest number of the paths that reach it by each route. The blocks of a
  // chain share one list.
  starts: List<Frozen<List<u32>>>,

  // A path has a feature if it takes one of these edges.
  edges_with: Map<Feature, List<Edge>>,
}

pub fn Index.of(paths: Paths) -> Index {
  edges = edges_of(paths)
  Index {
    path_count: paths.count(),
    starts: find_starts(paths, edges),
    edges_with: by_feature(edges),
  }
}

// Every feature that some path has, in the order that any path has them. They're in stretches, such
// as a chain of jumps, whose features are all on the same paths.
pub fn Index.stretches(self) -> List<List<Feature>> {
  var stretches = List<List<Feature>>(), last: Feature? = none
  for feature, _ in @edges_with {
    if not (last is some(before) and @go_together(before, feature)) { stretches.push([]) }
    stretches[stretches.size - 1].push(feature)
    last = feature
  }

  stretches
}

// A path that has a turn has both its parts. So if a part is on no more paths, it's on the same.
fn Index.go_together(self, before: Feature, after: Feature) -> Bool {
  meet = match (before, after) {
    (:part(place), :turn(end, _)) | (:turn(_, end), :part(place)) => place == end
    else => false
  }

  meet and @count_with(before) == @count_with(after)
}

fn Index.count_with(self, feature: Feature) -> Int {
  @edges_with[feature].sum(edge => @starts[edge.node].value.size * (edge.end - edge.first))
}

// The numbers of the paths that have all of these features.
pub fn Index.covered_by(self, features: [Feature]) -> BitSet {
  var covered = BitSet.new().complement(@path_count)
  for feature in features { covered.retain_all(@paths_with(feature)) }
  covered
}

pub fn Index.paths_with(self, feature: Feature) -> BitSet {
  var numbers = BitSet.new()
  edges = @edges_with.get(feature) else return numbers
  for edge in edges {
    for start in @starts[edge.node].value {
      _ = numbers.add_range(start + edge.first, start + edge.end)
    }
  }

  numbers
}

// The edges into a node come before those out of it.
fn edges_of(paths: Paths) -> List<Edge> {
  var edges = List<Edge>()
  for choice in 0..paths.entrances.size { edges.push(entrance_edge(paths, choice)) }
  for node, block in reverse paths.blocks {
    for choice in 0..block.exits.size { edges.push(exit_edge(paths, node, choice)) }
  }

  edges
}

fn entrance_edge(paths: Paths, choice: Size) -> Edge {
  entrance = paths.entrances[choice]
  first = if choice == 0 { 0 } else { paths.restart_value(entrance.block) }
  Edge {
    node: paths.blocks.size,
    next: entrance.block,
    from: :beginning(entrance.beginning),
    to: :block(paths.blocks[entrance.block].start),
    first,
    end: first + paths.count_from(entrance.block),
  }
}

fn exit_edge(paths: Paths, node: Size, choice: Size) -> Edge {
  exit = paths.blocks[node].exits[choice]
  first = paths.exit_value(node, choice)
  to: Place = match exit {
    :forward(next) => :block(paths.blocks[next].start)
    :back(header) => :ending(:back_edge(paths.blocks[header].start))
    :halt => :ending(:halt)
  }

  Edge {
    node,
    next: exit.forward_target(),
    from: :block(paths.blocks[node].start),
    to,
    first,
    end: first + if exit is :forward(next) { paths.count_from(next) } else { 1 },
  }
}

fn find_starts(paths: Paths, edges: [Edge]) -> List<Frozen<List<u32>>> {
  var starts = List.filled(paths.blocks.size, Frozen.of(List<u32>()))
  starts.push(Frozen.of([0]))
  for edge in edges {
    next = edge.next else continue
    if edge.first == 0 and starts[next].value.is_empty() {
      starts[next] = starts[edge.node]
    } else {
      arrivals = starts[edge.node].value.map(start => u32(start + edge.first))
      starts[next].edit_value(list => list.extend(arrivals))
    }
  }

  starts
}

fn by_feature(edges: [Edge]) -> Map<Feature, List<Edge>> {
  var edges_with = Map<Feature, List<Edge>>()
  for edge in edges {
    edges_with.get_or_insert(:part(edge.from), []).push(edge)
    edges_with.get_or_insert(:turn(edge.from, edge.to), []).push(edge)
  }

  // The endings are added last, to keep the features in path order.
  for edge in edges {
    if edge.next is none { edges_with.get_or_insert(:part(edge.to), []).push(edge) }
  }

  edges_with
}
