// Finds the paths that have a mark. Here a mark is called a feature, and gives its blocks by their
// addresses, since two blocks can have the same name.
//
// The paths that reach a block by one route have consecutive numbers. So the paths that take an
// edge are a run of numbers for each route to it, and none of them has to be decoded.

part stretches, proofs/features

import bitset { BitSet }

import ../machine/bytecode { Address }
import ../profiler/paths { Beginning, Ending, Paths, entrance_has_its_share, exit_has_its_share }

// One part of a path.
pub type Place = beginning(Beginning) | block(Address) | ending(Ending)

// A turn is two neighboring parts.
pub type Feature = part(Place) | turn(Place, Place)

// An entrance or an exit. Of the paths that go on from its node, it takes those from `first` up to
// `end`. A node is a block, or the entry that comes after them.
data Edge { node: Size, next: Size?, from: Place, to: Place, first: Int, end: Int }

pub type Index {
  path_count: Size,

  // For each node, the lowest number of the paths that reach it by each route. The blocks of a
  // chain share one list.
  starts: List<Frozen<List<u32>>>,

  // A path has a feature if it takes one of these edges.
  edges_with: Map<Feature, List<Edge>>,
}

pub fn Index.of(paths: Paths) -> Index {
  claim result.is_for(paths)

  edges = edges_of(paths)
  starts = find_starts(paths, edges)
  index = Index { path_count: paths.count(), starts, edges_with: by_feature(edges) }
  proof index_is_exact(paths, edges, index)
  index
}

// The numbers of the paths that have all of these features.
pub fn Index.covered_by(self, features: [Feature]) -> BitSet {
  claim every number: Int { result.has(number) == @covers(features, number) }

  var covered = BitSet.new().complement(@path_count)
  for feature in features { covered.retain_all(@paths_with(feature)) }
  covered
}

pub fn Index.paths_with(self, feature: Feature) -> BitSet {
  claim every number: Int { result.has(number) == @lists(feature, number) }

  var numbers = BitSet.new()
  edges = @edges_with.get(feature) else return numbers
  for done, edge in edges {
    invariant every number: Int {
      numbers.has(number) == any taken in edges[..done] { is_taken(@starts, taken, number) }
    }

    add_runs(edit numbers, @starts[edge.node].value, edge)
  }

  numbers
}

fn add_runs(edit numbers: BitSet, starts: [u32], edge: Edge) {
  claim every number: Int {
    numbers.has(number) == ((old numbers).has(number) or is_in_a_run(starts, edge, number))
  }

  for done, start in starts {
    invariant every number: Int {
      numbers.has(number)
        == ((old numbers).has(number) or is_in_a_run(starts[..done], edge, number))
    }

    _ = numbers.add_range(start + edge.first, start + edge.end)
  }
}

// The edges into a node come before those out of it.
fn edges_of(paths: Paths) -> List<Edge> {
  claim are_edges_of(paths, result, 0)

  var edges = List<Edge>()
  for node in reverse 0..paths.blocks.size + 1 { edges.append(edges_from(paths, node)) }

  edges
}

fn edges_from(paths: Paths, node: Size) -> List<Edge> {
  proved require node <= paths.blocks.size
  claim every edge in result { edge.node == node and is_edge_of(paths, edge) }
  claim has_all_from(paths, result, node)

  is_entry = node == paths.blocks.size
  var edges = List<Edge>()
  for choice in 0..if is_entry { paths.entrances.size } else { paths.blocks[node].exits.size } {
    invariant every edge in edges { edge.node == node and is_edge_of(paths, edge) }

    edges.push(if is_entry { entrance_edge(paths, choice) } else { exit_edge(paths, node, choice) })
  }

  edges
}

fn entrance_edge(paths: Paths, choice: Size) -> Edge {
  proved require choice < paths.entrances.size
  claim is_edge_of(paths, result) and result.is_choice(paths, paths.blocks.size, choice)

  proof entrance_has_its_share(paths, choice)
  proof routes_begin_at(paths, paths.entrances[choice].block)
  entrance = paths.entrances[choice]
  first = if choice == 0 { 0 } else { paths.restart_value(entrance.block) }
  Edge {
    node: paths.blocks.size,
    next: entrance.block,
    from: :beginning(entrance.beginning),
    to: :block(paths.blocks[entrance.block].start),
    first,
    end: first + paths.count_from(entrance.block),
  }
}

fn exit_edge(paths: Paths, node: Size, choice: Size) -> Edge {
  proved require node < paths.blocks.size and choice < paths.blocks[node].exits.size
  claim is_edge_of(paths, result) and result.is_choice(paths, node, choice)

  proof leaving_by(paths, node, choice)
  exit = paths.blocks[node].exits[choice]
  first = paths.exit_value(node, choice)
  to: Place = match exit {
    :forward(next) => :block(paths.blocks[next].start)
    :back(header) => :ending(:back_edge(paths.blocks[header].start))
    :halt => :ending(:halt)
  }

  Edge {
    node,
    next: exit.forward_target(),
    from: :block(paths.blocks[node].start),
    to,
    first,
    end: first + if exit is :forward(next) { paths.count_from(next) } else { 1 },
  }
}

fn find_starts(paths: Paths, edges: [Edge]) -> List<Frozen<List<u32>>> {
  proved require are_edges_of(paths, edges, 0)
  claim are_starts_of(paths, result, edges)

  var starts = List.filled(paths.blocks.size, Frozen.of(List<u32>()))
  starts.push(Frozen.of([0]))
  for done, edge in edges {
    invariant are_starts_of(paths, starts, edges[..done])

    next = edge.next else continue
    spec before = starts
    if edge.first == 0 and starts[next].value.is_empty() {
      starts[next] = starts[edge.node]
    } else {
      arrivals = starts[edge.node].value.map(start => u32(start + edge.first))
      starts[next].edit_value(list => list.extend(arrivals))
    }

    proof following(paths, edges, done, before, starts)
  }

  starts
}

fn by_feature(edges: [Edge]) -> Map<Feature, List<Edge>> {
  claim is_by_feature(result, edges)

  var edges_with = Map<Feature, List<Edge>>()
  for done, edge in edges {
    invariant has_filed(edges_with, edges[..done], [])

    file(edit edges_with, :part(edge.from), edge)
    file(edit edges_with, :turn(edge.from, edge.to), edge)
  }

  // The endings are added last, to keep the features in path order.
  for done, edge in edges {
    invariant has_filed(edges_with, edges, edges[..done])

    if edge.next is none { file(edit edges_with, :part(edge.to), edge) }
  }

  edges_with
}

fn file(edit edges_with: Map<Feature, List<Edge>>, feature: Feature, edge: Edge) {
  claim every key: Feature {
    every other: Edge {
      is_filed(edges_with, key, other)
        == (is_filed(old edges_with, key, other) or (key == feature and other == edge))
    }
  }

  edges_with.get_or_insert(feature, []).push(edge)
}

// The claims above are written in terms of these definitions.

// Whether it lists each path under the features that it has, and no others.
pub spec fn Index.is_for(self, paths: Paths) -> Bool {
  @path_count == paths.count() and every feature: Feature {
    every number: Int {
      @lists(feature, number) == has_feature(paths, number, feature)
    }
  }
}

pub spec fn Index.covers(self, features: [Feature], number: Int) -> Bool {
  0 <= number < @path_count and every feature in features { @lists(feature, number) }
}

pub spec fn Index.lists(self, feature: Feature, number: Int) -> Bool {
  opaque
  edges = @edges_with.get(feature) else return false
  any edge in edges { is_taken(@starts, edge, number) }
}

// Whether the number decodes to a path that has the feature. That doesn't depend on the index.
pub spec fn has_feature(paths: Paths, number: Int, feature: Feature) -> Bool {
  route = paths.route(number)
  beginning = Place.beginning(paths.entrance_of(number).beginning)
  0 <= number < paths.paths_from(paths.blocks.size)
    and (feature == :part(beginning)
      or feature == :turn(beginning, first_place(route.blocks, route.ending))
      or is_on_route(route.blocks, route.ending, feature))
}

spec fn is_on_route(blocks: [Address], ending: Ending, feature: Feature) -> Bool {
  decreases blocks.size

  place = first_place(blocks, ending)
  if blocks.size == 0 { return feature == :part(place) }
  feature == :part(place)
    or feature == :turn(place, first_place(blocks[1..], ending))
    or is_on_route(blocks[1..], ending, feature)
}

spec fn first_place(blocks: [Address], ending: Ending) -> Place {
  if blocks.size == 0 { :ending(ending) } else { :block(blocks[0]) }
}
