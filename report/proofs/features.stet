// Why an index lists each path under just the features that it has.

part of features

// Whether the route that has this number among those from the node has the feature.
spec fn has_from(paths: Paths, node: Size, rest: Int, feature: Feature) -> Bool {
  opaque
  if node == paths.blocks.size { return has_feature(paths, rest, feature) }
  route = paths.route_from(node, rest)
  is_on_route(route.blocks, route.ending, feature)
}

spec fn Edge.has(self, feature: Feature) -> Bool {
  feature == :part(@from)
    or feature == :turn(@from, @to)
    or (@next is none and feature == :part(@to))
}

spec fn Edge.takes(self, node: Int, rest: Int) -> Bool { @node == node and @first <= rest < @end }

spec fn Edge.is_choice(self, paths: Paths, node: Int, choice: Int) -> Bool {
  @node == node
    and @first == paths.paths_before(node, choice)
    and @end == paths.paths_before(node, choice + 1)
}

// Whether the routes that the edge takes have its own features, and then those of the routes from
// its target.
spec fn is_edge_of(paths: Paths, edge: Edge) -> Bool {
  opaque
  edge.node <= paths.blocks.size
    and 0 <= edge.first < edge.end <= paths.paths_from(edge.node)
    and (if edge.next is some(next) {
      next < edge.node and edge.end == edge.first + paths.paths_from(next)
    })
    and every rest in edge.first..edge.end {
      every feature: Feature {
        has_from(paths, edge.node, rest, feature)
          == (edge.has(feature)
            or (edge.next is some(next) and has_from(paths, next, rest - edge.first, feature)))
      }
    }
}

spec fn has_all_from(paths: Paths, edges: [Edge], node: Int) -> Bool {
  every rest in 0..paths.paths_from(node) {
    any edge in edges { edge.takes(node, rest) }
  }
}

// Whether these are all the edges of the nodes from `lowest` up, with the highest node's first.
spec fn are_edges_of(paths: Paths, edges: [Edge], lowest: Int) -> Bool {
  (every edge in edges { edge.node >= lowest and is_edge_of(paths, edge) })
    and (every j in 0..edges.size {
      every i in 0..j { edges[i].node >= edges[j].node }
    })
    and every node in lowest..paths.blocks.size + 1 { has_all_from(paths, edges, node) }
}

proof fn routes_begin_at(paths: Paths, block: Size) {
  require block < paths.blocks.size

  claim every rest: Int {
    route = paths.route_from(block, rest)
    first_place(route.blocks, route.ending) == :block(paths.blocks[block].start)
  }
}

// A route that leaves by an exit has the block, the turn and then what follows.
proof fn leaving_by(paths: Paths, block: Size, choice: Size) {
  require block < paths.blocks.size, choice < paths.blocks[block].exits.size

  spec exit = paths.blocks[block].exits[choice]
  spec from = Place.block(paths.blocks[block].start)
  spec first = paths.paths_before(block, choice)
  spec end = paths.paths_before(block, choice + 1)

  claim 0 <= first < end <= paths.paths_from(block)
  claim if exit is :forward(next) {
    next < block and end == first + paths.paths_from(next) and every rest in first..end {
      every feature: Feature {
        has_from(paths, block, rest, feature)
          == (feature == :part(from)
            or feature == :turn(from, :block(paths.blocks[next].start))
            or has_from(paths, next, rest - first, feature))
      }
    }
  } else {
    to = Place.ending(paths.ending_by(exit))
    end == first + 1 and every feature: Feature {
      has_from(paths, block, first, feature)
        == (feature == :part(from) or feature == :turn(from, to) or feature == :part(to))
    }
  }

  exit_has_its_share(paths, block, choice)
}

// Whether the paths that are numbered from `start` on have the features of the node's routes.
spec fn is_start(paths: Paths, node: Size, start: Int) -> Bool {
  opaque
  every rest in 0..paths.paths_from(node) {
    every feature: Feature {
      if has_from(paths, node, rest, feature) { has_feature(paths, start + rest, feature) }
    }
  }
}

// Whether the starts are true ones, and these edges have passed on all those of their nodes.
spec fn are_starts_of(paths: Paths, starts: [Frozen<List<u32>>], edges: [Edge]) -> Bool {
  starts.size == paths.blocks.size + 1
    and starts[paths.blocks.size].value.has(0)
    and (every node in 0..starts.size {
      every start in starts[node].value { is_start(paths, node, start) }
    })
    and every edge in edges { is_followed(starts, edge) }
}

spec fn is_followed(starts: [Frozen<List<u32>>], edge: Edge) -> Bool {
  next = edge.next else return true
  next < edge.node < starts.size and every start in starts[edge.node].value {
    any later in starts[next].value { later == start + edge.first }
  }
}

// Whether the edge's target has gained a start for each of its node's, and nothing else changed.
spec fn has_passed_on(edge: Edge, before: [Frozen<List<u32>>], after: [Frozen<List<u32>>]) -> Bool {
  next = edge.next else return false
  if not next < edge.node < before.size or after.size != before.size { return false }

  (sources, earlier, now) = (before[edge.node].value, before[next].value, after[next].value)
  (every node in 0..before.size { node == next or after[node].value == before[node].value })
    and now.size == earlier.size + sources.size
    and (every i in 0..earlier.size { now[i] == earlier[i] })
    and every i in 0..sources.size { now[earlier.size + i] == sources[i] + edge.first }
}

// No earlier edge leaves this one's target, so none has missed the target's new starts.
proof fn following(
  paths: Paths,
  edges: [Edge],
  done: Size,
  before: [Frozen<List<u32>>],
  after: [Frozen<List<u32>>],
) {
  require done < edges.size, are_edges_of(paths, edges, 0)
  require are_starts_of(paths, before, edges[..done]), has_passed_on(edges[done], before, after)

  claim are_starts_of(paths, after, edges[..done + 1])
}

spec fn is_in_a_run(starts: [u32], edge: Edge, number: Int) -> Bool {
  any start in starts { start + edge.first <= number < start + edge.end }
}

spec fn is_taken(starts: [Frozen<List<u32>>], edge: Edge, number: Int) -> Bool {
  edge.node < starts.size and is_in_a_run(starts[edge.node].value, edge, number)
}

spec fn is_filed(edges_with: Map<Feature, List<Edge>>, feature: Feature, edge: Edge) -> Bool {
  edges_with.get(feature) is some(filed) and filed.has(edge)
}

// Whether the edges are filed under their sources and turns, and those in `ended` under any ending.
spec fn has_filed(edges_with: Map<Feature, List<Edge>>, edges: [Edge], ended: [Edge]) -> Bool {
  every feature: Feature {
    every edge: Edge {
      is_filed(edges_with, feature, edge)
        == ((edges.has(edge)
            and (feature == :part(edge.from) or feature == :turn(edge.from, edge.to)))
          or (ended.has(edge) and edge.next is none and feature == :part(edge.to)))
    }
  }
}

spec fn is_by_feature(edges_with: Map<Feature, List<Edge>>, edges: [Edge]) -> Bool {
  every feature: Feature {
    every edge: Edge {
      is_filed(edges_with, feature, edge) == (edges.has(edge) and edge.has(feature))
    }
  }
}

spec fn Index.is_made_of(self, paths: Paths, edges: [Edge]) -> Bool {
  are_edges_of(paths, edges, 0)
    and are_starts_of(paths, @starts, edges)
    and is_by_feature(@edges_with, edges)
}

proof fn index_is_exact(paths: Paths, edges: [Edge], index: Index) {
  require index.is_made_of(paths, edges), index.path_count == paths.count()

  claim index.is_for(paths)

  prove every feature: Feature {
    every number: Int {
      index.lists(feature, number) == has_feature(paths, number, feature)
    }
  } by {
    if index.lists(feature, number) { listed_is_had(paths, edges, index, feature, number) }
    if has_feature(paths, number, feature) {
      had_is_listed(paths, edges, index, feature, paths.blocks.size, 0, number)
    }
  }
}

proof fn listed_is_had(paths: Paths, edges: [Edge], index: Index, feature: Feature, number: Int) {
  require index.is_made_of(paths, edges), index.lists(feature, number)

  claim has_feature(paths, number, feature)

  if index.edges_with.get(feature) is some(filed)
      and filed.first_where(edge => is_taken(index.starts, edge, number)) is some(edge)
      and index.starts[edge.node].value.first_where(start => edge.takes(edge.node, number - start))
        is some(start) {
    prove is_filed(index.edges_with, feature, edge)
    prove is_edge_of(paths, edge) and is_start(paths, edge.node, start)
  }
}

// The route is followed until it takes an edge that has the feature.
proof fn had_is_listed(
  paths: Paths,
  edges: [Edge],
  index: Index,
  feature: Feature,
  node: Size,
  start: Int,
  rest: Int,
) {
  require index.is_made_of(paths, edges), node <= paths.blocks.size
  require any known in index.starts[node].value { known == start }
  require 0 <= rest < paths.paths_from(node), has_from(paths, node, rest, feature)

  claim index.lists(feature, start + rest)
  decreases node

  if edges.first_where(edge => edge.takes(node, rest)) is some(edge) {
    if edge.has(feature) {
      prove is_filed(index.edges_with, feature, edge)
    } else if edge.next is some(next) {
      had_is_listed(paths, edges, index, feature, next, start + edge.first, rest - edge.first)
    }
  }
}
