// Decides what the rewritten program does on each edge.
//
// Adding every edge's value to the path register would give the right sums, but most of those
// additions can be saved. Give each block a debt, and let the register fall short of the true sum
// by the debt of the block that's running. Whatever the debts are, they cancel along a path, and
// the last one is paid where the path is counted. Along a spanning tree they can be chosen so that
// each edge has nothing left to add, so the tree should have the edges that run most.
//
// In Ball and Larus's terms, the tree also has the edge that starts a run, and the one from the
// exit back to the entry. The edges that end a path or start one at a header stay outside it, since
// their additions are folded into the count, which has to run anyway.

import graph { UnionFind }

import ./bytecode { Instruction }
import ./paths { Paths }

// An edge between two blocks that isn't a back edge. It's the source's exit number `choice`.
pub data Edge { source: Size, choice: Size, target: Size }

pub fn forward_edges(paths: Paths) -> List<Edge> {
  var edges = List<Edge>()
  for source, block in paths.blocks {
    for choice, exit in block.exits {
      if exit is :forward(target) { edges.push(Edge { source, choice, target }) }
    }
  }

  edges
}

// Kruskal's algorithm, given all the forward edges with the busiest first.
pub fn spanning_tree(busiest_first: [Edge]) -> List<Edge> {
  var joined = UnionFind.new(), tree = List<Edge>()
  for edge in busiest_first {
    if joined.union(edge.source, edge.target) { tree.push(edge) }
  }

  tree
}

// Returns the probe, if any, for each exit of each block. Its target is an address in the original
// program.
pub fn place_probes(paths: Paths, tree: [Edge]) -> List<List<Instruction?>> {
  debts = find_debts(paths, tree)
  List.filled_by(paths.blocks.size, source => {
    List.filled_by(
      paths.blocks[source].exits.size,
      choice => probe_on(paths, debts, source, choice),
    )
  })
}

fn probe_on(paths: Paths, debts: [Int], source: Size, choice: Size) -> Instruction? {
  owed = debts[source] + paths.exit_value(source, choice)
  match paths.blocks[source].exits[choice] {
    :forward(target) if owed == debts[target] => none
    :forward(target) => :path_add(owed - debts[target], paths.blocks[target].start)
    :back(header) => {
      :path_restart(owed, paths.restart_value(header) - debts[header], paths.blocks[header].start)
    }
    :halt => :path_count(owed)
  }
}

// Walks the tree from the first block, which has no debt, following edges in either direction.
fn find_debts(paths: Paths, tree: [Edge]) -> List<Int> {
  var neighbors = List.filled(paths.blocks.size, List<(Size, Int)>())
  for edge in tree {
    value = paths.exit_value(edge.source, edge.choice)
    neighbors[edge.source].push((edge.target, value))
    neighbors[edge.target].push((edge.source, -value))
  }

  var debts = List.filled(paths.blocks.size, 0)
  var pending: List<(Size, Size?)> = [(paths.blocks.size - 1, none)]
  while pending.pop() is some((block, parent)) {
    for (neighbor, change) in neighbors[block] {
      if parent == neighbor { continue }
      debts[neighbor] = debts[block] + change
      pending.push((neighbor, block))
    }
  }

  debts
}
