// Decides what the rewritten program does on each edge.
//
// Adding every edge's value to the path register would give the right sums, but most of those
// additions can be saved. Give each block a debt, and let the register fall short of the true sum
// by the debt of the block that's running. Whatever the debts are, they cancel along a path, and
// the last one is paid where the path is counted. Along a spanning tree they can be chosen so that
// each edge has nothing left to add, so the tree should have the edges that run most.
//
// In Ball and Larus's terms, the tree also has the edge that starts a run, and the one from the
// exit back to the entry. The edges that end a path or start one at a header stay outside it, since
// their additions are folded into the count, which has to run anyway.

import graph { UnionFind }

import ../machine/bytecode { Instruction }
import ./paths { Paths }

// An edge between two blocks that isn't a back edge. It's the source's exit number `choice`.
pub data Edge { source: Size, choice: Size, target: Size }

pub fn forward_edges(paths: Paths) -> List<Edge> {
  var edges = List<Edge>()
  for source, block in paths.blocks {
    for choice, exit in block.exits {
      if exit is :forward(target) { edges.push(Edge { source, choice, target }) }
    }
  }

  edges
}

// Kruskal's algorithm, given all the forward edges with the busiest first.
pub fn spanning_tree(busiest_first: [Edge]) -> List<Edge> {
  var joined = UnionFind.new(), tree = List<Edge>()
  for edge in busiest_first {
    if joined.union(edge.source, edge.target) { tree.push(edge) }
  }

  tree
}

// The probe, if any, for each exit of each block. Its target is an address in the original program.
pub data Placement { probes: List<List<Instruction?>>, debts: ProofOnly<List<Int>> }

pub fn place_probes(paths: Paths, tree: [Edge]) -> Placement {
  claim is_placement(paths, result.debts, result.probes)

  debts = find_debts(paths, tree)
  probes = List.filled_by(paths.blocks.size, source => {
    List.filled_by(
      paths.blocks[source].exits.size,
      choice => probe_on(paths, debts, source, choice),
    )
  })

  Placement { probes, debts: proof_only(debts) }
}

fn probe_on(paths: Paths, debts: [Int], source: Size, choice: Size) -> Instruction? {
  proved require debts.size == paths.blocks.size
  claim source < paths.blocks.size
    and choice < paths.blocks[source].exits.size
    and is_probe_for(paths, debts, source, choice, result)

  owed = debts[source] + paths.exit_value(source, choice)
  match paths.blocks[source].exits[choice] {
    :forward(target) if owed == debts[target] => none
    :forward(target) => :path_add(owed - debts[target], paths.blocks[target].start)
    :back(header) => {
      :path_restart(owed, paths.restart_value(header) - debts[header], paths.blocks[header].start)
    }
    :halt => :path_count(owed)
  }
}

// Walks the tree from the first block, which has no debt, following edges in either direction.
fn find_debts(paths: Paths, tree: [Edge]) -> List<Int> {
  claim result.size == paths.blocks.size and result[paths.blocks.size - 1] == 0

  first = paths.blocks.size - 1
  var neighbors = List.filled(paths.blocks.size, List<(Size, Int)>())
  for edge in tree {
    value = paths.exit_value(edge.source, edge.choice)
    neighbors[edge.source].push((edge.target, value))
    neighbors[edge.target].push((edge.source, -value))
  }

  var debts = List.filled(paths.blocks.size, 0)
  var pending: List<(Size, Size?)> = [(first, none)]
  while pending.pop() is some((block, parent)) {
    for (neighbor, change) in neighbors[block] {
      if parent == neighbor or neighbor == first { continue }
      debts[neighbor] = debts[block] + change
      pending.push((neighbor, block))
    }
  }

  debts
}

// Whether these probes keep the path register short of the true sum by the running block's debt,
// and count the true sum where a path ends. A run starts with no debt, since the register is 0.
pub spec fn is_placement(paths: Paths, debts: [Int], probes: [List<Instruction?>]) -> Bool {
  debts.size == paths.blocks.size
    and debts[debts.size - 1] == 0
    and probes.size == paths.blocks.size
    and every source, block in paths.blocks {
      probes[source].size == block.exits.size and every choice, probe in probes[source] {
        is_probe_for(paths, debts, source, choice, probe)
      }
    }
}

pub spec fn is_probe_for(
  paths: Paths,
  debts: [Int],
  source: Size,
  choice: Size,
  probe: Instruction?,
) -> Bool {
  block = paths.blocks.get(source) else return false
  exit = block.exits.get(choice) else return false
  if probe is some(placed) and placed.target() != exit.destination(paths.blocks) { return false }

  owed = (debts.get(source) else 0) + paths.paths_before(source, choice)
  match exit {
    :forward(target) => {
      due = owed - (debts.get(target) else 0)
      if probe is some(placed) {
        placed is :path_add(amount, _) and amount == due
      } else {
        due == 0
      }
    }
    :back(header) => probe is some(:path_restart(offset, start, _))
      and offset == owed
      and every entrance in 1..paths.entrances.size {
        if paths.entrances[entrance].block == header {
          start + (debts.get(header) else 0) == paths.paths_before(paths.blocks.size, entrance)
        }
      }
    :halt => probe is some(:path_count(offset)) and offset == owed
  }
}
