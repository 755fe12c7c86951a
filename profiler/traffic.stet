// Judges which edges run most, so that the spanning tree can keep probes off them. A bad judgment
// costs instructions, but can't change a count.

import graph

import ../machine/bytecode { Address }
import ./flow { Block }
import ./paths { Paths }
import ./placement { Edge }

// A branch in a controller mostly skips the handling of something unusual, so it tends to jump.
const chance_of_jumping = 0.6

// Orders the forward edges, the busiest first, from the program's shape alone. An edge that's
// inside more loops is taken to be busier, and after that, one that more runs are likely to reach.
pub fn estimated(paths: Paths) -> List<Edge> {
  blocks = paths.blocks
  depths = loop_depths(blocks)
  shares = block_shares(blocks)
  placement.forward_edges(paths).sorted_by(edge => {
    depth = min(depths[edge.source], depths[edge.target])
    (-depth, -shares[edge.source] * chance_of(blocks[edge.source], edge.choice))
  })
}

// Orders the forward edges by how often the counted paths took them, and ties by the estimate.
pub fn measured(paths: Paths, counts: [Int]) -> List<Edge> {
  // Added counts can each be 10^18, and ten of those don't fit in an Int.
  var taken = Map<(Address, Address), i128>()
  for number, count in counts {
    if count == 0 { continue }
    route = paths.decode(number).blocks
    for at in 1..route.size { taken.get_or_insert((route[at - 1], route[at]), 0) += count }
  }

  estimated(paths).sorted_by(edge => {
    -(taken.get((paths.blocks[edge.source].start, paths.blocks[edge.target].start)) else 0)
  })
}

// How many loops each block is in. A loop has its header, and the blocks after it that lead to one
// of its back edges.
fn loop_depths(blocks: [Block]) -> List<Int> {
  var predecessors = List.filled(blocks.size, List<Size>())
  var latches = List.filled(blocks.size, List<Size>())
  for source, block in blocks {
    for exit in block.exits {
      match exit {
        :forward(target) => predecessors[target].push(source)
        :back(header) => latches[header].push(source)
        :halt => {}
      }
    }
  }

  var depths = List.filled(blocks.size, 0)
  for header, sources in latches {
    body = graph.reachable(sources, block => predecessors[block].filter(before => before <= header))
    for block in body { depths[block] += 1 }
  }

  depths
}

// The share of runs that reach each block.
fn block_shares(blocks: [Block]) -> List<F64> {
  var shares = List.filled(blocks.size, 0.0)
  shares[blocks.size - 1] = 1.0
  for source, block in reverse blocks {
    for choice, exit in block.exits {
      if exit is :forward(target) { shares[target] += shares[source] * chance_of(block, choice) }
    }
  }

  shares
}

// How likely a block is to be left by this forward edge. A back edge takes nothing from it, since
// what goes around a loop comes out of it again.
fn chance_of(block: Block, choice: Size) -> F64 {
  if block.exits is not [:forward(_), :forward(_)] { return 1.0 }
  if choice == 0 { 1.0 - chance_of_jumping } else { chance_of_jumping }
}
