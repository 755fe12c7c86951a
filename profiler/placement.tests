import random

import ../testing/helpers { paths_of, soap_and_rinse }
import ../testing/random_programs { random_program }
import ./flow { Exit }
import ./paths { Path }

test "the tree takes the busiest edges that don't close a cycle" {
  a = Edge { source: 2, choice: 0, target: 1 }
  b = Edge { source: 1, choice: 0, target: 0 }
  c = Edge { source: 2, choice: 1, target: 0 }
  expect spanning_tree([a, b, c]) == [a, b]
  expect spanning_tree([c, b, a]) == [c, b]
}

test "two choices in a row need two additions" {
  paths = paths_of(soap_and_rinse())
  probes = place_probes(paths, spanning_tree(forward_edges(paths))).probes
  expect probes.sum(exits => exits.count(probe => probe is some(:path_add(_, _)))) == 2
}

fn block_at(paths: Paths, address: u32) -> Size {
  paths.blocks.find_where(block => block.start == address) else panic("no such block")
}

// Runs the probes along a path, and returns the number that the last one counts.
fn counted_number(paths: Paths, probes: [List<Instruction?>], path: Path, start: Int) -> Int? {
  var register = start
  for at, address in path.blocks {
    exit: Exit = match (path.blocks.get(at + 1), path.ending) {
      (some(next), _) => :forward(block_at(paths, next))
      (none, :back_edge(header)) => :back(block_at(paths, header))
      (none, :halt) => :halt
    }

    block = block_at(paths, address)
    match probes[block][try paths.blocks[block].exits.find(exit)] {
      some(:path_add(amount, _)) => register += amount
      some(:path_count(offset)) | some(:path_restart(offset, _, _)) => return register + offset
      else => {}
    }
  }

  none
}

// Every value that the register can have as this path begins.
fn starting_values(paths: Paths, probes: [List<Instruction?>], path: Path) -> List<Int> {
  if path.beginning is :start { return [0] }

  var values = List<Int>()
  for source, block in paths.blocks {
    choice = block.exits.find(:back(block_at(paths, path.blocks[0]))) else continue
    if probes[source][choice] is some(:path_restart(_, value, _)) { values.push(value) }
  }

  values
}

test "with any tree, its edges have no probes and each path counts its own number" (seed: u32) {
  var rng = random.new(seed)
  for size in [3, 8, 21, 34] {
    paths = paths_of(random_program(edit rng, size))
    var edges = forward_edges(paths)
    rng.shuffle(edit edges)
    tree = spanning_tree(edges)
    probes = place_probes(paths, tree).probes

    expect tree.size == paths.blocks.size - 1
    expect tree.all(edge => probes[edge.source][edge.choice] is none)
    for number in 0..paths.count() {
      path = paths.decode(number)
      starts = starting_values(paths, probes, path)
      expect starts.size > 0
      expect starts.all(start => counted_number(paths, probes, path, start) == number)
    }
  }
}
