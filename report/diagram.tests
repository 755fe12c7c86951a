import random

import ../profiler/paths { Paths }
import ../program { Builder, Program }
import ../testing/helpers { choose, programs_of_both_kinds }
import ./features { Index }

// Compares the diagram of a drawn set with the index, which has a set of paths for each stretch.
fn check_diagram(edit rng: random.Rng, program: Program) {
  paths = Paths.of(program.code, 1 << 20)
  index = Index.of(paths)
  stretches = index.stretches()
  outline = Outline.of(index, stretches)

  var set = BitSet.new()
  in_hundred = [0, 2, 50, 98, 100][rng.below(5)]
  for number in 0..paths.count() {
    if rng.below(100) < in_hundred { set.add(number) }
  }

  diagram = Diagram.of(outline, set)
  sets = stretches.map(stretch => {
    var with_stretch = index.paths_with(stretch.first())
    with_stretch.retain_all(set)
    with_stretch
  })

  // These take one full pass, and some of another.
  firsts = List.filled_by(firsts_in_a_pass + 6, _ => StretchId(rng.below(stretches.size)))
  var visited = List<StretchId>()
  diagram.each_with_followers(firsts, (first, followers) => {
    visited.push(first)
    var expected = List<Overlap>()
    for later, with_later in sets {
      count = if later > first { sets[first].count_shared(with_later) } else { 0 }
      if count > 0 { expected.push(Overlap { later, count }) }
      expect followers.has(later) == (count > 0)
    }

    expect diagram.overlaps_of(first) == expected
  })

  expect visited == firsts
}

// Each choice skips ahead, or now and then goes back, so there are hundreds of paths.
fn many_choices(edit rng: random.Rng, size: Size) -> Program {
  var code = Builder.new()
  for at in 0..size {
    code.label("at{at}")
    to = if rng.below(6) == 0 { rng.below(at + 1) } else { min(at + 2 + rng.below(2), size) }
    choose(edit code, "at{to}")
  }

  code.label("at{size}")
  code.halt()
  code.build()
}

test "a diagram counts the paths of any set that two stretches share" (seed: u32) {
  var rng = random.new(seed)
  for program in programs_of_both_kinds(edit rng, [1, 5, 13]) { check_diagram(edit rng, program) }

  check_diagram(edit rng, many_choices(edit rng, 14))
}

test "the set of all paths has one node for each stretch, and the entry" (seed: u32) {
  var rng = random.new(seed)
  paths = Paths.of(many_choices(edit rng, 14).code, 1 << 20)
  index = Index.of(paths)
  outline = Outline.of(index, index.stretches())
  expect Diagram.of(outline, index.covered_by([])).nodes.size == index.stretches().size + 1
}

test "bits can be taken from anywhere, even past the last word" {
  (first, size) = (each(0, 1, 63, 64, 130), each(1, 63, 64, 65, 200))
  numbers: List<Size> = [0, 1, 62, 63, 64, 65, 127, 128, 191]
  bits = bits_between(BitSet.of(numbers).key(), first, first + size)
  expect BitSet.of_words(bits).list()
    == numbers.filter(number => first <= number < first + size).map(number => number - first)
}
