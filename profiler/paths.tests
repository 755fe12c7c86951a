import random

import ../program { Builder }
import ../testing/helpers { choose, paths_of, programs_of_both_kinds, soap_and_rinse }
import ../testing/random_programs { random_program }
import ../testing/reference { Reference }

fn Paths.all(self) -> List<Path> { List.filled_by(@count(), number => @decode(number)) }

test "a loop's back edge ends one path and starts another" {
  paths = paths_of(soap_and_rinse())

  // There are four ways through the body, two ways to begin and two ways to end.
  expect paths.count() == 16
  expect paths.decode(0) == Path { beginning: :start, blocks: [0, 2, 3, 5, 6, 8], ending: :halt }
  expect paths.decode(15)
    == Path { beginning: :after_back_edge, blocks: [0, 3, 6], ending: :back_edge(0) }
}

test "two back edges to one header start the same paths" {
  var code = Builder.new()
  code.label("top")
  choose(edit code, "top")
  code.jump("top")

  expect paths_of(code.build()).all() == [
    Path { beginning: :start, blocks: [0, 2], ending: :back_edge(0) },
    Path { beginning: :start, blocks: [0], ending: :back_edge(0) },
    Path { beginning: :after_back_edge, blocks: [0, 2], ending: :back_edge(0) },
    Path { beginning: :after_back_edge, blocks: [0], ending: :back_edge(0) },
  ]
}

test "a route that the program doesn't have has no number" {
  path = each(
    Path { beginning: :start, blocks: [], ending: :halt },
    Path { beginning: :start, blocks: [0, 6, 8], ending: :halt },
    Path { beginning: :start, blocks: [0, 3, 6], ending: :halt },
    Path { beginning: :start, blocks: [0, 3, 6], ending: :back_edge(3) },
    Path { beginning: :start, blocks: [0, 3, 6, 0, 3, 6, 8], ending: :halt },
    Path { beginning: :after_back_edge, blocks: [3, 6, 8], ending: :halt },
  )

  expect paths_of(soap_and_rinse()).encode(path) is none
}

test "every path has its own number, which decodes back to it" (seed: u32) {
  var rng = random.new(seed)
  for program in programs_of_both_kinds(edit rng, [1, 2, 3, 5, 8, 13, 21, 34]) {
    expected = Reference.of(program).all_paths()
    paths = paths_of(program)

    expect paths.count() == expected.size
    expect Set.of(paths.all()) == Set.of(expected)
    for number, path in paths.all() { expect paths.encode(path) == number }
  }
}

test "a program is refused exactly when it has more paths than the limit" (seed: u32) {
  var rng = random.new(seed)
  program = random_program(edit rng, 24)
  path_count = Reference.of(program).all_paths().size

  expect Paths.of(program.code, path_count) succeeds
  if path_count > 1 {
    expect Paths.of(program.code, path_count - 1) fails TooManyPaths { .. }
  }
}
