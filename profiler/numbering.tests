// Each node has two edges to the one before it, so the paths double at each.
fn ladder(rungs: Size) -> List<List<Size?>> {
  List.filled_by(rungs + 1, node => if node == 0 { [none] } else { [node - 1, node - 1] })
}

test "paths are numbered in the order of their choices" {
  numbering = Numbering.of([[none], [0, none], [1, 0, 1]], 100)
  paths: List<List<Size>> = [[0, 0, 0], [0, 1], [1, 0], [2, 0, 0], [2, 1]]

  expect numbering.path_count() == 5
  for number, choices in paths {
    expect numbering.encode(choices) == number
    expect numbering.decode(number) == choices
  }
}

test "choices that aren't a whole path have no number" {
  numbering = Numbering.of(ladder(1), 100)
  expect numbering.encode([1, 0]) == 1
  expect numbering.encode([]) is none
  expect numbering.encode([1]) is none
  expect numbering.encode([2, 0]) is none
  expect numbering.encode([1, 0, 0]) is none
}

test "a graph may have as many paths as the limit, and no more" {
  expect Numbering.of(ladder(10), 1024).path_count() == 1024
  expect Numbering.of(ladder(10), 1023) fails TooManyPaths { path_limit: 1023 }
}

test "the highest limit works, and refuses more paths than a word can count" {
  numbering = Numbering.of(ladder(30), 1 << 30)
  expect numbering.encode(numbering.decode((1 << 30) - 1)) == (1 << 30) - 1
  expect Numbering.of(ladder(each(31, 64, 200)), 1 << 30) fails TooManyPaths { .. }
}

test "a refusal's message names the path limit" {
  expect "{TooManyPaths { path_limit: 9 }}" == "the program has more paths than the path_limit of 9"
}
