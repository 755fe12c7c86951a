test "each part moves by its own gain, whatever the others do" (start: u32, path: Int) {
  steps = each(-greatest_change, 0, greatest_change)
  probes = each(-greatest_change, 0, greatest_change)
  allowance = each(0, longest_stint)
  var tally = Tally.new(start, allowance)
  tally.add(Gain.of(path, Cost { steps, probes }))

  expect tally.path() == start +% u32.wrap(path)
  expect tally.cost(allowance) == Cost { steps, probes }
}

test "a stint is over at the first step past its allowance" {
  allowance = each(0, 1, longest_stint)
  var tally = Tally.new(7, allowance)
  for _ in 0..=allowance {
    expect not tally.is_over()
    tally.add(Gain.of(0, Cost { steps: 1, probes: 1 }))
  }

  expect tally.is_over() and tally.path() == 7
}
