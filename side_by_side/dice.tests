// A probability between two draws decides about one draw in 2^53, so this aims at the draw instead.
test "a chance is Rng's, even for a probability that's just at or beside the draw" (seed: Int) {
  var peeked = random.new(seed), rng = random.new(seed), dice = Dice.new()
  probability = peeked.float() + each(-0.5, 0.0, 0.5, 1.0) / F64(1 << 53)
  dice.seed(seed)
  expect dice.chance(1, probability) == u32(rng.chance(probability))
}
