// What a profiler's washes have come to. The two are always saved, added and reported together.

// It only borrows the counts, since callers read them as the profiler's own field.
pub data Results {
  // How often each path has run, by its number.
  counts: [Int],

  // How many washes ran out of steps. The path that each was on has no count for it.
  stopped: Int,
}
