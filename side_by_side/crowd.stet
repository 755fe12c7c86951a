// Sets of a batch's washes. One fills a vector, so it's split or joined in an instruction or two.

import masks

import ./lanes { Mask }

pub const most_groups = 16

// A mask for each group of lanes.
pub type Crowd = [Mask; most_groups]

pub const nobody: Crowd = [0; most_groups]

inline fn combine(a: Crowd, b: Crowd, operation: fn(Mask, Mask) -> Mask) -> Crowd {
  var crowd = nobody
  for index in 0..most_groups { crowd[index] = operation(a[index], b[index]) }
  crowd
}

pub inline fn both(a: Crowd, b: Crowd) -> Crowd { combine(a, b, (x, y) => x & y) }
pub inline fn either(a: Crowd, b: Crowd) -> Crowd { combine(a, b, (x, y) => x | y) }
pub inline fn without(a: Crowd, b: Crowd) -> Crowd { combine(a, b, (x, y) => x & ~y) }
pub inline fn is_empty(crowd: Crowd) -> Bool { masks.bitmask_x16(index => crowd[index] != 0) == 0 }

pub inline fn size_of(crowd: Crowd) -> Int {
  var size: u32 = 0
  for index in 0..most_groups { size += u32(crowd[index].count_ones()) }
  size
}
