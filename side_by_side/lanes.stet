// Vectors of small numbers, for running washes side by side with one in each lane. Everything here
// is meant to be inlined into a `simd fn`.

import masks

pub const lane_count = 32

pub type Lane = masks.Lane32
pub type Row = [i16; lane_count]

pub const zeros: Row = [0; lane_count]

// A bit for each lane that takes part in a step. The others have to be left as they are.
pub type Mask = u32

pub const every_lane = Mask.max_value()

pub inline fn has(mask: Mask, lane: Lane) -> Bool { (mask >> lane) & 1 != 0 }

pub inline fn lanes_where(holds: fn(Lane) -> Bool) -> Mask {
  var mask: Mask = 0
  for lane in 0..lane_count {
    mask |= if holds(lane) { u32(1) << lane } else { 0 }
  }

  mask
}

pub inline fn row_of(value: fn(Lane) -> i16) -> Row {
  var row = zeros
  for lane in 0..lane_count { row[lane] = value(lane) }
  row
}

pub inline fn assign(edit row: Row, mask: Mask, values: Row) {
  for lane in 0..lane_count {
    row[lane] = if has(mask, lane) { values[lane] } else { row[lane] }
  }
}
