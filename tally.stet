// A run's path register, probes and steps, packed into one word so that one addition moves all
// three.
//
// The path register has the top 32 bits, and wraps around. That loses nothing, since it's only read
// to find a counter, and there are at most 2^30 of those. The probes and the steps have 16 bits
// each, which last for one stint of a run.

import ./machine { Cost }

// A stint is over once it has gone past its allowance of steps, which can be up to this.
pub const longest_stint = 1 << 14
pub type Allowance = Int where 0 <= it <= longest_stint

// No one gain may change the steps or the probes by more than this, and neither may they fall
// further than this below where their stint began. A probe runs only beside a step.
pub const greatest_change = 1 << 10

// The steps start just far enough below this bit to set it when the stint is over.
const over_bit = 1 << 15

// What to add to a tally. Its parts may be negative, and borrow from each other until they're
// added.
pub type Gain { bits: u64 = 0 }

pub fn Gain.of(path: Int, cost: Cost) -> Gain {
  require cost.steps.abs() <= greatest_change, cost.probes.abs() <= greatest_change

  Gain { bits: u64.wrap((path <<% 32) +% (cost.probes * (1 << 16) + cost.steps)) }
}

pub type Tally { bits: u64 }

pub inline fn Tally.new(path: u32, allowance: Allowance) -> Tally {
  Tally { bits: (u64(path) << 32) | u64((greatest_change << 16) | (over_bit - 1 - allowance)) }
}

pub inline fn Tally.add(edit self, gain: Gain) { @bits +%= gain.bits }
pub inline fn Tally.clear_path(edit self) { @bits &= 0xffff_ffff }
pub inline fn Tally.path(self) -> u32 { u32(@bits >> 32) }
pub inline fn Tally.is_over(self) -> Bool { @bits & over_bit != 0 }

// What the stint has run, given the allowance that it began with.
pub inline fn Tally.cost(self, allowance: Allowance) -> Cost {
  Cost {
    steps: Int(@bits & 0xffff) - (over_bit - 1 - allowance),
    probes: Int((@bits >> 16) & 0xffff) - greatest_change,
  }
}
