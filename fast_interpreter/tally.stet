// A run's path register, probes and steps, packed into one word so that one addition moves all
// three.
//
// The path register has the top 32 bits, and wraps around. That loses nothing, since it's only read
// to find a counter, and there are at most 2^30 of those. The probes and the steps have 16 bits
// each, which last for one stint of a run.

import ../machine/machine { Cost }

// A stint is over once it has gone past its allowance of steps, which can be up to this.
pub const longest_stint = 1 << 14
pub type Allowance = Int where 0 <= it <= longest_stint

// No one gain may change the steps or the probes by more than this, and neither may they fall
// further than this below where their stint began. A probe runs only beside a step.
pub const greatest_change = 1 << 10

// The steps start just far enough below this bit to set it when the stint is over.
const over_bit = 1 << 15

// What to add to a tally. Its parts may be negative, and borrow from each other until they're
// added.
pub type Gain { bits: u64, pub readonly path: ProofOnly<Int>, pub readonly cost: ProofOnly<Cost> }
  claim @bits == ((@path << 32) + (@cost.probes << 16) + @cost.steps).floor_mod(1 << 64)

pub fn Gain.of(path: Int, cost: Cost) -> Gain {
  require cost.steps.abs() <= greatest_change, cost.probes.abs() <= greatest_change
  claim result.path == path and result.cost == cost

  bits = u64.wrap((path <<% 32) +% (cost.probes * (1 << 16) + cost.steps))
  Gain { bits, path: proof_only(path), cost: proof_only(cost) }
}

pub type Tally { bits: u64 }

pub inline fn Tally.new(path: u32, allowance: Allowance) -> Tally {
  claim result.path() == path and result.cost(allowance) == Cost { steps: 0, probes: 0 }

  Tally { bits: (u64(path) << 32) | u64((greatest_change << 16) | (over_bit - 1 - allowance)) }
}

pub inline fn Tally.add(edit self, gain: Gain) {
  // While the totals fit, each part moves by its own gain, and none carries into another.
  claim every allowance: Allowance {
    steps = (old self).cost(allowance).steps + gain.cost.steps
    probes = (old self).cost(allowance).probes + gain.cost.probes
    if fits_a_stint(steps, probes) {
      @cost(allowance).steps == steps
        and @cost(allowance).probes == probes
        and @path() == (old self).path() +% u32.wrap(gain.path)
    }
  }

  @bits +%= gain.bits
}

// A stint's last gain can take it past its allowance, and there are at most two probes to a step.
spec fn fits_a_stint(steps: Int, probes: Int) -> Bool {
  most_steps = longest_stint + greatest_change
  -greatest_change <= steps <= most_steps and -greatest_change <= probes <= 2 * most_steps
}

pub inline fn Tally.clear_path(edit self) {
  claim @path() == 0
  claim every allowance: Allowance { @cost(allowance) == (old self).cost(allowance) }

  @bits &= 0xffff_ffff
}

pub inline fn Tally.path(self) -> u32 { u32(@bits >> 32) }

pub inline fn Tally.is_over(self) -> Bool {
  claim every allowance: Allowance { result == (@cost(allowance).steps > allowance) }

  @bits & over_bit != 0
}

// What the stint has run, given the allowance that it began with.
pub inline fn Tally.cost(self, allowance: Allowance) -> Cost {
  Cost {
    steps: Int(@bits & 0xffff) - (over_bit - 1 - allowance),
    probes: Int((@bits >> 16) & 0xffff) - greatest_change,
  }
}
