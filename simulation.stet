// A simulated bay, for running a controller without a car wash.

pub module

import random

import ./bay { Actuator, Bay, Sensor }

// In decimeters. The position stays at this once the vehicle is through.
pub const tunnel_length = 300

// Equipment can't run backward or above full power, whatever a program asks of it. The conveyor
// moves a vehicle a decimeter a second for each 10, from the moment that it's ready.
internal const full_power = 100

// Whatever was going to happen in the bay has happened after this many seconds, so a longer wait is
// no different.
internal const settling_time = 3600

// The slowest driver takes this many seconds to roll on.
internal const latest_arrival = 600

// A time that no visit reaches.
const not_today = Int.max_value()

type Level = u8 where it <= full_power
type Arrival = Int where 0 <= it <= latest_arrival
type Centimeters = u16 where it <= tunnel_length * 10

// One customer's visit, with its vehicle, its weather and its mishaps.
// side_by_side/lane_bays.stet has the same simulation in vectors, so change the two together.
pub type SimulatedBay {
  rng: random.Rng,
  package: Int,
  height: Int,
  dirt: Int,
  has_roof_rack: Bool,
  has_open_bed: Bool,
  air_temperature: Int,
  soap_left: Int,

  // These are in seconds since the visit began. The clock stops at the settling time.
  now: Size = 0,
  ready_at: Arrival,
  exit_clear_at: Int,
  emergency_at: Int,

  moved: Centimeters = 0,
  levels: [Level; Actuator.all.size] = [0; Actuator.all.size],
}

// The same seed always gives the same visit.
pub fn SimulatedBay.new(seed: Int) -> SimulatedBay {
  var rng = random.new(seed)
  is_large = rng.chance(0.3)
  SimulatedBay {
    package: rng.below(3),
    height: if is_large { rng.between(175, 232) } else { rng.between(130, 175) },
    dirt: rng.between(0, 100),
    has_roof_rack: rng.chance(0.1),
    has_open_bed: is_large and rng.chance(0.3),
    air_temperature: rng.between(-8, 35),
    soap_left: rng.between(0, 100),
    ready_at: if rng.chance(0.01) { latest_arrival } else { rng.below(15) },
    exit_clear_at: if rng.chance(0.05) { rng.below(240) } else { 0 },
    emergency_at: if rng.chance(0.005) { rng.below(150) } else { not_today },
    rng,
  }
}

// The level that a piece of equipment is running at.
pub fn SimulatedBay.level(self, actuator: Actuator) -> Int { @levels[Int(actuator)] }

// These are inlined so that a call for one particular sensor needs no `match` as it runs.
pub SimulatedBay is Bay {
  inline fn sense(edit self, sensor: Sensor) -> Int {
    match sensor {
      :package => @package
      :height => @height
      :dirt => @dirt
      :roof_rack => Int(@has_roof_rack)
      :open_bed => Int(@has_open_bed)
      :air_temperature => @air_temperature
      :soap_left => @soap_left
      :water_pressure => 100 - @level(:water) / 4 - @rng.below(20)
      :car_ready => Int(@now >= @ready_at)
      :position => @moved / 10
      :brush_load => (@level(:top_brush) + @level(:side_brushes)) / 3 + @rng.below(34)
      :exit_blocked => Int(@now < @exit_clear_at)
      :emergency_stop => Int(@now >= @emergency_at)
    }
  }

  inline fn drive(edit self, actuator: Actuator, level: Int) {
    // A level is nearly always in range, and a branch costs less than `clamp` does.
    if 0 <= level <= full_power {
      @levels[Int(actuator)] = Level(level)
    } else {
      @levels[Int(actuator)] = if level < 0 { 0 } else { full_power }
    }
  }

  inline fn wait(edit self, seconds: Int) {
    end = @now + seconds.clamp(0, settling_time)
    carried_for = max(end - max(@now, @ready_at), 0)
    @moved = Centimeters(min(@moved + @level(:conveyor) * carried_for, tunnel_length * 10))
    @now = min(end, settling_time)
  }
}

// Two waits in a row leave a visit just as one wait of their total does.
internal fn waits_add_up(bay: SimulatedBay, first: Size, second: Size) -> ProofOnly<Bool> {
  claim result

  var whole = copy bay, split = copy bay
  whole.wait(first + second)
  split.wait(first)
  split.wait(second)
  proof_only(identical(whole, split))
}
