// A simulated bay in each lane. It has to behave exactly as simulation.stet's SimulatedBay does,
// so change the two together.

import ../bay { Actuator, Sensor }
import ../simulation { full_power, latest_arrival, settling_time, tunnel_length }
import ./dice { Dice }
import ./lanes { Lane, Mask, Row, assign, every_lane, lane_count, row_of, zeros }

// The clock stops at the settling time, so it never gets to this.
const not_today = i16.max_value()

pub type LaneBays {
  dice: Dice = Dice.new(),
  package: Row = zeros,
  height: Row = zeros,
  dirt: Row = zeros,
  roof_rack: Row = zeros,
  open_bed: Row = zeros,
  air_temperature: Row = zeros,
  soap_left: Row = zeros,
  now: Row = zeros,
  ready_at: Row = zeros,
  exit_clear_at: Row = zeros,
  emergency_at: Row = zeros,
  moved: Row = zeros,
  levels: [Row; Actuator.all.size] = [zeros; Actuator.all.size],
}

// They have no visits until `admit`.
pub fn LaneBays.new() -> LaneBays { LaneBays {} }

// Starts a new visit in each lane, with consecutive seeds.
pub simd fn LaneBays.admit(edit self, first_seed: Int) {
  @dice.seed(first_seed)
  large = @dice.chance(every_lane, 0.3)
  @package = @dice.below(every_lane, 3)
  @height = @between(~large, 130, 175)
  assign(edit @height, large, @between(large, 175, 232))
  @dirt = @between(every_lane, 0, 100)
  @roof_rack = ones_in(@dice.chance(every_lane, 0.1))
  @open_bed = ones_in(@dice.chance(large, 0.3))
  @air_temperature = @between(every_lane, -8, 35)
  @soap_left = @between(every_lane, 0, 100)
  @ready_at = @below_or(~@dice.chance(every_lane, 0.01), 15, latest_arrival)
  @exit_clear_at = @below_or(@dice.chance(every_lane, 0.05), 240, 0)
  @emergency_at = @below_or(@dice.chance(every_lane, 0.005), 150, not_today)
  @now = zeros
  @moved = zeros
  for edit level in @levels { level = zeros }
}

inline fn LaneBays.between(edit self, mask: Mask, low: i16, high: i16) -> Row {
  numbers = @dice.below(mask, u8(high - low + 1))
  row_of(lane => low + numbers[lane])
}

inline fn LaneBays.below_or(edit self, mask: Mask, limit: u8, otherwise: i16) -> Row {
  var row: Row = [otherwise; lane_count]
  assign(edit row, mask, @dice.below(mask, limit))
  row
}

inline fn ones_in(mask: Mask) -> Row {
  row_of(lane => if lanes.has(mask, lane) { 1 } else { 0 })
}

// Carries on in this lane with the visit that's in one of another's lanes.
pub inline fn LaneBays.copy_lane(edit self, to: Lane, other: LaneBays, from: Lane) {
  @dice.copy_lane(to, other.dice, from)
  @package[to] = other.package[from]
  @height[to] = other.height[from]
  @dirt[to] = other.dirt[from]
  @roof_rack[to] = other.roof_rack[from]
  @open_bed[to] = other.open_bed[from]
  @air_temperature[to] = other.air_temperature[from]
  @soap_left[to] = other.soap_left[from]
  @now[to] = other.now[from]
  @ready_at[to] = other.ready_at[from]
  @exit_clear_at[to] = other.exit_clear_at[from]
  @emergency_at[to] = other.emergency_at[from]
  @moved[to] = other.moved[from]
  for actuator in 0..Actuator.all.size { @levels[actuator][to] = other.levels[actuator][from] }
}

// False if a random number may have been wrong, and so anything that came of it.
pub fn LaneBays.is_sure(self) -> Bool { @dice.is_sure() }

// Only the readings of the mask's lanes mean anything.
pub inline fn LaneBays.sense(edit self, mask: Mask, sensor: Sensor) -> Row {
  match sensor {
    :package => @package
    :height => @height
    :dirt => @dirt
    :roof_rack => @roof_rack
    :open_bed => @open_bed
    :air_temperature => @air_temperature
    :soap_left => @soap_left
    :water_pressure => {
      noise = @dice.below(mask, 20)
      row_of(lane => 100 - @level(:water, lane) / 4 - noise[lane])
    }
    :car_ready => row_of(lane => if @now[lane] >= @ready_at[lane] { 1 } else { 0 })
    :position => row_of(lane => @moved[lane] / 10)
    :brush_load => {
      noise = @dice.below(mask, 34)
      row_of(lane => (@level(:top_brush, lane) + @level(:side_brushes, lane)) / 3 + noise[lane])
    }
    :exit_blocked => row_of(lane => if @now[lane] < @exit_clear_at[lane] { 1 } else { 0 })
    :emergency_stop => row_of(lane => if @now[lane] >= @emergency_at[lane] { 1 } else { 0 })
  }
}

inline fn LaneBays.level(self, actuator: Actuator, lane: Lane) -> i16 {
  @levels[Int(actuator)][lane]
}

pub inline fn LaneBays.drive(edit self, mask: Mask, actuator: Actuator, levels: Row) {
  assign(edit @levels[Int(actuator)], mask, row_of(lane => levels[lane].clamp(0, full_power)))
}

pub inline fn LaneBays.wait(edit self, mask: Mask, seconds: Row) {
  end = row_of(lane => @now[lane] + seconds[lane].clamp(0, settling_time))
  carried_for = row_of(lane => max(end[lane] - max(@now[lane], @ready_at[lane]), 0))
  moved = row_of(lane => {
    i16(min(@moved[lane] + i32(@level(:conveyor, lane)) * carried_for[lane], tunnel_length * 10))
  })

  assign(edit @moved, mask, moved)
  assign(edit @now, mask, row_of(lane => min(end[lane], settling_time)))
}
