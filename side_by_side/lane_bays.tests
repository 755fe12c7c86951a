import random

import ../simulation { SimulatedBay }
import ../testing/helpers { doubtful_dirt, doubtful_seed }

const amounts: List<i16> = [-32_768, -1, 0, 1, 5, 17, 60, 100, 101, 700, 3601, 32_767]

test "each lane is the bay of its seed, whatever the other lanes do" (seed: Int) {
  first_seed = min(seed, Int.max_value() - lane_count)
  var rng = random.new(seed), bays = LaneBays.new()
  bays.admit(first_seed)
  var plain = List.filled_by(lane_count, lane => SimulatedBay.new(first_seed + lane))

  for _ in 0..40 {
    mask = u32.wrap(rng.next() | rng.next())
    values = row_of(_ => amounts[rng.below(amounts.size)])
    sensor = Sensor.all[rng.below(Sensor.all.size)]
    actuator = [Actuator.conveyor, :water, :top_brush, :side_brushes, :wax][rng.below(5)]
    is_waiting = rng.below(4) == 0

    if is_waiting { bays.wait(mask, values) } else { bays.drive(mask, actuator, values) }
    readings = bays.sense(mask, sensor)
    for lane, edit one in plain {
      if not lanes.has(mask, lane) { continue }
      if is_waiting { one.wait(values[lane]) } else { one.drive(actuator, values[lane]) }
      expect one.sense(sensor) == readings[lane] or not bays.is_sure()
    }
  }
}

test "the rare mishaps come at the same second, in bays that are used again" {
  var bays = LaneBays.new(), emergencies = 0
  for first_seed in 0..640 by lane_count {
    bays.admit(first_seed)
    var plain = List.filled_by(lane_count, lane => SimulatedBay.new(first_seed + lane))
    bays.drive(every_lane, :conveyor, [7; lane_count])
    for edit one in plain { one.drive(:conveyor, 7) }

    for _ in 0..=600 {
      for sensor in [Sensor.car_ready, :position, :exit_blocked, :emergency_stop] {
        readings = bays.sense(every_lane, sensor)
        for lane, edit one in plain { expect one.sense(sensor) == readings[lane] }
      }

      bays.wait(every_lane, [1; lane_count])
      for edit one in plain { one.wait(1) }
    }

    for edit one in plain { emergencies += one.sense(:emergency_stop) }
    expect bays.is_sure()
  }

  expect emergencies > 0
}

test "a number that comes out wrong leaves the bays unsure" {
  var bays = LaneBays.new(), plain = SimulatedBay.new(doubtful_seed)
  bays.admit(doubtful_seed)
  expect plain.sense(:dirt) == doubtful_dirt
  expect bays.sense(every_lane, :dirt)[0] != doubtful_dirt and not bays.is_sure()

  // The doubt ends with those visits, or every later batch would give up.
  bays.admit(0)
  expect bays.is_sure()
}

test "a visit stays settled for longer than a lane could count" {
  var bays = LaneBays.new()
  bays.admit(0)
  for _ in 0..20 {
    bays.wait(every_lane, [i16.max_value(); lane_count])
    expect bays.sense(every_lane, :car_ready) == [1; lane_count]
    expect bays.sense(every_lane, :exit_blocked) == zeros
  }
}

test "copying a lane leaves nothing of the visit that was there" {
  var bays = LaneBays.new(), other = LaneBays.new()
  bays.admit(-100)
  other.admit(each(0..20) * lane_count)
  for actuator in Actuator.all { other.drive(every_lane, actuator, [9; lane_count]) }
  for _ in 0..2 { other.wait(every_lane, [20; lane_count]) }
  for lane in 0..lane_count { bays.copy_lane(lane, other, lane) }

  for _ in 0..4 {
    expect bays.sense(every_lane, :brush_load) == other.sense(every_lane, :brush_load)
  }

  expect LaneBays { ..bays, dice: other.dice } == other
}
