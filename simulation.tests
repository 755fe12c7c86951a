import ./profiler/profiler { Profiler }
import ./program { Builder }

test "a seed repeats its visit, and seeds differ" {
  var first = SimulatedBay.new(7), again = SimulatedBay.new(7), other = SimulatedBay.new(8)
  readings = Sensor.all.map(sensor => first.sense(sensor))
  expect Sensor.all.map(sensor => again.sense(sensor)) == readings
  expect Sensor.all.map(sensor => other.sense(sensor)) != readings
}

test "the conveyor carries a vehicle that's ready, as far as the end of the tunnel" {
  var bay = SimulatedBay { ..SimulatedBay.new(1), ready_at: 5 }
  bay.drive(:conveyor, 20)
  bay.wait(5)
  expect bay.sense(:car_ready) == 1 and bay.sense(:position) == 0

  bay.wait(10)
  expect bay.sense(:position) == 20

  bay.wait(1000)
  expect bay.sense(:position) == tunnel_length
}

test "a vehicle that becomes ready during a wait is carried for the rest of it" {
  var bay = SimulatedBay { ..SimulatedBay.new(1), ready_at: 5 }
  bay.drive(:conveyor, 20)
  bay.wait(15)
  expect bay.sense(:position) == 20
}

test "a controller that runs the conveyor and waits long enough never finds a vehicle stuck" {
  var code = Builder.new()
  code.label("carry")
  code.drive(:conveyor, 100)
  code.wait(700)
  code.sense(:r0, :position)
  code.jump_if(:r0, :at_least, 300, "through")
  code.label("stuck")
  code.drive(:alarm, 100)
  code.label("through")
  code.halt()

  // One wash runs alone, and a thousand run in batches.
  var washes = Profiler.new(code.build())
  _ = washes.simulate(first_seed: 0, washes: each(1, 1000))
  expect washes.unexercised().map(number => washes.describe(number))
    == ["start > carry > stuck > through > halt"]
}

type Call = drive(Actuator, Int) | wait(Int)

test "whatever a program asks, the readings stay in range" (seed: Int, calls: List<Call>) {
  var bay = SimulatedBay.new(seed)
  for call in calls {
    match call {
      :drive(actuator, level) => bay.drive(actuator, level)
      :wait(seconds) => bay.wait(seconds)
    }

    expect 0 <= bay.sense(:position) <= tunnel_length
    expect 0 <= bay.sense(:brush_load) <= 100
    expect 0 <= bay.sense(:water_pressure) <= 100
  }
}

test "a seed gives the same visit as in the plain version" (first_seed: i32, calls: List<Call>) {
  for seed in first_seed..Int(first_seed) + 20 {
    var bay = SimulatedBay.new(seed), plain = PlainBay.new(seed)
    for call in calls {
      match call {
        :drive(actuator, level) => {
          bay.drive(actuator, level)
          plain.drive(actuator, level)
          expect bay.level(actuator) == plain.level(actuator)
        }
        :wait(seconds) => {
          bay.wait(seconds)
          plain.wait(seconds)
        }
      }

      for sensor in Sensor.all { expect bay.sense(sensor) == plain.sense(sensor) }
    }
  }
}

test "each mishap comes at the same second as in the plain version" {
  var emergencies = 0, late_cars = 0
  for seed in 0..600 {
    var bay = SimulatedBay.new(seed), plain = PlainBay.new(seed)
    bay.drive(:conveyor, 17)
    plain.drive(:conveyor, 17)
    emergencies += Int(plain.emergency_in is not none)
    late_cars += Int(plain.ready_in == 600)

    for _ in 0..=max(plain.ready_in, max(plain.exit_clear_in, plain.emergency_in else 0)) {
      for sensor in Sensor.all { expect bay.sense(sensor) == plain.sense(sensor) }
      bay.wait(1)
      plain.wait(1)
    }
  }

  expect emergencies > 0 and late_cars > 0
}

// The simulation as it's most plainly written.
type PlainBay {
  rng: random.Rng,
  package: Int,
  height: Int,
  dirt: Int,
  has_roof_rack: Bool,
  has_open_bed: Bool,
  air_temperature: Int,
  soap_left: Int,

  // Each counts down the seconds until it happens.
  ready_in: Int,
  exit_clear_in: Int,
  emergency_in: Int?,

  centimeters_moved: Int = 0,
  levels: [Int; Actuator.all.size] = [0; Actuator.all.size],
}

fn PlainBay.new(seed: Int) -> PlainBay {
  var rng = random.new(seed)
  is_large = rng.chance(0.3)
  PlainBay {
    package: rng.below(3),
    height: if is_large { rng.between(175, 232) } else { rng.between(130, 175) },
    dirt: rng.between(0, 100),
    has_roof_rack: rng.chance(0.1),
    has_open_bed: is_large and rng.chance(0.3),
    air_temperature: rng.between(-8, 35),
    soap_left: rng.between(0, 100),
    ready_in: if rng.chance(0.01) { 600 } else { rng.below(15) },
    exit_clear_in: if rng.chance(0.05) { rng.below(240) } else { 0 },
    emergency_in: if rng.chance(0.005) { rng.below(150) } else { none },
    rng,
  }
}

fn PlainBay.level(self, actuator: Actuator) -> Int { @levels[Int(actuator)] }

PlainBay is Bay {
  fn sense(edit self, sensor: Sensor) -> Int {
    match sensor {
      :package => @package
      :height => @height
      :dirt => @dirt
      :roof_rack => Int(@has_roof_rack)
      :open_bed => Int(@has_open_bed)
      :air_temperature => @air_temperature
      :soap_left => @soap_left
      :water_pressure => 100 - @level(:water) / 4 - @rng.below(20)
      :car_ready => Int(@ready_in == 0)
      :position => @centimeters_moved / 10
      :brush_load => (@level(:top_brush) + @level(:side_brushes)) / 3 + @rng.below(34)
      :exit_blocked => Int(@exit_clear_in > 0)
      :emergency_stop => Int(@emergency_in == 0)
    }
  }

  fn drive(edit self, actuator: Actuator, level: Int) {
    @levels[Int(actuator)] = level.clamp(0, full_power)
  }

  fn wait(edit self, seconds: Int) {
    elapsed = seconds.clamp(0, settling_time)
    if elapsed > @ready_in {
      distance = @level(:conveyor) * (elapsed - @ready_in)
      @centimeters_moved = min(@centimeters_moved + distance, tunnel_length * 10)
    }

    @ready_in = max(@ready_in - elapsed, 0)
    @exit_clear_in = max(@exit_clear_in - elapsed, 0)
    @emergency_in = @emergency_in.map(left => max(left - elapsed, 0))
  }
}
