test "a seed repeats its visit, and seeds differ" {
  var first = SimulatedBay.new(7), again = SimulatedBay.new(7), other = SimulatedBay.new(8)
  readings = Sensor.all.map(sensor => first.sense(sensor))
  expect Sensor.all.map(sensor => again.sense(sensor)) == readings
  expect Sensor.all.map(sensor => other.sense(sensor)) != readings
}

test "the conveyor carries a vehicle that's ready, as far as the end of the tunnel" {
  var bay = SimulatedBay { ..SimulatedBay.new(1), ready_in: 5 }
  bay.drive(:conveyor, 20)
  bay.wait(5)
  expect bay.sense(:car_ready) == 1 and bay.sense(:position) == 0

  bay.wait(10)
  expect bay.sense(:position) == 20

  bay.wait(1000)
  expect bay.sense(:position) == tunnel_length
}

type Call = drive(Actuator, Int) | wait(Int)

test "whatever a program asks, the readings stay in range" (seed: Int, calls: List<Call>) {
  var bay = SimulatedBay.new(seed)
  for call in calls {
    match call {
      :drive(actuator, level) => bay.drive(actuator, level)
      :wait(seconds) => bay.wait(seconds)
    }

    expect 0 <= bay.sense(:position) <= tunnel_length
    expect 0 <= bay.sense(:brush_load) <= 100
    expect 0 <= bay.sense(:water_pressure) <= 100
  }
}
