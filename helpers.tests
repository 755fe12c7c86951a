// What the tests share.

import ./bay { Actuator, Bay, Sensor }

pub type Event = sensed(Sensor, Int) | drove(Actuator, Int) | waited(Int)

// Answers with its readings in turn, whichever sensor is asked, and then with zeros. It records
// every call.
pub data ScriptedBay { readings: List<Int> = [], used: Size = 0, events: List<Event> = [] }

pub ScriptedBay is Bay {
  fn sense(edit self, sensor: Sensor) -> Int {
    reading = @readings.get(@used) else 0
    @used += 1
    @events.push(:sensed(sensor, reading))
    reading
  }

  fn drive(edit self, actuator: Actuator, level: Int) { @events.push(:drove(actuator, level)) }
  fn wait(edit self, seconds: Int) { @events.push(:waited(seconds)) }
}
