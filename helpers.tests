// What the tests share.

import random

import ./bay { Actuator, Bay, Sensor }
import ./bytecode { Comparison, Register }
import ./program { Builder, Program }

pub type Event = sensed(Sensor, Int) | drove(Actuator, Int) | waited(Int)

// Answers with its readings in turn, whichever sensor is asked, and then with zeros. It records
// every call.
pub data ScriptedBay { readings: List<Int> = [], used: Size = 0, events: List<Event> = [] }

pub ScriptedBay is Bay {
  fn sense(edit self, sensor: Sensor) -> Int {
    reading = @readings.get(@used) else 0
    @used += 1
    @events.push(:sensed(sensor, reading))
    reading
  }

  fn drive(edit self, actuator: Actuator, level: Int) { @events.push(:drove(actuator, level)) }
  fn wait(edit self, seconds: Int) { @events.push(:waited(seconds)) }
}

// Readings that send a random program's comparisons both ways.
pub fn random_bay(edit rng: random.Rng) -> ScriptedBay {
  ScriptedBay { readings: List.filled_by(100, _ => rng.below(4) - 1) }
}

// Adds a sensor's reading and a jump that's taken if it isn't 0, so a ScriptedBay can steer it.
pub fn choose(edit code: Builder, label: Str) {
  code.sense(:r0, :dirt)
  code.jump_if(:r0, :differs_from, 0, label)
}

// Soaps the car or not, and then rinses it or not, and does both again for as long as it's told to.
pub fn soap_and_rinse() -> Program {
  var code = Builder.new()
  code.label("soap")
  choose(edit code, "rinse")
  code.drive(:soap, 1)
  code.label("rinse")
  choose(edit code, "repeat")
  code.drive(:water, 1)
  code.label("repeat")
  choose(edit code, "soap")
  code.label("done")
  code.halt()
  code.build()
}

// Jumps go anywhere, so these programs have nested loops, loops with several ways in, loops that
// never end and code that's never reached. Most jumps are short, or little would be reached.
pub fn random_program(edit rng: random.Rng, size: Size) -> Program {
  var code = Builder.new()
  for address in 0..size {
    code.label("at{address}")
    register = Register.all[rng.below(2)]
    near = min(address + 1 + rng.below(4), size - 1)
    target = "at{if rng.below(3) == 0 { rng.below(size) } else { near }}"

    match if address == size - 1 { rng.below(3) } else { rng.below(24) } {
      0 => code.halt()
      1..=2 => code.jump(target)
      3..=12 => code.jump_if(register, Comparison.all[rng.below(6)], rng.below(3), target)
      13..=18 => code.sense(register, :dirt)
      19 => code.add(register, 1)
      20 => code.subtract(register, Register.r0)
      21 => code.wait(register)
      else => code.drive(:soap, address)
    }
  }

  code.build()
}
