// What the tests share.

import random

import ../bay { Actuator, Bay, Sensor }
import ../machine/bytecode { Comparison, Instruction, Register }
import ../machine/machine { OutOfSteps }
import ../profiler/paths { Paths }
import ../profiler/placement
import ../profiler/profiler { Profiler }
import ../profiler/rewrite
import ../program { Builder, Program }
import ./random_programs { random_program, varied_program }

pub type Event = sensed(Sensor, Int) | drove(Actuator, Int) | waited(Int)

// Answers with its readings in turn, whichever sensor is asked, and then with zeros. It records
// every call.
pub data ScriptedBay { readings: List<Int> = [], used: Size = 0, events: List<Event> = [] }

pub ScriptedBay is Bay {
  fn sense(edit self, sensor: Sensor) -> Int {
    reading = @readings.get(@used) else 0
    @used += 1
    @events.push(:sensed(sensor, reading))
    reading
  }

  fn drive(edit self, actuator: Actuator, level: Int) { @events.push(:drove(actuator, level)) }
  fn wait(edit self, seconds: Int) { @events.push(:waited(seconds)) }
}

// Runs one wash whose sensors give these readings.
pub fn wash(edit profiler: Profiler, readings: List<Int>) {
  var bay = ScriptedBay { readings }
  _ = profiler.run(edit bay)
}

const least = Int.min_value()
const most = Int.max_value()

// Small words, and those at which a wider or a narrower type would give another answer.
pub const words: List<Int> = [
  least,
  least + 1,
  -1,
  0,
  0,
  1,
  1,
  2,
  40_000,
  1 << 31,
  1 << 40,
  most - 1,
  most,
]

// Readings that send a random program's comparisons both ways. A few are far from 0.
pub fn random_bay(edit rng: random.Rng) -> ScriptedBay {
  readings = List.filled_by(100, _ => {
    if rng.below(8) == 0 { words[rng.below(words.size)] } else { rng.below(4) - 1 }
  })

  ScriptedBay { readings }
}

// Adds a sensor's reading and a jump that's taken if it isn't 0, so a ScriptedBay can steer it.
pub fn choose(edit code: Builder, label: Str) {
  code.sense(:r0, :dirt)
  code.jump_if(:r0, :differs_from, 0, label)
}

// Soaps the car or not, and then rinses it or not, and does both again for as long as it's told to.
pub fn soap_and_rinse() -> Program {
  var code = Builder.new()
  code.label("soap")
  choose(edit code, "rinse")
  code.drive(:soap, 1)
  code.label("rinse")
  choose(edit code, "repeat")
  code.drive(:water, 1)
  code.label("repeat")
  choose(edit code, "soap")
  code.label("done")
  code.halt()
  code.build()
}

// Each `ask_` block may skip the block after it.
pub fn three_choices() -> Profiler {
  var code = Builder.new()
  for (extra, next) in [("soap", "ask_wax"), ("wax", "ask_dry"), ("dry", "done")] {
    code.label("ask_{extra}")
    choose(edit code, next)
    code.label(extra)
    code.wait(1)
  }

  code.label("done")
  code.halt()
  Profiler.new(code.build())
}

// Runs a wash of `three_choices` that skips all but these.
pub fn wash_with(edit profiler: Profiler, extras: [Str]) {
  wash(edit profiler, ["soap", "wax", "dry"].map(extra => Int(not extras.has(extra))))
}

// For each size, a program that's mostly jumps, and one with every kind of instruction.
pub fn programs_of_both_kinds(edit rng: random.Rng, sizes: [Size]) -> List<Program> {
  var programs = List<Program>()
  for size in sizes {
    programs.push(random_program(edit rng, size))
    programs.push(varied_program(edit rng, size, words))
  }

  programs
}

// Gives each register a value of its own, and keeps them all while it goes around a loop as many
// times as the vehicle's dirt says. Then it shows each to the bay, and takes another path if one
// was wrong. The last register counts the passes, and no register may start above 0.
pub fn uses_every_register() -> Program {
  var code = Builder.new()
  for register in Register.all { code.jump_if(register, :differs_from, 0, "wrong") }
  for register in Register.all {
    code.sense(register, :dirt)
    code.add(register, 15 - Int(register))
  }

  code.label("again")
  code.wait(1)
  code.subtract(:r15, 10)
  code.jump_if(:r15, :above, 0, "again")

  code.sense(:r15, :dirt)
  for _, register in reverse Register.all[..15] {
    code.drive(:soap, register)
    code.add(:r15, 1)
    code.jump_if(register, :differs_from, Register.r15, "wrong")
  }

  code.halt()
  code.label("wrong")
  code.drive(:alarm, 100)
  code.halt()
  code.build()
}

// Numbers a program's paths, under the highest limit.
pub fn paths_of(program: Program) -> Paths {
  Paths.of(program.code, 1 << 30) catch _ { panic("the program is too large") }
}

// Rewrites the program around the spanning tree that prefers the earliest of these edges.
pub fn with_tree(program: Program, paths: Paths, edges: [placement.Edge]) -> List<Instruction> {
  probes = placement.place_probes(paths, placement.spanning_tree(edges)).probes
  rewrite.rewrite(program.code, paths.blocks, probes).code
}

// Rewrites the program around a spanning tree that's chosen at random.
pub fn with_any_tree(edit rng: random.Rng, program: Program, paths: Paths) -> List<Instruction> {
  var edges = placement.forward_edges(paths)
  rng.shuffle(edit edges)
  with_tree(program, paths, edges)
}

// The first seed whose dirt a lane gets wrong, and what it should be.
pub const doubtful_seed = 158_049_669
pub const doubtful_dirt = 4

// This seed's dirt and soap_left are both 0, and no other's are within 4,096 of it.
pub const rare_seed = 21_943

// Two choices in a row. The blocks that they may skip, at 2 and 5, are both named "2".
pub fn namesakes() -> Program {
  var code = Builder.new()
  choose(edit code, "ask")
  code.wait(1)
  code.label("ask")
  choose(edit code, "done")
  code.label("2")
  code.wait(1)
  code.label("done")
  code.halt()
  code.build()
}

// The controller in README.md, unless the caller changes it.
pub fn readme_program(
  sensor: Sensor = :dirt,
  comparison: Comparison = :below,
  rinse_with: Actuator = :water,
) -> Program {
  var code = Builder.new()
  code.label("check")
  code.sense(:r0, sensor)
  code.jump_if(:r0, comparison, 50, "rinse")
  code.label("soap")
  code.drive(:soap, 80)
  code.jump_if(:r0, :at_most, 100, "rinse")
  code.label("sensor_fault")
  code.drive(:alarm, 100)
  code.label("rinse")
  code.drive(rinse_with, 70)
  code.halt()
  code.build()
}

// That controller after the README's 1,000 washes.
pub fn readme_example() -> Profiler {
  var washes = Profiler.new(readme_program())
  _ = washes.simulate(first_seed: 0, washes: 1000, step_limit: 10_000)
  washes
}

// What those washes save. Testers keep texts like this one, so it has to stay readable.
pub const readme_counts = """
  carwash saved counts, version 1
  program 659d845ca2f2404b
  path 1, count 505: start > check > soap > rinse > halt
  path 2, count 495: start > check > rinse > halt
  end, checksum 3445b24bba26820f

  """

// The README's controller after washes with a limit of 3 steps, which stops each that soaps.
pub fn stopped_at_the_soap(first_seed: Int, count: Size) -> Profiler {
  var washes = Profiler.new(readme_program())
  expect washes.simulate(first_seed, count, step_limit: 3) fails OutOfSteps { step_limit: 3 }
  washes
}

// What the first 1,000 of those save. Testers keep texts like this one too.
pub const counts_with_stopped = """
  carwash saved counts, version 1
  program 659d845ca2f2404b
  stopped washes 505
  path 2, count 495: start > check > rinse > halt
  end, checksum b787597f78c90b4d

  """
