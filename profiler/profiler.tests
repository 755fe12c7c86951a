import random

import ../machine/bytecode { Register }
import ../program { Builder }
import ../simulation { SimulatedBay }
import ../testing/helpers {
  ScriptedBay, choose, programs_of_both_kinds, random_bay, rare_seed, readme_program,
  soap_and_rinse, stopped_at_the_soap,
}
import ../testing/random_programs { varied_program }
import ../testing/reference { Reference }
import ../testing/sample_programs { choices_in_a_row }

test "a wash counts a path for each time around its loop, and counts add up over washes" {
  var profiler = Profiler.new(soap_and_rinse())
  for _ in 0..3 {
    // Soap only, then twice rinse only, and then both.
    var bay = ScriptedBay { readings: [0, 1, 1, 1, 0, 1, 1, 0, 1, 0, 0, 0] }
    _ = profiler.run(edit bay)
  }

  expect profiler.exercised() == Map.of_pairs([
    (Path { beginning: :start, blocks: [0, 2, 3, 6], ending: :back_edge(0) }, 3),
    (Path { beginning: :after_back_edge, blocks: [0, 3, 5, 6], ending: :back_edge(0) }, 6),
    (Path { beginning: :after_back_edge, blocks: [0, 2, 3, 5, 6, 8], ending: :halt }, 3),
  ])

  expect profiler.unexercised() == [0, 1, 2, 4, 5, 6, 7, 9, 10, 11, 12, 14, 15]
}

test "a path is described by its labels" {
  profiler = Profiler.new(soap_and_rinse())
  expect profiler.describe(0) == "start > soap > soap+2 > rinse > rinse+2 > repeat > done > halt"
  expect profiler.describe(15) == "again > soap > rinse > repeat > back to soap"
}

test "a run that's stopped counts only the paths that it finished" {
  var code = Builder.new()
  code.label("spin")
  code.wait(1)
  code.jump("spin")

  var profiler = Profiler.new(code.build()), bay = ScriptedBay {}
  expect profiler.run(edit bay, step_limit: 7) fails OutOfSteps { step_limit: 7 }
  expect profiler.counts == [1, 2]
}

test "the listing shows the rewritten program" {
  var code = Builder.new()
  code.halt()
  expect Profiler.new(code.build()).listing() == "0: path_count 0\n1: halt\n"
}

test "code that's never reached is on no path, but stays in the listing" {
  var code = Builder.new()
  code.halt()
  code.label("unused")
  code.drive(:alarm, 100)
  code.halt()

  var profiler = Profiler.new(code.build()), bay = ScriptedBay {}
  expect profiler.path_count() == 1 and profiler.describe(0) == "start > 0 > halt"
  expect profiler.listing() == "0: path_count 0\n1: halt\n2: drive alarm, 100\n3: halt\n"

  // The limit is only tested at jumps.
  expect profiler.run(edit bay, step_limit: 0) succeeds
  expect profiler.counts == [1] and profiler.report().stopped == 0
}

test "the default limit allows 2^20 paths, and a caller can change it" {
  expect Profiler.new(choices_in_a_row(20)).path_count() == 1_048_576
  expect Profiler.new(choices_in_a_row(each(21, 100))) fails TooManyPaths { path_limit: 1_048_576 }
  expect Profiler.new(choices_in_a_row(21), path_limit: 1 << 21) succeeds
}

fn Profiler.exercised(self) -> Map<Path, Int> {
  var counts = Map<Path, Int>()
  for number, count in @counts {
    if count > 0 { counts[@path(number)] = count }
  }

  counts
}

test "the counts match a block-by-block trace, even if runs are stopped or probes are moved" (
  seed: u32,
) {
  var rng = random.new(seed)
  for program in programs_of_both_kinds(edit rng, [1, 2, 3, 5, 8, 13, 21, 34]) {
    reference = Reference.of(program)
    var profiler = Profiler.new(program), traced = Map<Path, Int>()

    for _ in 0..8 {
      if rng.below(4) == 0 { profiler.tune() }
      step_limit = rng.below(200)
      var bay = random_bay(edit rng)
      var traced_bay = copy bay
      steps = some(profiler.run(edit bay, step_limit).steps) catch _ { none }
      expect steps == reference.trace(edit traced_bay, edit traced, step_limit)
      expect bay.events == traced_bay.events
    }

    never_traced = reference.all_paths().filter(path => not traced.has(path))
    expect profiler.exercised() == traced
    expect profiler.unexercised()
      == never_traced.filter_map(path => profiler.number_of(path)).sorted()
    expect profiler.unexercised().size == never_traced.size
  }
}

fn Profiler.plain_description(self, number: Int) -> Text {
  path = @path(number)
  beginning = match path.beginning {
    :start => "start"
    :after_back_edge => "again"
  }

  ending: Text = match path.ending {
    :halt => "halt"
    :back_edge(header) => "back to {@program.name_of(header)}"
  }

  "{beginning} > {path.blocks.map(block => @program.name_of(block)).join(" > ")} > {ending}"
}

test "a description names the blocks that its number decodes to" (seed: u32) {
  var rng = random.new(seed)
  for size in [1, 2, 3, 5, 8, 13, 21] {
    profiler = Profiler.new(varied_program(edit rng, size, [0]))
    for number in 0..min(profiler.path_count(), 200) {
      expect profiler.describe(number) == profiler.plain_description(number)
    }
  }
}

test "a label can be empty, long or in any script, and a block can have none" {
  name = each("", "rinçage", "x".repeat(300), "x".repeat(5000))
  var code = Builder.new()
  choose(edit code, "middle")
  code.wait(1)
  code.label(name)
  choose(edit code, "done")
  choose(edit code, name)
  code.label("middle")
  choose(edit code, name)
  code.label("done")
  code.halt()

  profiler = Profiler.new(code.build())
  for number in 0..profiler.path_count() {
    expect profiler.describe(number) == profiler.plain_description(number)
  }
}

// Returns whether `simulate` gives the cost, the failure, the counts and the stopped washes that a
// loop of `run` does. Each number starts above 0, so one that's lost or replaced will show.
fn simulates_alike(program: Program, first_seed: Int, washes: Size, step_limit: Int) -> Bool {
  var together = Profiler.new(program) catch _ { panic("the program is too large") }
  for number, edit count in together.counts { count = number + 1 }
  together.stopped = 1

  var apart = copy together, total: Cost? = Cost { steps: 0, probes: 0 }
  for wash in 0..washes {
    var bay = SimulatedBay.new(first_seed + wash)
    cost = some(apart.run(edit bay, step_limit)) catch _ { none }
    total = if total is some(a) and cost is some(b) { a.plus(b) } else { none }
  }

  cost = some(together.simulate(first_seed, washes, step_limit)) catch _ { none }
  cost == total and together.counts == apart.counts and together.stopped == apart.stopped
}

test "simulating many washes is the same as running each" (seed: i32) {
  var rng = random.new(seed)
  constants: List<Int> = [-1, 0, 1, 2, 17, 50, 90, if rng.below(4) == 0 { 1 << 40 } else { 30_000 }]
  for size in [2, 8, 21] {
    program = varied_program(edit rng, size, constants)
    expect simulates_alike(program, seed, rng.below(70), rng.below(150))
  }
}

test "a constant at either side of a lane's limits is simulated exactly, in any instruction" {
  constant = each(-32_769, -32_768, 32_767, 32_768)
  var code = Builder.new()
  code.sense(:r0, :package)
  match each(0..7) {
    0 => code.set(:r0, constant)
    1 => code.add(:r0, constant)
    2 => code.subtract(:r0, constant)
    3 => code.multiply(:r0, constant)
    4 => code.drive(:conveyor, constant)
    5 => code.wait(constant)
    else => code.jump_if(:r0, :below, constant, "done")
  }

  code.jump_if(:r0, :below, 0, "done")
  code.wait(1)
  code.label("done")
  code.halt()
  expect simulates_alike(code.build(), 0, 64, 100)
}

test "if some simulated washes are stopped, the others still count" {
  var code = Builder.new()
  code.sense(:r0, :dirt)
  code.label("spin")
  code.jump_if(:r0, :equals, 0, "spin")
  code.halt()

  var profiler = Profiler.new(code.build())
  expect profiler.simulate(0, 2500, 50) fails OutOfSteps { step_limit: 50 }
  expect simulates_alike(code.build(), 0, 2500, 50)
}

test "stopped washes are counted alike singly and together, tuned or not, and close no gap" {
  (count, rinsed, stopped) = each((1000, 495, 505), (100_000, 49_662, 50_338))
  var together = stopped_at_the_soap(0, count), singly = Profiler.new(readme_program())
  report = together.report()
  expect together.counts == [0, 0, rinsed] and report.stopped == stopped
  expect report.gaps.map(gap => (gap.marks, gap.path_count)) == [([Mark.of(:block("soap"))], 2)]
  expect "{report}".lines()[1]
    == "!!! {stopped.with_commas()} WASHES STOPPED !!! They ran out of steps, and their last paths "
      + "aren't counted, so they may have gone through a waiver or a gap."

  for seed in 0..count {
    if seed == count / 2 { singly.tune() }
    var bay = SimulatedBay.new(seed)
    _ = singly.run(edit bay, step_limit: 3) catch _ {}
  }

  together.tune()
  expect singly.report() == report and together.report() == report
  expect singly.save_counts() == together.save_counts()
}

// Only a clean vehicle that finds the soap tank empty keeps this going.
fn rarely_endless() -> Program {
  var code = Builder.new()
  code.sense(:r0, :dirt)
  code.sense(:r1, :soap_left)
  code.add(:r0, Register.r1)
  code.label("spin")
  code.jump_if(:r0, :equals, 0, "spin")
  code.halt()
  code.build()
}

test "one wash that's stopped fails the call, in whichever batch and on whichever core it runs" {
  washes = each(1536, 4096)
  place = each(0, 1, 2, 3, 4, 5, 6, 7) * (washes - 1) / 7
  var profiler = Profiler.new(rarely_endless())
  expect profiler.simulate(rare_seed - washes, washes, 50) succeeds
  expect profiler.simulate(rare_seed + 1, washes, 50) succeeds

  expect profiler.simulate(rare_seed - place, washes, 50) fails OutOfSteps { step_limit: 50 }
  expect simulates_alike(rarely_endless(), rare_seed - place, washes, 50)
}

test "any run of seeds can be simulated" {
  washes = each(0, 1, 16, 24, 513, 1100, 2048, 3500, 17_500)
  first_seed = each(Int.min_value(), -20, Int.max_value() - max(washes - 1, 0))
  expect simulates_alike(choices_in_a_row(3), first_seed, washes, 100)
}

test "tuning finds the busy edges even where their counts add up to more than an Int holds" {
  var profiler = Profiler.new(choices_in_a_row(6))

  // The first 32 paths don't skip the first wait, which is against the guess that `new` makes.
  for edit count in profiler.counts[..32] { count = 1_000_000_000_000_000_000 }
  var small = copy profiler
  for edit count in small.counts[..32] { count = 1 }

  guessed = profiler.listing()
  profiler.tune()
  small.tune()
  expect profiler.listing() == small.listing() and profiler.listing() != guessed
}
