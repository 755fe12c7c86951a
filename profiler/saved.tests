import random

import ../bay { Actuator, Sensor }
import ../machine/bytecode { Address, Comparison, Instruction, Operand, Register }
import ../machine/machine { OutOfSteps }
import ../program { Builder, Value }
import ../report/marks { Mark, joined }
import ../report/report { Report }
import ../simulation { SimulatedBay }
import ../testing/helpers {
  ScriptedBay, choose, programs_of_both_kinds, random_bay, readme_counts, readme_program,
  soap_and_rinse, three_choices, wash, wash_with, words,
}
import ./profiler { Profiler, profiler_with }

// A program of one block with this label, after one wash.
fn labeled(name: Str) -> Profiler {
  var code = Builder.new()
  code.label(name)
  code.halt()

  var washes = Profiler.new(code.build()), bay = ScriptedBay {}
  _ = washes.run(edit bay)
  washes
}

test "a path keeps to one line, and only the line breaks in its labels are written differently" {
  (name, written) = each(
    ("", ""),
    ("rinçage\t\\: ", "rinçage\t\\: "),
    ("a\r\npath 0, count 9: b", `a\r\npath 0, count 9: b`),
  )

  text = labeled(name).save_counts()
  expect text.lines() is [_, _, line, _] and line == "path 0, count 1: start > {written} > halt"
}

test "counts can be added under other labels, and no label can pass for the end of a text" {
  whole = labeled("plain").save_counts()
  text = labeled("x > halt\n{whole}").save_counts()
  var washes = labeled("plain")
  for size in 1..text.size { expect washes.add_counts(text[..size]) fails :cut_short }

  washes.add_counts(text)
  expect washes.counts == [2]
}

// Every one of these has the same two paths, with the same descriptions.
fn soap_if_dirty(threshold: Int, level: Int) -> Profiler {
  var code = Builder.new()
  code.sense(:r0, :dirt)
  code.jump_if(:r0, :below, threshold, "done")
  code.drive(:soap, level)
  code.label("done")
  code.halt()
  Profiler.new(code.build())
}

test "another program's counts are refused, even if only a constant differs" {
  var other = each(soap_if_dirty(51, 80), soap_if_dirty(50, 81), Profiler.new(soap_and_rinse()))
  _ = other.simulate(0, each(0, 1), step_limit: 1000) catch _ {}

  var washes = soap_if_dirty(50, 80)
  expect washes.add_counts(other.save_counts()) fails :other_program
  expect washes.counts == [0, 0]
}

// Lets the builder take a value that may be of either kind.
data Given { value: Operand }

Given is Value {
  fn operand(self) -> Operand { @value }
}

// The program that has these instructions, and then a halt.
fn program_of(instructions: [Instruction]) -> Program {
  var code = Builder.new()
  for address, instruction in instructions {
    code.label("at{address}")

    // A new kind of instruction needs a case here, and a place in `every_instruction`.
    match instruction {
      :set(register, value) => code.set(register, Given { value })
      :add(register, value) => code.add(register, Given { value })
      :subtract(register, value) => code.subtract(register, Given { value })
      :multiply(register, value) => code.multiply(register, Given { value })
      :sense(register, sensor) => code.sense(register, sensor)
      :drive(actuator, value) => code.drive(actuator, Given { value })
      :wait(value) => code.wait(Given { value })
      :jump(to) => code.jump("at{to}")
      :jump_if(register, comparison, value, to) => {
        code.jump_if(register, comparison, Given { value }, "at{to}")
      }
      :halt => code.halt()
      :path_add(_, _) | :path_count(_) | :path_restart(_, _, _) => panic("a probe can't be built")
    }
  }

  code.label("at{instructions.size}")
  code.halt()
  code.build()
}

// Each instruction that can be made with these values and targets.
fn every_instruction(values: [Operand], targets: [Address]) -> List<Instruction> {
  var all: List<Instruction> = [:halt]
  for target in targets { all.push(:jump(target)) }
  for register in Register.all {
    for sensor in Sensor.all { all.push(:sense(register, sensor)) }
  }

  for value in values {
    all.push(:wait(value))
    for actuator in Actuator.all { all.push(:drive(actuator, value)) }
    for register in Register.all {
      all.extend([:set(register, value), :add(register, value)])
      all.extend([:subtract(register, value), :multiply(register, value)])
      for comparison in Comparison.all {
        for target in targets { all.push(:jump_if(register, comparison, value, target)) }
      }
    }
  }

  all
}

// The registers, and constants that a lost sign, digit or high bit would mix up with another value.
fn every_kind_of_value() -> List<Operand> {
  constants = Set.of(words + [-2, 10, 11, 12, 1 << 8, 1 << 16, 1 << 32]).keys()
  Register.all.map(register => Operand.register(register))
    + constants.map(constant => Operand.constant(constant))
}

// Comparing their program lines tries every two of them. In a block that's never reached, they all
// leave the paths alike, so the line is all that could refuse a text.
test "no two programs that differ in any part of one instruction share saved counts" {
  set_time_limit(120s)
  before: Instruction = each(:wait(:constant(1)), :halt)
  var saved_from = Map<Text, Instruction>()
  for instruction in every_instruction(every_kind_of_value(), targets: [0, 2]) {
    line = program_line(program_of([before, instruction]))
    expect saved_from.put(line, instruction) == none
  }
}

test "a text is refused once an instruction is changed, added, dropped or moved, wherever it is" (
  seed: u32,
) {
  var rng = random.new(seed)
  values = every_kind_of_value()
  for size in [2, 5, 12, 300] {
    all = every_instruction([values[rng.below(values.size)]], [Address(rng.below(size))])
    (jumps, others) = (all.filter(is_jump), all.filter(instruction => not is_jump(instruction)))

    // It has only a few jumps, to keep its paths within the limit.
    original = List.filled_by(size, _ => {
      if rng.below(size) < 2 {
        jumps[rng.below(jumps.size)]
      } else {
        others[rng.below(others.size)]
      }
    })

    text = Profiler.new(program_of(original)).save_counts()
    for at in [0, rng.below(size), size - 1] {
      var edited = copy original
      match rng.below(5) {
        0 => edited[at] = all[rng.below(all.size)]
        1 => edited.insert(at, all[rng.below(all.size)])
        2 => _ = edited.remove(at)
        3 => edited.swap(at, rng.below(size))
        else => for edit instruction in edited { instruction.retarget(_ => Address(at)) }
      }

      var washes = Profiler.new(program_of(edited))
      if edited == original {
        expect washes.add_counts(text) succeeds
      } else {
        expect washes.add_counts(text) fails :other_program
      }
    }
  }
}

fn is_jump(instruction: Instruction) -> Bool { instruction.target() is not none }

// These counts are for the first of `soap_and_rinse`'s 16 paths.
fn padded(counts: [Int]) -> List<Int> { counts + List.filled(16 - counts.size, 0) }

fn text_of(counts: [Int], stopped: Int = 0) -> Text {
  write(soap_and_rinse(), Results { counts: padded(counts), stopped }, _ => "a path")
}

// Returns the counts and the stopped washes after adding the text to these. A text that's refused
// mustn't change them.
fn sums_after_adding(text: Str, counts: [Int], stopped: Int) -> (List<Int>, Int) {
  var washes = profiler_with(soap_and_rinse(), Results { counts: padded(counts), stopped })
  washes.add_counts(text) catch e {
    if results_of(washes) != (padded(counts), stopped) { panic("a refused text changed something") }
    fail e
  }

  results_of(washes)
}

fn results_of(washes: Profiler) -> (List<Int>, Int) {
  (washes.counts, washes.report(most_gaps: 0).stopped)
}

fn after_adding(text: Str, counts: [Int] = []) -> List<Int> { sums_after_adding(text, counts, 0).0 }

test "a count can reach 10^18 and no further, and a refusal keeps even the counts that fit" {
  limit = 10.pow(18)
  expect after_adding(text_of([1, 1]), [1, limit - 1]) == padded([2, limit])
  expect after_adding(text_of([1, limit])) == padded([1, limit])
  expect after_adding(text_of([1, 2, 2]), [1, limit - 1, limit]) fails :count_too_large(1)
  expect after_adding(text_of([1, limit + 1])) fails :count_too_large(1)
  expect after_adding(text_of([1, Int.max_value()]), [1, limit]) fails :count_too_large(1)

  // Washes took this count past the limit, and the text leaves it alone.
  expect after_adding(text_of([1]), [1, limit + 1]) == padded([2, limit + 1])
}

test "the stopped washes have the same limit, and a refusal for either keeps both" {
  limit = 10.pow(18)
  expect sums_after_adding(text_of([1], stopped: 1), [1], limit - 1) == (padded([2]), limit)
  expect sums_after_adding(text_of([], stopped: limit), [], 0) == (padded([]), limit)
  expect sums_after_adding(text_of([1], stopped: 2), [1], limit - 1) fails :too_many_stopped
  expect sums_after_adding(text_of([1], stopped: limit + 1), [], 0) fails :too_many_stopped
  expect sums_after_adding(text_of([], stopped: Int.max_value()), [], limit) fails :too_many_stopped
  expect sums_after_adding(text_of([1], stopped: 1), [limit], 0) fails :count_too_large(0)

  // Washes took the number past the limit, and the text leaves it alone.
  expect sums_after_adding(text_of([1]), [], limit + 1) == (padded([1]), limit + 1)
}

test "a text that's over both limits is refused for its path" {
  var washes = Profiler.new(readme_program()), bay = ScriptedBay { readings: [10] }
  wash(edit washes, [10])
  expect washes.run(edit bay, step_limit: 1) fails OutOfSteps { step_limit: 1 }
  for _ in 0..59 { washes.add_counts(washes.save_counts()) }

  expect washes.add_counts(washes.save_counts()) fails :count_too_large(2)
  expect washes.counts == [0, 0, 576_460_752_303_423_488]
  expect washes.report().stopped == 576_460_752_303_423_488
}

test "a text of another version isn't taken for saved counts" {
  var washes = Profiler.new(readme_program())
  expect washes.add_counts(readme_counts.replace("version 1", "version 2")) fails :not_saved_counts
  expect washes.counts == [0, 0, 0]
}

test "a text can be printed, or kept on Windows" {
  stopped = each(0, 7)
  text = text_of([3, 0, 5], stopped)
  kept = each("{text}\n", text.replace("\n", "\r\n"), "\u{feff}{text}")
  expect sums_after_adding(kept, [], 0) == (padded([3, 0, 5]), stopped)
}

test "a text is refused if any one character is changed or lost" {
  text = text_of([3, 0, 15], stopped: each(0, 12))
  for at in 0..text.size {
    for other in ["", "0", "7", "x", " ", "\n"] {
      changed = "{text[..at]}{other}{text[at + 1..]}"
      if changed != text { expect after_adding(changed) fails _ }
    }
  }
}

test "a text is refused if a line is lost or repeated, or another text follows it" {
  (stopped, line) = each((0, "path 2, count 15: a path\n"), (12, "stopped washes 12\n"))
  text = text_of([3, 0, 15], stopped)
  changed = each(text.replace(line, ""), text.replace(line, line.repeat(2)), text.repeat(2))
  expect after_adding(changed) fails :damaged
}

// A text with these lines after its heading, and the right checksum for them.
fn forged(lines: [Str]) -> Text {
  all: List<Str> = [heading] + lines
  "{all.join("\n")}\n{end_line(all)}\n"
}

test "a line that no profiler would write is refused, even with the right checksum" {
  (saved_from, first) = (program_line(soap_and_rinse()), "path 1, count 2: a path")
  expect after_adding(forged([saved_from, first])) == padded([0, 2])
  expect after_adding(forged([])) fails :damaged

  line = each(
    "path 1, count 2: twice",
    "path 0, count 2: out of order",
    "path -1, count 2: before the first path",
    "path 16, count 2: after the last path",
    "path 2, count 0: never ran",
    "path 2, count -2: negative",
    "path 2, count 9223372036854775808: not an Int",
    "path 2",
    "stopped washes 3",
    "",
  )

  expect after_adding(forged([saved_from, first, line])) fails :damaged
}

test "so is a line for stopped washes that no profiler would write" {
  (saved_from, line) = (program_line(soap_and_rinse()), "stopped washes 3")
  expect sums_after_adding(forged([saved_from, line]), [], 0) == (padded([]), 3)
  expect after_adding(forged([saved_from, line, line])) fails :damaged

  number = each("0", "-1", "", "many", "9223372036854775808")
  expect after_adding(forged([saved_from, "stopped washes {number}"])) fails :damaged
}

fn two_rigs_added() -> Profiler {
  var first = three_choices(), second = three_choices()
  for _ in 0..2 { wash_with(edit first, []) }
  wash_with(edit first, ["soap"])
  wash_with(edit second, [])
  wash_with(edit second, ["wax"])
  second.add_counts(first.save_counts())
  second
}

test "added counts close gaps, and are no longer unexercised" {
  rig = two_rigs_added()
  expect [3, 5, 7].map(number => (rig.describe(number), rig.counts[number])) == [
    ("start > ask_soap > soap > ask_wax > ask_dry > done > halt", 1),
    ("start > ask_soap > ask_wax > wax > ask_dry > done > halt", 1),
    ("start > ask_soap > ask_wax > ask_dry > done > halt", 3),
  ]

  report = rig.report()
  expect (report.ran, report.waived, report.open) == (3, 0, 5)
  expect report.gaps.map(gap => (joined(gap.marks), gap.path_count))
    == [("dry", 4), ("soap and wax", 1)]
  expect rig.unexercised() == [0, 1, 2, 4, 6]
}

test "added counts can disprove a waiver, and waivers aren't saved" {
  var rig = two_rigs_added()
  rig.waive("the dryer is out of order", [Mark.of(:block("dry"))])
  expect rig.report() is Report { ran: 3, waived: 4, open: 1, .. }

  var dried = three_choices()
  wash_with(edit dried, ["dry"])
  rig.add_counts(dried.save_counts())
  expect rig.report() is Report { ran: 4, waived: 0, open: 4, .. }
  expect rig.report().waivers[0].verdict is :disproved(path)
    and path.description == "start > ask_soap > ask_wax > ask_dry > dry > done > halt"

  var fresh = three_choices()
  fresh.add_counts(rig.save_counts())
  expect fresh.report() is Report { ran: 4, waived: 0, open: 4, waivers: [], .. }
}

test "a campaign that's run in parts, and added up in any order, ends as it does in one go" (
  seed: u32,
) {
  var rng = random.new(seed)
  for program in programs_of_both_kinds(edit rng, [1, 3, 8, 13]) {
    var whole = Profiler.new(program), rigs = List.filled(4, Profiler.new(program))

    // Now and then a rig is tuned, or hands its counts to another and is taken away.
    for _ in 0..12 {
      rng.shuffle(edit rigs)
      if rng.below(4) == 0 { rigs[0].tune() }
      if rng.below(4) == 0 and rigs.size > 1 and rigs.pop() is some(last) {
        rigs[0].add_counts(last.save_counts())
      }

      step_limit = rng.below(100)
      var bay = random_bay(edit rng)
      var same_bay = copy bay
      _ = whole.run(edit bay, step_limit) catch _ {}
      _ = rigs[0].run(edit same_bay, step_limit) catch _ {}
    }

    var total = Profiler.new(program)
    for rig in rigs { total.add_counts(rig.save_counts()) }
    expect total.counts == whole.counts and total.report() == whole.report()
    expect total.save_counts() == whole.save_counts()

    total.tune()
    whole.tune()
    expect total.listing() == whole.listing()
  }
}

// How many stopped washes a person finds in the line after the report's totals.
fn warned_of(rig: Profiler) -> Int {
  text = "{rig.report(most_gaps: 0)}"
  warning = text.lines()[1].strip_prefix("!!! ") else return 0
  warning.cut(' ').0.replace(",", "").to_int() else panic("the warning has no number")
}

// How many of these washes run out of steps without a profiler.
fn stopped_among(program: Program, first_seed: Int, washes: Size, step_limit: Int) -> Int {
  var stopped = 0
  for seed in first_seed..first_seed + washes {
    var bay = SimulatedBay.new(seed)
    _ = program.run(edit bay, step_limit) catch _ { stopped += 1 }
  }

  stopped
}

test "a report warns of each stopped wash once, however it was run or handed on" (seed: u32) {
  var rng = random.new(seed)
  for program in programs_of_both_kinds(edit rng, [1, 3, 8, 13]) {
    var rigs = List.filled(2, Profiler.new(program)), stopped = [0, 0]
    for _ in 0..8 {
      (rig, first_seed, step_limit) = (rng.below(2), rng.below(1000), rng.below(30))
      match rng.below(6) {
        0 => rigs[rig].tune()
        1..=2 => {
          giver = rng.below(2)
          rigs[rig].add_counts(rigs[giver].save_counts())
          stopped[rig] += stopped[giver]
        }
        3 => {
          var bay = SimulatedBay.new(first_seed)
          _ = rigs[rig].run(edit bay, step_limit) catch _ {}
          stopped[rig] += stopped_among(program, first_seed, 1, step_limit)
        }
        else => {
          washes = rng.below(40)
          _ = rigs[rig].simulate(first_seed, washes, step_limit) catch _ {}
          stopped[rig] += stopped_among(program, first_seed, washes, step_limit)
        }
      }

      expect warned_of(rigs[rig]) == stopped[rig]
      expect rigs[rig].report(most_gaps: 0).stopped == stopped[rig]
    }
  }
}
