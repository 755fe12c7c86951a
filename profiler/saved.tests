import random

import ../bay { Actuator, Sensor }
import ../machine/bytecode { Address, Comparison, Instruction, Operand, Register }
import ../machine/machine { OutOfSteps }
import ../program { Builder, Value }
import ../report/marks { Mark }
import ../report/report { Report }
import ../testing/helpers {
  ScriptedBay, counts_with_stopped, readme_counts, readme_example, readme_program, soap_and_rinse,
  stopped_at_the_soap, wash, words,
}
import ./profiler { Profiler, profiler_with }

test "the README's example saves a line for each path that ran, however it's tuned or waived" {
  var washes = readme_example()
  expect washes.save_counts() == readme_counts

  washes.tune()
  washes.waive("dirt never reads above 100", [Mark.of(:block("sensor_fault"))])
  expect washes.save_counts() == readme_counts
}

test "the README's counts can be added to a fresh profiler, and count twice if they're added twice" {
  var washes = Profiler.new(readme_program())
  washes.add_counts(readme_counts)
  expect washes.counts == [0, 505, 495]
  expect washes.report() is Report { ran: 2, waived: 0, open: 1, .. }
  expect washes.save_counts() == readme_counts

  washes.add_counts(readme_counts)
  expect washes.counts == [0, 1010, 990]
}

test "the text of a profiler that has run no wash adds nothing" {
  var washes = readme_example()
  washes.add_counts(Profiler.new(readme_program()).save_counts())
  expect washes.counts == [0, 505, 495]
}

test "stopped washes are saved, and count each time that their text is added" {
  expect stopped_at_the_soap(0, 1000).save_counts() == counts_with_stopped

  var washes = Profiler.new(readme_program())
  washes.add_counts(counts_with_stopped)
  expect washes.report().stopped == 505 and washes.save_counts() == counts_with_stopped

  washes.add_counts(counts_with_stopped)
  expect washes.report().stopped == 1010

  expect washes.add_counts(counts_with_stopped.replace("505", "504")) fails :damaged
  expect washes.report().stopped == 1010 and washes.counts == [0, 0, 990]
}

test "a text from before stopped washes were saved is accepted, and adds none" {
  var washes = Profiler.new(readme_program())
  washes.add_counts("""
    carwash saved counts, version 1
    program 659d845ca2f2404b
    path 2, count 495: start > check > rinse > halt
    end, checksum 45e40d0d8febc5ed

    """)
  expect washes.counts == [0, 0, 495] and washes.report().stopped == 0
}

// A program of one block with this label, after one wash.
fn labeled(name: Str) -> Profiler {
  var code = Builder.new()
  code.label(name)
  code.halt()

  var washes = Profiler.new(code.build()), bay = ScriptedBay {}
  _ = washes.run(edit bay)
  washes
}

test "a path keeps to one line, and only the line breaks in its labels are written differently" {
  (name, written) = each(
    ("", ""),
    ("rinçage\t\\: ", "rinçage\t\\: "),
    ("a\r\npath 0, count 9: b", `a\r\npath 0, count 9: b`),
  )

  text = labeled(name).save_counts()
  expect text.lines() is [_, _, line, _] and line == "path 0, count 1: start > {written} > halt"
}

test "counts can be added under other labels, and no label can pass for the end of a text" {
  whole = labeled("plain").save_counts()
  text = labeled("x > halt\n{whole}").save_counts()
  var washes = labeled("plain")
  for size in 1..text.size { expect washes.add_counts(text[..size]) fails :cut_short }

  washes.add_counts(text)
  expect washes.counts == [2]
}

// Every one of these has the same two paths, with the same descriptions.
fn soap_if_dirty(threshold: Int, level: Int) -> Profiler {
  var code = Builder.new()
  code.sense(:r0, :dirt)
  code.jump_if(:r0, :below, threshold, "done")
  code.drive(:soap, level)
  code.label("done")
  code.halt()
  Profiler.new(code.build())
}

test "another program's counts are refused, even if only a constant differs" {
  var other = each(soap_if_dirty(51, 80), soap_if_dirty(50, 81), Profiler.new(soap_and_rinse()))
  _ = other.simulate(0, each(0, 1), step_limit: 1000) catch _ {}

  var washes = soap_if_dirty(50, 80)
  expect washes.add_counts(other.save_counts()) fails :other_program
  expect washes.counts == [0, 0]
}

test "versions of the README's example accept their own counts, and refuse one another's" {
  versions = match each(0..3) {
    0 => Comparison.all.map(comparison => readme_program(comparison: comparison))
    1 => Sensor.all.map(sensor => readme_program(sensor))
    else => Actuator.all.map(actuator => readme_program(rinse_with: actuator))
  }

  for giver, saved_from in versions {
    var first_day = Profiler.new(saved_from)
    _ = first_day.simulate(first_seed: 0, washes: 10)
    for taker, program in versions {
      var washes = Profiler.new(program)
      if taker == giver {
        washes.add_counts(first_day.save_counts())
        expect washes.counts == first_day.counts
      } else {
        expect washes.add_counts(first_day.save_counts()) fails :other_program
      }
    }
  }
}

// Lets the builder take a value that may be of either kind.
data Given { value: Operand }

Given is Value {
  fn operand(self) -> Operand { @value }
}

// The program that has these instructions, and then a halt.
fn program_of(instructions: [Instruction]) -> Program {
  var code = Builder.new()
  for address, instruction in instructions {
    code.label("at{address}")

    // A new kind of instruction needs a case here, and a place in `every_instruction`.
    match instruction {
      :set(register, value) => code.set(register, Given { value })
      :add(register, value) => code.add(register, Given { value })
      :subtract(register, value) => code.subtract(register, Given { value })
      :multiply(register, value) => code.multiply(register, Given { value })
      :sense(register, sensor) => code.sense(register, sensor)
      :drive(actuator, value) => code.drive(actuator, Given { value })
      :wait(value) => code.wait(Given { value })
      :jump(to) => code.jump("at{to}")
      :jump_if(register, comparison, value, to) => {
        code.jump_if(register, comparison, Given { value }, "at{to}")
      }
      :halt => code.halt()
      :path_add(_, _) | :path_count(_) | :path_restart(_, _, _) => panic("a probe can't be built")
    }
  }

  code.label("at{instructions.size}")
  code.halt()
  code.build()
}

// Each instruction that can be made with these values and targets.
fn every_instruction(values: [Operand], targets: [Address]) -> List<Instruction> {
  var all: List<Instruction> = [:halt]
  for target in targets { all.push(:jump(target)) }
  for register in Register.all {
    for sensor in Sensor.all { all.push(:sense(register, sensor)) }
  }

  for value in values {
    all.push(:wait(value))
    for actuator in Actuator.all { all.push(:drive(actuator, value)) }
    for register in Register.all {
      all.extend([:set(register, value), :add(register, value)])
      all.extend([:subtract(register, value), :multiply(register, value)])
      for comparison in Comparison.all {
        for target in targets { all.push(:jump_if(register, comparison, value, target)) }
      }
    }
  }

  all
}

// The registers, and constants that a lost sign, digit or high bit would mix up with another value.
fn every_kind_of_value() -> List<Operand> {
  constants = Set.of(words + [-2, 10, 11, 12, 1 << 8, 1 << 16, 1 << 32]).keys()
  Register.all.map(register => Operand.register(register))
    + constants.map(constant => Operand.constant(constant))
}

// Comparing their program lines tries every two of them. In a block that's never reached, they all
// leave the paths alike, so the line is all that could refuse a text.
test "no two programs that differ in any part of one instruction share saved counts" {
  set_time_limit(120s)
  before: Instruction = each(:wait(:constant(1)), :halt)
  var saved_from = Map<Text, Instruction>()
  for instruction in every_instruction(every_kind_of_value(), targets: [0, 2]) {
    line = program_line(program_of([before, instruction]))
    expect saved_from.put(line, instruction) == none
  }
}

test "a text is refused once an instruction is changed, added, dropped or moved, wherever it is" (
  seed: u32,
) {
  var rng = random.new(seed)
  values = every_kind_of_value()
  for size in [2, 5, 12, 300] {
    all = every_instruction([values[rng.below(values.size)]], [Address(rng.below(size))])
    (jumps, others) = (all.filter(is_jump), all.filter(instruction => not is_jump(instruction)))

    // It has only a few jumps, to keep its paths within the limit.
    original = List.filled_by(size, _ => {
      if rng.below(size) < 2 {
        jumps[rng.below(jumps.size)]
      } else {
        others[rng.below(others.size)]
      }
    })

    text = Profiler.new(program_of(original)).save_counts()
    for at in [0, rng.below(size), size - 1] {
      var edited = copy original
      match rng.below(5) {
        0 => edited[at] = all[rng.below(all.size)]
        1 => edited.insert(at, all[rng.below(all.size)])
        2 => _ = edited.remove(at)
        3 => edited.swap(at, rng.below(size))
        else => for edit instruction in edited { instruction.retarget(_ => Address(at)) }
      }

      var washes = Profiler.new(program_of(edited))
      if edited == original {
        expect washes.add_counts(text) succeeds
      } else {
        expect washes.add_counts(text) fails :other_program
      }
    }
  }
}

fn is_jump(instruction: Instruction) -> Bool { instruction.target() is not none }

// These counts are for the first of `soap_and_rinse`'s 16 paths.
fn padded(counts: [Int]) -> List<Int> { counts + List.filled(16 - counts.size, 0) }

fn text_of(counts: [Int], stopped: Int = 0) -> Text {
  write(soap_and_rinse(), Results { counts: padded(counts), stopped }, _ => "a path")
}

// Returns the counts and the stopped washes after adding the text to these. A text that's refused
// mustn't change them.
fn sums_after_adding(text: Str, counts: [Int], stopped: Int) -> (List<Int>, Int) {
  var washes = profiler_with(soap_and_rinse(), Results { counts: padded(counts), stopped })
  washes.add_counts(text) catch e {
    if results_of(washes) != (padded(counts), stopped) { panic("a refused text changed something") }
    fail e
  }

  results_of(washes)
}

fn results_of(washes: Profiler) -> (List<Int>, Int) {
  (washes.counts, washes.report(most_gaps: 0).stopped)
}

fn after_adding(text: Str, counts: [Int] = []) -> List<Int> { sums_after_adding(text, counts, 0).0 }

test "a count can reach 10^18 and no further, and a refusal keeps even the counts that fit" {
  limit = 10.pow(18)
  expect after_adding(text_of([1, 1]), [1, limit - 1]) == padded([2, limit])
  expect after_adding(text_of([1, limit])) == padded([1, limit])
  expect after_adding(text_of([1, 2, 2]), [1, limit - 1, limit]) fails :count_too_large(1)
  expect after_adding(text_of([1, limit + 1])) fails :count_too_large(1)
  expect after_adding(text_of([1, Int.max_value()]), [1, limit]) fails :count_too_large(1)

  // Washes took this count past the limit, and the text leaves it alone.
  expect after_adding(text_of([1]), [1, limit + 1]) == padded([2, limit + 1])
}

test "the stopped washes have the same limit, and a refusal for either keeps both" {
  limit = 10.pow(18)
  expect sums_after_adding(text_of([1], stopped: 1), [1], limit - 1) == (padded([2]), limit)
  expect sums_after_adding(text_of([], stopped: limit), [], 0) == (padded([]), limit)
  expect sums_after_adding(text_of([1], stopped: 2), [1], limit - 1) fails :too_many_stopped
  expect sums_after_adding(text_of([1], stopped: limit + 1), [], 0) fails :too_many_stopped
  expect sums_after_adding(text_of([], stopped: Int.max_value()), [], limit) fails :too_many_stopped
  expect sums_after_adding(text_of([1], stopped: 1), [limit], 0) fails :count_too_large(0)

  // Washes took the number past the limit, and the text leaves it alone.
  expect sums_after_adding(text_of([1]), [], limit + 1) == (padded([1]), limit + 1)
}

test "a count can be doubled 59 times, and the 60th would take it above 10^18" {
  var washes = Profiler.new(readme_program()), bay = ScriptedBay { readings: [10] }
  _ = washes.run(edit bay)
  for _ in 0..59 { washes.add_counts(washes.save_counts()) }
  expect washes.counts == [0, 0, 576_460_752_303_423_488]

  expect washes.add_counts(washes.save_counts()) fails :count_too_large(2)
  expect washes.counts == [0, 0, 576_460_752_303_423_488]
}

test "a stopped wash can be doubled 59 times too" {
  var washes = Profiler.new(readme_program()), bay = ScriptedBay {}
  expect washes.run(edit bay, step_limit: 1) fails OutOfSteps { step_limit: 1 }
  expect washes.counts == [0, 0, 0] and washes.report().stopped == 1

  for _ in 0..59 { washes.add_counts(washes.save_counts()) }
  expect washes.report().stopped == 576_460_752_303_423_488

  expect washes.add_counts(washes.save_counts()) fails :too_many_stopped
  expect washes.report().stopped == 576_460_752_303_423_488
}

test "a text that's over both limits is refused for its path" {
  var washes = Profiler.new(readme_program()), bay = ScriptedBay { readings: [10] }
  wash(edit washes, [10])
  expect washes.run(edit bay, step_limit: 1) fails OutOfSteps { step_limit: 1 }
  for _ in 0..59 { washes.add_counts(washes.save_counts()) }

  expect washes.add_counts(washes.save_counts()) fails :count_too_large(2)
  expect washes.counts == [0, 0, 576_460_752_303_423_488]
  expect washes.report().stopped == 576_460_752_303_423_488
}

test "a text that isn't saved counts, or is cut short anywhere, is refused and changes nothing" {
  var washes = readme_example()
  for text in ["", "\n", "hello", "hello\n{readme_counts}", "{washes.report()}"] {
    expect washes.add_counts(text) fails :not_saved_counts
  }

  for size in 1..readme_counts.size {
    expect washes.add_counts(readme_counts[..size]) fails :cut_short
  }

  expect washes.counts == [0, 505, 495]
}

test "a text of another version isn't taken for saved counts" {
  var washes = Profiler.new(readme_program())
  expect washes.add_counts(readme_counts.replace("version 1", "version 2")) fails :not_saved_counts
  expect washes.counts == [0, 0, 0]
}

test "a text can be printed, or kept on Windows" {
  stopped = each(0, 7)
  text = text_of([3, 0, 5], stopped)
  kept = each("{text}\n", text.replace("\n", "\r\n"), "\u{feff}{text}")
  expect sums_after_adding(kept, [], 0) == (padded([3, 0, 5]), stopped)
}

test "a text is refused if any one character is changed or lost" {
  text = text_of([3, 0, 15], stopped: each(0, 12))
  for at in 0..text.size {
    for other in ["", "0", "7", "x", " ", "\n"] {
      changed = "{text[..at]}{other}{text[at + 1..]}"
      if changed != text { expect after_adding(changed) fails _ }
    }
  }
}

test "a text is refused if a line is lost or repeated, or another text follows it" {
  (stopped, line) = each((0, "path 2, count 15: a path\n"), (12, "stopped washes 12\n"))
  text = text_of([3, 0, 15], stopped)
  changed = each(text.replace(line, ""), text.replace(line, line.repeat(2)), text.repeat(2))
  expect after_adding(changed) fails :damaged
}

// A text with these lines after its heading, and the right checksum for them.
fn forged(lines: [Str]) -> Text {
  all: List<Str> = [heading] + lines
  "{all.join("\n")}\n{end_line(all)}\n"
}

test "a line that no profiler would write is refused, even with the right checksum" {
  (saved_from, first) = (program_line(soap_and_rinse()), "path 1, count 2: a path")
  expect after_adding(forged([saved_from, first])) == padded([0, 2])
  expect after_adding(forged([])) fails :damaged

  line = each(
    "path 1, count 2: twice",
    "path 0, count 2: out of order",
    "path -1, count 2: before the first path",
    "path 16, count 2: after the last path",
    "path 2, count 0: never ran",
    "path 2, count -2: negative",
    "path 2, count 9223372036854775808: not an Int",
    "path 2",
    "stopped washes 3",
    "",
  )

  expect after_adding(forged([saved_from, first, line])) fails :damaged
}

test "a repeated line of stopped washes, or a bad number in one, is refused whatever the checksum" {
  (saved_from, line) = (program_line(soap_and_rinse()), "stopped washes 3")
  expect sums_after_adding(forged([saved_from, line]), [], 0) == (padded([]), 3)
  expect after_adding(forged([saved_from, line, line])) fails :damaged

  number = each("0", "-1", "", "many", "9223372036854775808")
  expect after_adding(forged([saved_from, "stopped washes {number}"])) fails :damaged
}

test "a refused text's message says why" {
  expect "{SavedCountsError.not_saved_counts}" == "the text isn't saved counts"
  expect "{SavedCountsError.cut_short}"
    == "the saved counts don't finish with their last line and its line break"
  expect "{SavedCountsError.damaged}" == "the saved counts have been changed since they were saved"
  expect "{SavedCountsError.other_program}"
    == "the counts were saved from a program with different instructions"
  expect "{SavedCountsError.count_too_large(2)}"
    == "the text would take the count of path 2 above 10^18"
  expect "{SavedCountsError.too_many_stopped}"
    == "the text would take the number of stopped washes above 10^18"
}
