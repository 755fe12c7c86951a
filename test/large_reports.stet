// Checks the gaps of large controllers, and that their reports stay fast.

import random

import carwash { Builder, Comparison, Gap, Profiler, Program, Report }

import ../testing/sample_programs { add_choices, choices_in_a_row, long_chain, nested_loops }

// Every choice is by the same reading, so only one more path than there are choices can run.
fn choices_by_dirt(count: Size) -> Program {
  var code = Builder.new()
  code.sense(:r0, :dirt)
  for choice in 0..count {
    code.jump_if(:r0, :below, 3 + 4 * choice, "after{choice}")
    code.wait(1)
    code.label("after{choice}")
  }

  code.halt()
  code.build()
}

fn add_polling_loop(edit code: Builder, label: Str) {
  code.label(label)
  code.wait(1)
  code.sense(:r1, :water_pressure)
  code.jump_if(:r1, :below, 90, label)
}

// Runs only while r0 has its number, and then goes back to an earlier label for the next state.
fn add_state(edit code: Builder, label: Str, number: Int, choices: Size, back_to: Str) {
  code.label(label)
  code.jump_if(:r0, :differs_from, number, "past_{label}")
  add_choices(edit code, "{label}_", choices)
  code.add(:r0, 1)
  code.jump(back_to)
  code.label("past_{label}")
}

fn polling_loops(count: Size) -> Program {
  var code = Builder.new()
  for at in 0..count { add_polling_loop(edit code, "poll{at}") }
  code.label("done")
  code.halt()
  code.build()
}

fn state_machine(states: Size) -> Program {
  var code = Builder.new()
  for state in 0..states {
    add_state(edit code, "state{state}", state, 2, back_to: "state0")
  }

  code.halt()
  code.build()
}

// Some choices, and then a chain of blocks with each list's labels. A wash takes just one chain.
fn soap_or_wax(choices: Size, soap: [Text], wax: [Text]) -> Program {
  var code = Builder.new()
  add_choices(edit code, "after", choices)
  code.sense(:r0, :dirt)
  add_chain(edit code, soap, :below, "past_soap")
  add_chain(edit code, wax, :at_least, "past_wax")
  code.halt()
  code.build()
}

fn add_chain(edit code: Builder, labels: [Text], skip_if: Comparison, end: Str) {
  code.jump_if(:r0, skip_if, 50, end)
  code.label(labels[0])
  for label in labels[1..] {
    code.jump(label)
    code.label(label)
    code.wait(1)
  }

  code.label(end)
}

// The name, and then the name with each step's number.
fn numbered(name: Str, joint: Str, steps: Size) -> List<Text> {
  List.filled_by(steps + 1, step => if step == 0 { "{name}" } else { "{name}{joint}{step}" })
}

// Its totals have to add up, and its last gap has to be accepted as a waiver, and hold.
fn timed_report(name: Str, program: Program, washes: Size, time_limit: Duration) -> Report {
  var profiler = Profiler.new(program)
  _ = profiler.simulate(0, washes)
  start = Clock.monotonic()
  report = profiler.report()
  time = Clock.monotonic() - start
  if time > time_limit { panic("{name}: the report took {time}") }

  accounted = report.gaps.sum(gap => gap.path_count) + report.remaining.size
  if report.open != profiler.unexercised().size or accounted != report.open {
    panic("{name}: the report's totals are wrong")
  }

  if report.gaps.last() is some(gap) {
    profiler.waive("a gap", gap.marks)
    if profiler.report(0).waived < gap.path_count { panic("{name}: a gap's waiver doesn't hold") }
  }

  Console.print("{name}: a report in {time}")
  report
}

fn marks_of(gap: Gap) -> Text { gap.marks.map(mark => "{mark}").join(" and ") }

fn check_gap(gap: Gap, marks: Str, path_count: Int, example: Int) {
  if marks_of(gap) != marks or gap.path_count != path_count or gap.example.number != example {
    panic("{marks} is wrong: {marks_of(gap)}, {gap.path_count}, path {gap.example.number}")
  }
}

fn check_totals(report: Report, ran: Int, open: Int, gaps: Size, remaining: Size) {
  found = (report.ran, report.waived, report.open, report.gaps.size, report.remaining.size)
  if found != (ran, 0, open, gaps, remaining) { panic("the totals are wrong: {found}") }
}

fn check_simple_shapes() {
  two_chains = soap_or_wax(0, numbered("soap", "", 3000), numbered("wax", "", 3000))
  gap_counts = [
    timed_report("20 choices", choices_in_a_row(20), 100_000, 5s).gaps.size,
    timed_report("20 choices by dirt", choices_by_dirt(20), 100_000, 5s).gaps.size,
    timed_report("two chains", two_chains, 100, 5s).gaps.size,
    timed_report("1,023 nested loops", nested_loops(1023), 1, 30s).gaps.size,
    timed_report("a million blocks", long_chain(1_000_000), 0, 60s).gaps.size,
  ]

  if gap_counts != [0, 20, 2, 20, 1] { panic("the reports have {gap_counts} gaps") }
}

fn check_state_machine() {
  report = timed_report("1,000 states", state_machine(1000), 100, 3s)
  check_totals(report, ran: 4001, open: 4001, gaps: 2, remaining: 0)
  check_gap(report.gaps[0], "start and state1", 3997, example: 4)
  check_gap(report.gaps[1], "again and state0+1", 4, example: 4001)
}

fn check_polling_loops() {
  small = timed_report("400 polling loops", polling_loops(400), 10_000, 5s)
  check_totals(small, ran: 6015, open: 74_986, gaps: 20, remaining: 3714)
  check_gap(small.gaps[0], "poll191 and poll207", 37_442, example: 0)
  check_gap(small.gaps[19], "poll180 and poll197", 170, example: 52_993)

  large = timed_report("1,400 polling loops", polling_loops(1400), 10_000, 60s)
  check_totals(large, ran: 21_253, open: 962_248, gaps: 20, remaining: 48_081)
  check_gap(large.gaps[0], "poll711 and poll725", 481_988, example: 0)
  check_gap(large.gaps[1], "poll353 and poll367", 127_090, example: 676)
  check_gap(large.gaps[19], "poll1161 and poll1178", 2115, example: 943_208)
}

// Polling loops and states in any mix. A state goes back to the one before it, or far back, so the
// loops follow, nest in and cross one another. Washes take each branch both ways.
fn drawn_controller(edit rng: random.Rng, size: Size) -> Program {
  (polls_in_four, reach) = (rng.below(4), 1 + rng.below(10).pow(3))
  var code = Builder.new(), states = 0
  for at in 0..size {
    if rng.below(4) < polls_in_four {
      add_polling_loop(edit code, "at{at}")
    } else {
      back_to = "at{max(at - rng.below(reach), 0)}"
      add_state(edit code, "at{at}", states, choices: rng.below(2), back_to)
      states += 1
    }
  }

  code.halt()
  code.build()
}

// No shape of controller makes a report slow, though it has to search all the pairs of its marks.
fn check_drawn_controller(seed: Int) {
  var rng = random.new(seed)
  report = timed_report("controller {seed}", drawn_controller(edit rng, 1000), 100, 10s)
  if not report.gaps.any(gap => gap.marks.size == 2) { panic("controller {seed} has no pairs") }
}

fn check_numbered_chains(joint: Str, first_gap: Str) {
  alone = soap_or_wax(0, numbered("soap", joint, 3000), numbered("wax", joint, 3000))
  small = timed_report("two chains, as in soap{joint}1", alone, 100_000, 1s)
  check_totals(small, ran: 2, open: 2, gaps: 2, remaining: 0)
  check_gap(small.gaps[0], first_gap, 1, example: 0)
  check_gap(small.gaps[1], "0 > past_soap and past_soap > past_wax", 1, example: 3)

  after_choices = soap_or_wax(18, numbered("soap", joint, 1500), numbered("wax", joint, 1500))
  large = timed_report("18 choices before them", after_choices, 100_000, 2s)
  check_totals(large, ran: 91_067, open: 957_509, gaps: 2, remaining: 433_221)
  check_gap(large.gaps[0], first_gap, 262_144, example: 0)
  check_gap(large.gaps[1], "after17 > past_soap and past_soap > past_wax", 262_144, example: 3)
}

// What can follow a name in a report's text, and the bytes that sort on either side of those.
const joints: List<Text> = [" ", " and ", " > ", "\t", "\n", "!", "+", "_", "a", "1a", "é"]

// Each label goes on from an earlier one, usually with this joint, so that many begin alike.
fn drawn_labels(edit rng: random.Rng, name: Str, joint: Str) -> List<Text> {
  stems = 1 + rng.below(4).pow(5)
  var labels: List<Text> = [name]
  for step in 1..3000 {
    stem = labels[rng.below(min(step, stems))]
    other = joints[rng.below(joints.size)]
    labels.push(if rng.below(4) == 0 { "{stem}{other}{step}" } else { "{stem}{joint}{step}" })
  }

  rng.shuffle(edit labels)
  labels
}

// A chain counts as one block whatever its labels are, and the tie goes to the first text.
fn check_drawn_labels(seed: Int) {
  var rng = random.new(seed)
  joint = joints[seed % joints.size]
  (soap, wax) = (drawn_labels(edit rng, "soap", joint), drawn_labels(edit rng, "wax", joint))
  report = timed_report("labels {seed}", soap_or_wax(10, soap, wax), 10_000, 1s)

  first_wax = wax.min() else panic("a chain has blocks")
  first_text = soap.map(label => "{label} and {first_wax}").min() else panic("a chain has blocks")
  check_gap(report.gaps[0], first_text, 1024, example: 0)
}

fn main() {
  check_simple_shapes()
  check_state_machine()
  check_polling_loops()
  for seed in 0..8 { check_drawn_controller(seed) }

  check_numbered_chains("_", "soap and wax")
  check_numbered_chains(" ", "soap 1 and wax")
  for seed in 0..4 * joints.size { check_drawn_labels(seed) }
}
