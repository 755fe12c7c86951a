// Profiles programs that are far longer, or have far more paths, than a real controller.

import carwash { Builder, Comparison, Profiler, Program, Report }
import carwash/simulation { SimulatedBay }

import ../testing/sample_programs { choices_in_a_row }

// Every choice is by the same reading, so only one more path than there are choices can run.
fn choices_by_dirt(count: Size) -> Program {
  var code = Builder.new()
  code.sense(:r0, :dirt)
  for choice in 0..count {
    code.jump_if(:r0, :below, 3 + 4 * choice, "after{choice}")
    code.wait(1)
    code.label("after{choice}")
  }

  code.halt()
  code.build()
}

// A wash takes one chain of jumps or the other, though there's a path through both.
fn two_chains(length: Size) -> Program {
  var code = Builder.new()
  code.sense(:r0, :dirt)
  for (name, comparison) in [("a", Comparison.below), ("b", :at_least)] {
    code.jump_if(:r0, comparison, 50, "{name}{length}")
    for link in 1..=length {
      code.jump("{name}{link}")
      code.label("{name}{link}")
    }
  }

  code.halt()
  code.build()
}

// One path, which jumps from the end of the code to its beginning a block at a time.
fn long_chain(length: Size) -> Program {
  var code = Builder.new()
  code.jump("link{length}")
  code.label("link0")
  code.halt()
  for link in 1..=length {
    code.label("link{link}")
    code.jump("link{link - 1}")
  }

  code.build()
}

// A path can begin at any header and end at any back edge.
fn nested_loops(depth: Size) -> Program {
  var code = Builder.new()
  for level in 0..depth {
    code.label("header{level}")
    code.wait(1)
  }

  for level in reverse 0..depth { code.jump_if(:r0, :equals, 1, "header{level}") }
  code.halt()
  code.build()
}

fn profile_one_wash(name: Str, program: Program, path_count: Int) {
  start = Clock.monotonic()
  var profiler = Profiler.new(program), bay = SimulatedBay.new(0)
  _ = profiler.run(edit bay)
  profiler.tune()

  if profiler.path_count() != path_count { panic("{name}: {profiler.path_count()} paths") }
  if profiler.unexercised().size != path_count - 1 { panic("{name}: one path should have run") }
  last = path_count - 1
  if profiler.number_of(profiler.path(last)) != last { panic("{name}: the last path is wrong") }
  Console.print("{name}: {Clock.monotonic() - start}")
}

// The profiler decides by a program's size whether to use batches, and how many cores.
fn simulate_both_ways(name: Str, program: Program, washes: Size) {
  var together = Profiler.new(program, path_limit: 1 << 23), apart = copy together, steps = 0
  for seed in 0..washes {
    var bay = SimulatedBay.new(seed)
    steps += apart.run(edit bay).steps
  }

  if together.simulate(0, washes).steps != steps or together.counts != apart.counts {
    panic("{name}: simulating the washes together changed them")
  }
}

// Its last gap has to be accepted as a waiver, and hold.
fn report_on(name: Str, program: Program, washes: Size, time_limit: Duration) -> Report {
  var profiler = Profiler.new(program)
  _ = profiler.simulate(0, washes)
  start = Clock.monotonic()
  report = profiler.report()
  time = Clock.monotonic() - start
  if time > time_limit { panic("{name}: the report took {time}") }

  accounted = report.gaps.sum(gap => gap.path_count) + report.remaining.size
  if report.open != profiler.unexercised().size or accounted != report.open {
    panic("{name}: the report's totals are wrong")
  }

  if report.gaps.last() is some(gap) {
    profiler.waive("a gap", gap.marks)
    if profiler.report(0).waived < gap.path_count { panic("{name}: a gap's waiver doesn't hold") }
  }

  Console.print("{name}: a report in {time}")
  report
}

fn carry_over(name: Str, program: Program, washes: Size) {
  var first_day = Profiler.new(program), second_day = copy first_day
  _ = first_day.simulate(0, washes)
  start = Clock.monotonic()
  second_day.add_counts(first_day.save_counts())
  time = Clock.monotonic() - start
  if time > 10s { panic("{name}: saving and adding took {time}") }
  if second_day.counts != first_day.counts { panic("{name}: the counts weren't carried over") }
  Console.print("{name}: saved and added in {time}")
}

fn main() {
  profile_one_wash("20 choices", choices_in_a_row(20), 1 << 20)
  profile_one_wash("a million blocks", long_chain(1_000_000), 1)
  profile_one_wash("1,023 nested loops", nested_loops(1023), 1 << 20)

  simulate_both_ways("20 choices", choices_in_a_row(20), 200_000)
  simulate_both_ways("23 choices", choices_in_a_row(23), 1 << 20)
  simulate_both_ways("5,000 blocks", long_chain(5000), 3000)
  simulate_both_ways("1,023 nested loops", nested_loops(1023), 3000)

  carry_over("20 choices", choices_in_a_row(20), 200_000)
  carry_over("a million blocks", long_chain(1_000_000), 1)

  gap_counts = [
    report_on("20 choices", choices_in_a_row(20), 100_000, 5s).gaps.size,
    report_on("20 choices by dirt", choices_by_dirt(20), 100_000, 5s).gaps.size,
    report_on("two chains", two_chains(3000), 100, 5s).gaps.size,
    report_on("1,023 nested loops", nested_loops(1023), 1, 30s).gaps.size,
    report_on("a million blocks", long_chain(1_000_000), 0, 60s).gaps.size,
  ]

  if gap_counts != [0, 20, 2, 20, 1] { panic("the reports have {gap_counts} gaps") }
}
