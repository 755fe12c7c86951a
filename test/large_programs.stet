// Profiles programs that are far longer, or have far more paths, than a real controller. Their
// reports are timed in large_reports.stet.

import carwash { Profiler, Program }
import carwash/simulation { SimulatedBay }

import ../testing/sample_programs { choices_in_a_row, long_chain, nested_loops }

fn profile_one_wash(name: Str, program: Program, path_count: Int) {
  start = Clock.monotonic()
  var profiler = Profiler.new(program), bay = SimulatedBay.new(0)
  _ = profiler.run(edit bay)
  profiler.tune()

  if profiler.path_count() != path_count { panic("{name}: {profiler.path_count()} paths") }
  if profiler.unexercised().size != path_count - 1 { panic("{name}: one path should have run") }
  last = path_count - 1
  if profiler.number_of(profiler.path(last)) != last { panic("{name}: the last path is wrong") }
  Console.print("{name}: {Clock.monotonic() - start}")
}

// The profiler decides by a program's size whether to use batches, and how many cores.
fn simulate_both_ways(name: Str, program: Program, washes: Size) {
  var together = Profiler.new(program, path_limit: 1 << 23), apart = copy together, steps = 0
  for seed in 0..washes {
    var bay = SimulatedBay.new(seed)
    steps += apart.run(edit bay).steps
  }

  if together.simulate(0, washes).steps != steps or together.counts != apart.counts {
    panic("{name}: simulating the washes together changed them")
  }
}

fn carry_over(name: Str, program: Program, washes: Size) {
  var first_day = Profiler.new(program), second_day = copy first_day
  _ = first_day.simulate(0, washes)
  start = Clock.monotonic()
  second_day.add_counts(first_day.save_counts())
  time = Clock.monotonic() - start
  if time > 10s { panic("{name}: saving and adding took {time}") }
  if second_day.counts != first_day.counts { panic("{name}: the counts weren't carried over") }
  Console.print("{name}: saved and added in {time}")
}

fn main() {
  profile_one_wash("20 choices", choices_in_a_row(20), 1 << 20)
  profile_one_wash("a million blocks", long_chain(1_000_000), 1)
  profile_one_wash("1,023 nested loops", nested_loops(1023), 1 << 20)

  simulate_both_ways("20 choices", choices_in_a_row(20), 200_000)
  simulate_both_ways("23 choices", choices_in_a_row(23), 1 << 20)
  simulate_both_ways("5,000 blocks", long_chain(5000), 3000)
  simulate_both_ways("1,023 nested loops", nested_loops(1023), 3000)

  carry_over("20 choices", choices_in_a_row(20), 200_000)
  carry_over("a million blocks", long_chain(1_000_000), 1)
}
