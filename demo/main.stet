// Profiles a controller over simulated washes, and prints what ran most and a report on the rest.

import carwash { Cost, Profiler }

import ./controller

// Without --all, only this many of the paths that ran are shown.
const sample_size = 3

fn main() -> u8 {
  args = Env.args()
  shows_all = args.any(arg => arg == "--all")
  washes = match args.filter(arg => arg != "--all") {
    [] => 100_000
    [arg] if Size.of(arg.to_int() else 0) is some(count) and count > 0 => count
    else => {
      Log.line("usage: demo [WASHES] [--all]")
      return 2
    }
  }

  var profiler = Profiler.new(controller.build())
  Cost { steps, probes } = profiler.simulate(0, washes, step_limit: 10_000)

  share = 100.0 * F64(probes) / F64(steps)
  Console.print("{washes.with_noun("wash", "washes")} ran {steps.with_commas()} instructions.")
  Console.print("Profiling added {probes.with_commas()}, or {share.to_fixed(1)}%.")
  print_exercised(profiler, if shows_all { profiler.path_count() } else { sample_size })
  if shows_all { print_unexercised(profiler) }
  Console.print("\n{profiler.report()}")
  if not shows_all { Console.print("\nAdd --all to list every path.") }
  0
}

fn print_exercised(profiler: Profiler, most: Size) {
  counts = profiler.counts
  exercised = List.filled_by(counts.size, number => number).filter(number => counts[number] > 0)
  Console.print("\n{exercised.size.with_commas()} of {counts.size.with_commas()} paths ran:")
  for number in exercised.sorted_by(number => -counts[number]).first_items(most) {
    Console.print(
      "  path {number}, {counts[number].with_noun("time", "times")}: {profiler.describe(number)}"
    )
  }
}

fn print_unexercised(profiler: Profiler) {
  unexercised = profiler.unexercised()
  Console.print("\n{unexercised.size.with_commas()} never ran:")
  for number in unexercised {
    Console.print("  path {number}: {profiler.describe(number)}")
  }
}
