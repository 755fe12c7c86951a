// Runs the demo's 100,000 washes in two halves, and adds them up by their saved texts.

import carwash { Profiler, Report }

import ../demo/controller

const half = 50_000
const step_limit = 10_000

fn after_washes(first_seed: Int, washes: Size) -> Profiler {
  var profiler = Profiler.new(controller.build())
  _ = profiler.simulate(first_seed, washes, step_limit)
  profiler
}

fn added_up(texts: [Text]) -> Profiler {
  var profiler = Profiler.new(controller.build())
  for text in texts { profiler.add_counts(text) }
  profiler
}

fn check_against(whole: Profiler, name: Str, parts: Profiler) {
  report = parts.report()
  if report is not Report { ran: 802, waived: 0, open: 14_389, .. } or report != whole.report() {
    panic("{name}: the report is wrong")
  }

  if parts.counts[15_183] != 902_429 or parts.counts != whole.counts {
    panic("{name}: the counts are wrong")
  }

  if parts.save_counts() != whole.save_counts() { panic("{name}: the saved text is wrong") }
}

fn main() {
  whole = after_washes(0, 2 * half)
  first = after_washes(0, half).save_counts()

  var other_rig = Profiler.new(controller.build(), path_limit: 20_000)
  _ = other_rig.simulate(half, half / 2, step_limit)
  other_rig.tune()
  _ = other_rig.simulate(half + half / 2, half / 2, step_limit)
  second = other_rig.save_counts()

  check_against(whole, "in order", added_up([first, second]))
  check_against(whole, "in reverse", added_up([second, first]))

  var next_day = added_up([first])
  next_day.tune()
  _ = next_day.simulate(half, half, step_limit)
  check_against(whole, "carried on", next_day)

  start = Clock.monotonic()
  text = whole.save_counts()
  next_day.add_counts(text)
  time = Clock.monotonic() - start
  if time > 250ms { panic("saving and adding took {time}") }
  Console.print("{text.size} bytes were saved and added in {time}")
}
