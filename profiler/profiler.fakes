// A profiler that has these results, without running the washes that would give them.
pub fn profiler_with(program: Program, results: Results) -> Profiler {
  var profiler = Profiler.new(program) catch _ { panic("the program is too large") }
  profiler.counts = copy results.counts
  profiler.stopped = results.stopped
  profiler
}
