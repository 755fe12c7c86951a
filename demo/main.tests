import system { FakeEnv, FakeLog, FakeStdout }

// Returns the exit code, and the lines that were printed.
fn run_demo(arguments: List<Text>) -> (u8, List<Text>) {
  var stdout = FakeStdout.new()
  code = with Console = edit stdout, Log = FakeLog.new(), Env = FakeEnv { arguments } { main() }
  (code, stdout.out.utf8_lossy().lines().map(line => "{line}"))
}

test "it shows a few paths that ran, and then the report" {
  (code, lines) = run_demo(["1"])
  expect code == 0
  expect lines[0].starts_with("1 wash ran ")
  expect lines.count(line => line.starts_with("  path ")) == sample_size

  var profiler = Profiler.new(controller.build())
  _ = profiler.simulate(0, 1)
  expect lines.join("\n").ends_with("\n\n{profiler.report()}\n\nAdd --all to list every path.")
}

test "with no arguments, it profiles 100,000 washes" {
  (code, lines) = run_demo([])
  expect code == 0
  expect lines[..2]
    == ["100,000 washes ran 63,570,835 instructions.", "Profiling added 6,782,367, or 10.7%."]
  expect lines.has("Paths: 802 ran, 0 waived, 14,389 open")
  expect lines.has("  await_car and brush_strain: 6,928 paths")
  expect lines.has("127 open paths remain.")
}

test "with --all, it lists every path" {
  (_, lines) = run_demo(["1", "--all"])
  expect lines.count(line => line.starts_with("  path ")) == 15_191
}

test "it refuses anything but one number of washes" {
  expect run_demo(each(["0"], ["many"], ["92337203685477580"], ["1", "2"])) == (2, [])
}
