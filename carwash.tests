import ./bay { Actuator, Sensor }
import ./simulation { SimulatedBay }
import ./testing/helpers { ScriptedBay, readme_counts, readme_example, readme_program }
import ./testing/sample_programs { choices_in_a_row }

test "the README's example finds the route that no wash takes" {
  washes = readme_example()
  expect washes.counts.sum() == 1000
  expect washes.unexercised().map(number => washes.describe(number))
    == ["start > check > soap > sensor_fault > rinse > halt"]
}

test "the README's waiver holds until a sensor reads above 100" {
  var washes = readme_example()
  expect washes.report() is Report { ran: 2, waived: 0, open: 1, .. }
  expect washes.report().gaps.map(gap => gap.marks) == [[Mark.of(:block("sensor_fault"))]]

  washes.waive("dirt never reads above 100", [Mark.of(:block("sensor_fault"))])
  expect washes.report() is Report { ran: 2, waived: 1, open: 0, gaps: [], .. }
  expect washes.unexercised() == [0]

  var bay = ScriptedBay { readings: [101] }
  _ = washes.run(edit bay)
  expect washes.report() is Report { ran: 3, waived: 0, open: 0, .. }
  expect washes.report().waivers[0].verdict == :disproved(DescribedPath {
    number: 0,
    description: "start > check > soap > sensor_fault > rinse > halt",
  })
}

test "the README's second day goes on from the first, and has the first example's report" {
  var washes = Profiler.new(readme_program())
  washes.add_counts(readme_example().save_counts())
  _ = washes.simulate(first_seed: 1000, washes: 1000, step_limit: 10_000)
  expect washes.save_counts() == """
    carwash saved counts, version 1
    program 659d845ca2f2404b
    path 1, count 1024: start > check > soap > rinse > halt
    path 2, count 976: start > check > rinse > halt
    end, checksum 4332ebe461ef88a4

    """

  var first_day = readme_example()
  first_day.waive("dirt never reads above 100", [Mark.of(:block("sensor_fault"))])
  washes.waive("dirt never reads above 100", [Mark.of(:block("sensor_fault"))])
  expect "{washes.report()}" == "{first_day.report()}"
  expect "{washes.report()}" == """
    Paths: 2 ran, 1 waived, 0 open

    Waivers:
      sensor_fault: dirt never reads above 100
        holds, and covers 1 path

    0 open paths remain.
    """
}

test "the README's example saves a line for each path that ran, however it's tuned or waived" {
  var washes = readme_example()
  expect washes.save_counts() == readme_counts

  washes.tune()
  washes.waive("dirt never reads above 100", [Mark.of(:block("sensor_fault"))])
  expect washes.save_counts() == readme_counts
}

test "the README's counts can be added to a fresh profiler, and count twice if they're added twice" {
  var washes = Profiler.new(readme_program())
  washes.add_counts(readme_counts)
  expect washes.counts == [0, 505, 495]
  expect washes.report() is Report { ran: 2, waived: 0, open: 1, .. }
  expect washes.save_counts() == readme_counts

  washes.add_counts(readme_counts)
  expect washes.counts == [0, 1010, 990]
}

test "the text of a profiler that has run no wash adds nothing" {
  var washes = readme_example()
  washes.add_counts(Profiler.new(readme_program()).save_counts())
  expect washes.counts == [0, 505, 495]
}

test "a text that isn't saved counts, or is cut short anywhere, is refused and changes nothing" {
  var washes = readme_example()
  for text in ["", "\n", "hello", "hello\n{readme_counts}", "{washes.report()}"] {
    expect washes.add_counts(text) fails :not_saved_counts
  }

  for size in 1..readme_counts.size {
    expect washes.add_counts(readme_counts[..size]) fails :cut_short
  }

  expect washes.counts == [0, 505, 495]
}

test "versions of the README's example accept their own counts, and refuse one another's" {
  versions = match each(0..3) {
    0 => Comparison.all.map(comparison => readme_program(comparison: comparison))
    1 => Sensor.all.map(sensor => readme_program(sensor))
    else => Actuator.all.map(actuator => readme_program(rinse_with: actuator))
  }

  for giver, saved_from in versions {
    var first_day = Profiler.new(saved_from)
    _ = first_day.simulate(first_seed: 0, washes: 10)
    for taker, program in versions {
      var washes = Profiler.new(program)
      if taker == giver {
        washes.add_counts(first_day.save_counts())
        expect washes.counts == first_day.counts
      } else {
        expect washes.add_counts(first_day.save_counts()) fails :other_program
      }
    }
  }
}

test "a count can be doubled 59 times, and the 60th would take it above 10^18" {
  var washes = Profiler.new(readme_program()), bay = ScriptedBay { readings: [10] }
  _ = washes.run(edit bay)
  for _ in 0..59 { washes.add_counts(washes.save_counts()) }
  expect washes.counts == [0, 0, 576_460_752_303_423_488]

  expect washes.add_counts(washes.save_counts()) fails :count_too_large(2)
  expect washes.counts == [0, 0, 576_460_752_303_423_488]
}

// A limit of 3 steps stops each wash that soaps.
fn stopped_at_the_soap(first_seed: Int, count: Size) -> Profiler {
  var washes = Profiler.new(readme_program())
  expect washes.simulate(first_seed, count, step_limit: 3) fails OutOfSteps { step_limit: 3 }
  washes
}

test "stopped washes are counted alike singly and together, tuned or not, and close no gap" {
  (count, rinsed, stopped) = each((1000, 495, 505), (100_000, 49_662, 50_338))
  var together = stopped_at_the_soap(0, count), singly = Profiler.new(readme_program())
  report = together.report()
  expect together.counts == [0, 0, rinsed] and report.stopped == stopped
  expect report.gaps.map(gap => (gap.marks, gap.path_count)) == [([Mark.of(:block("soap"))], 2)]
  expect "{report}".lines()[1]
    == "!!! {stopped.with_commas()} WASHES STOPPED !!! They ran out of steps, and their last paths "
      + "aren't counted, so they may have gone through a waiver or a gap."

  for seed in 0..count {
    if seed == count / 2 { singly.tune() }
    var bay = SimulatedBay.new(seed)
    _ = singly.run(edit bay, step_limit: 3) catch _ {}
  }

  together.tune()
  expect singly.report() == report and together.report() == report
  expect singly.save_counts() == together.save_counts()
}

test "with a step more, no wash is stopped, and no text mentions any" {
  var washes = Profiler.new(readme_program())
  _ = washes.simulate(first_seed: 0, washes: 1000, step_limit: 4)
  expect washes.report().stopped == 0
  expect "{washes.report(most_gaps: 0)}" == "Paths: 2 ran, 0 waived, 1 open\n\n1 open path remains."
  expect washes.save_counts() == readme_counts
}

// Testers keep texts like this one too.
const counts_with_stopped = """
  carwash saved counts, version 1
  program 659d845ca2f2404b
  stopped washes 505
  path 2, count 495: start > check > rinse > halt
  end, checksum b787597f78c90b4d

  """

test "stopped washes are saved, and count each time that their text is added" {
  expect stopped_at_the_soap(0, 1000).save_counts() == counts_with_stopped

  var washes = Profiler.new(readme_program())
  washes.add_counts(counts_with_stopped)
  expect washes.report().stopped == 505 and washes.save_counts() == counts_with_stopped

  washes.add_counts(counts_with_stopped)
  expect washes.report().stopped == 1010

  expect washes.add_counts(counts_with_stopped.replace("505", "504")) fails :damaged
  expect washes.report().stopped == 1010 and washes.counts == [0, 0, 990]
}

test "a campaign with stopped washes ends the same in two parts as in one" {
  var parts = stopped_at_the_soap(1000, 99_000)
  parts.add_counts(counts_with_stopped)
  whole = stopped_at_the_soap(0, 100_000)
  expect parts.report() == whole.report() and parts.save_counts() == whole.save_counts()
}

test "a text from before stopped washes were saved is accepted, and adds none" {
  var washes = Profiler.new(readme_program())
  washes.add_counts("""
    carwash saved counts, version 1
    program 659d845ca2f2404b
    path 2, count 495: start > check > rinse > halt
    end, checksum 45e40d0d8febc5ed

    """)
  expect washes.counts == [0, 0, 495] and washes.report().stopped == 0
}

test "a stopped wash can be doubled 59 times too" {
  var washes = Profiler.new(readme_program()), bay = ScriptedBay {}
  expect washes.run(edit bay, step_limit: 1) fails OutOfSteps { step_limit: 1 }
  expect washes.counts == [0, 0, 0] and washes.report().stopped == 1

  for _ in 0..59 { washes.add_counts(washes.save_counts()) }
  expect washes.report().stopped == 576_460_752_303_423_488

  expect washes.add_counts(washes.save_counts()) fails :too_many_stopped
  expect washes.report().stopped == 576_460_752_303_423_488
}

test "the listing shows the rewritten program" {
  var code = Builder.new()
  code.halt()
  expect Profiler.new(code.build()).listing() == "0: path_count 0\n1: halt\n"
}

test "a failure's message names the limit or the label that caused it" {
  expect "{TooManyPaths { path_limit: 9 }}" == "the program has more paths than the path_limit of 9"
  expect "{OutOfSteps { step_limit: 9 }}"
    == "the program hadn't halted after its step_limit of 9 steps"
  expect "{BuildError.missing_label("dry")}"
    == "a jump goes to the label dry, which isn't in the program"
  expect "{BuildError.duplicate_label("dry")}" == "the label dry is in the program twice"
  expect "{BuildError.runs_past_end}"
    == "the program has to end with a halt or a jump, and no jump can go to a label after that"
}

test "a refused waiver's message says why" {
  expect "{WaiverError.no_marks}" == "a waiver needs at least one mark"
  expect "{WaiverError.unknown_block("polish")}" == "no block on any path is named polish"
  expect "{WaiverError.ambiguous_block("2")}" == "several blocks are named 2"
  expect "{WaiverError.covers_no_path}" == "no path has all of the waiver's marks"
}

test "a refused text's message says why" {
  expect "{SavedCountsError.not_saved_counts}" == "the text isn't saved counts"
  expect "{SavedCountsError.cut_short}"
    == "the saved counts don't finish with their last line and its line break"
  expect "{SavedCountsError.damaged}" == "the saved counts have been changed since they were saved"
  expect "{SavedCountsError.other_program}"
    == "the counts were saved from a program with different instructions"
  expect "{SavedCountsError.count_too_large(2)}"
    == "the text would take the count of path 2 above 10^18"
  expect "{SavedCountsError.too_many_stopped}"
    == "the text would take the number of stopped washes above 10^18"
}

test "a controller that runs the conveyor and waits long enough never finds a vehicle stuck" {
  var code = Builder.new()
  code.label("carry")
  code.drive(:conveyor, 100)
  code.wait(700)
  code.sense(:r0, :position)
  code.jump_if(:r0, :at_least, 300, "through")
  code.label("stuck")
  code.drive(:alarm, 100)
  code.label("through")
  code.halt()

  // One wash runs alone, and a thousand run in batches.
  var washes = Profiler.new(code.build())
  _ = washes.simulate(first_seed: 0, washes: each(1, 1000))
  expect washes.unexercised().map(number => washes.describe(number))
    == ["start > carry > stuck > through > halt"]
}

// The share of instructions that profiling adds over 100,000 washes, to the nearest percent.
fn percent_added(controller: Program) -> Int {
  var washes = Profiler.new(controller)
  Cost { steps, probes } = washes.simulate(first_seed: 0, washes: 100_000)
  (100 * probes + steps / 2) / steps
}

test "very short blocks and tight polling loops pay what the README says" {
  expect percent_added(choices_in_a_row(20)) == 22

  waits = each(true, false)
  var polling = Builder.new()
  polling.label("poll")
  if waits { polling.wait(1) }
  polling.sense(:r0, :brush_load)
  polling.jump_if(:r0, :below, 33, "poll")
  polling.halt()
  expect percent_added(polling.build()) == if waits { 33 } else { 49 }
}
