// The README's examples, through the names that a user imports.

import ./testing/helpers { ScriptedBay, readme_example, readme_program }

test "the README's example finds the route that no wash takes" {
  washes = readme_example()
  expect washes.counts.sum() == 1000
  expect washes.unexercised().map(number => washes.describe(number))
    == ["start > check > soap > sensor_fault > rinse > halt"]
}

test "the README's waiver holds until a sensor reads above 100" {
  var washes = readme_example()
  expect washes.report() is Report { ran: 2, waived: 0, open: 1, .. }
  expect washes.report().gaps.map(gap => gap.marks) == [[Mark.of(:block("sensor_fault"))]]

  washes.waive("dirt never reads above 100", [Mark.of(:block("sensor_fault"))])
  expect washes.report() is Report { ran: 2, waived: 1, open: 0, gaps: [], .. }
  expect washes.unexercised() == [0]

  var bay = ScriptedBay { readings: [101] }
  _ = washes.run(edit bay)
  expect washes.report() is Report { ran: 3, waived: 0, open: 0, .. }
  expect washes.report().waivers[0].verdict == :disproved(DescribedPath {
    number: 0,
    description: "start > check > soap > sensor_fault > rinse > halt",
  })
}

test "the README's second day goes on from the first, and has the first example's report" {
  var washes = Profiler.new(readme_program())
  washes.add_counts(readme_example().save_counts())
  _ = washes.simulate(first_seed: 1000, washes: 1000, step_limit: 10_000)
  expect washes.save_counts() == """
    carwash saved counts, version 1
    program 659d845ca2f2404b
    path 1, count 1024: start > check > soap > rinse > halt
    path 2, count 976: start > check > rinse > halt
    end, checksum 4332ebe461ef88a4

    """

  var first_day = readme_example()
  first_day.waive("dirt never reads above 100", [Mark.of(:block("sensor_fault"))])
  washes.waive("dirt never reads above 100", [Mark.of(:block("sensor_fault"))])
  expect "{washes.report()}" == "{first_day.report()}"
  expect "{washes.report()}" == """
    Paths: 2 ran, 1 waived, 0 open

    Waivers:
      sensor_fault: dirt never reads above 100
        holds, and covers 1 path

    0 open paths remain.
    """
}
