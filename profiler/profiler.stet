// Puts the steps together: it numbers a program's paths, rewrites the program, and keeps the
// counts.

import ../bay { Bay }
import ../machine/bytecode
import ../machine/machine { Cost, OutOfSteps }
import ../program { Program }
import ../report/marks { Mark, WaiverError }
import ../report/report { Report, Reporter, Waiver, is_acceptable, is_true_of, is_untried }
import ../side_by_side/many_washes
import ./instrumented { Instrumented }
import ./legend { Legend }
import ./numbering { PathLimit, TooManyPaths }
import ./paths { Path, Paths, every_number_has_a_path, graph_of_code, total_paths }
import ./results { Results }
import ./saved { SavedCountsError }
import ./traffic

// The counters for this many paths take 8 MiB.
pub const default_path_limit = 1 << 20

pub type Profiler {
  program: Program,
  paths: Paths,
  legend: Legend,
  instrumented: Instrumented,
  waivers: List<Waiver> = [],

  // How often each path has run, by its number.
  pub readonly counts: List<Int>,

  // How many washes have run out of steps. Other modules get it with the counts, from `results`.
  stopped: Int = 0,
}
  // Its parts are all made from the one program, even after `tune`.
  claim @paths.code == @program.code and @instrumented.is_for(@paths)
  claim @counts.size == @paths.count() and @legend.is_for(@program, @paths)
  claim every waiver in @waivers { waiver.is_for(@program, @paths) }

pub fn Profiler.new(program: Program, path_limit: PathLimit = default_path_limit) -> Profiler
    fails TooManyPaths {
  // A program is refused if it has too many paths, and only then.
  claim fails == (total_paths(graph_of_code(program.code)) > path_limit)
  claim if succeeds {
    identical(result.program, program)
      and result.path_count() == total_paths(graph_of_code(program.code))
      and result.counts.all(count => count == 0)
      and result.stopped == 0
  }

  paths = Paths.of(program.code, path_limit)
  instrumented = Instrumented.of(program, paths, traffic.estimated(paths))
  legend = Legend.of(program, paths)
  counts = List.filled(paths.count(), 0)
  Profiler { program, paths, legend, instrumented, counts }
}

fn Profiler.results(self) -> Results { Results { counts: @counts, stopped: @stopped } }

// Moves the probes to the edges that the washes so far have used least, which helps where the guess
// that `new` made was wrong. The paths keep their numbers and their counts.
pub fn Profiler.tune(edit self) {
  claim identical(self, Profiler { ..old self, instrumented: @instrumented })
  claim every most_gaps: Size { identical(@report(most_gaps), (old self).report(most_gaps)) }

  @instrumented = Instrumented.of(@program, @paths, traffic.measured(@paths, @counts))
}

// Runs one wash just as `Program.run` would, and counts its paths. If it runs out of steps, the
// paths that it finished stay counted, and reports warn that it was stopped.
pub fn Profiler.run(edit self, edit bay: any Bay, step_limit: Int = machine.no_step_limit) -> Cost
    fails OutOfSteps {
  claim @stopped == old @stopped + if fails { 1 } else { 0 }

  @instrumented.run(edit bay, edit @counts, step_limit) catch e {
    @stopped += 1
    fail e
  }
}

// Runs a wash in `SimulatedBay.new(seed)` for each of `washes` consecutive seeds, and returns their
// total cost. The counts and the number of stopped washes come out as they would from `run`, and
// usually many times sooner. If any wash runs out of steps, the others still run, and then it
// fails.
pub fn Profiler.simulate(
  edit self,
  first_seed: Int,
  washes: Size,
  step_limit: Int = machine.no_step_limit,
) -> Cost fails OutOfSteps {
  require washes == 0 or first_seed <= Int.max_value() - (washes - 1)
  claim fails == (@stopped != old @stopped)

  outcome = many_washes.run(@instrumented, first_seed, washes, step_limit, edit @counts)
  @stopped += outcome.stopped
  if outcome.stopped != 0 { fail OutOfSteps { step_limit } }
  outcome.cost
}

// The paths are numbered from 0 up to, but not including, this.
pub fn Profiler.path_count(self) -> Int { @counts.size }

pub fn Profiler.path(self, number: Int) -> Path {
  require 0 <= number < @path_count()
  claim @number_of(result) == number

  proof every_number_has_a_path(@paths, number)
  @paths.decode(number)
}

// Returns none if the program has no such path.
pub fn Profiler.number_of(self, path: Path) -> Int? {
  claim (result is not none) == @paths.has_path(path.beginning, path.blocks, path.ending)
  claim if result is some(number) {
    0 <= number < @path_count() and @paths.decode(number) == path
  }

  @paths.encode(path)
}

// The numbers of the paths that have never run, in order. Some of them may be impossible to take.
pub fn Profiler.unexercised(self) -> List<Int> {
  claim result == range_list(0, @path_count()).filter(number => @counts[number] == 0)

  var numbers = List<Int>()
  for number, count in @counts {
    if count == 0 { numbers.push(number) }
  }

  numbers
}

// A path in the words of the program's labels, as in "start > soap > soap+2 > back to soap". One
// that follows a back edge begins with "again".
pub fn Profiler.describe(self, number: Int) -> Text {
  require 0 <= number < @path_count()
  claim if @path(number) returns path {
    result == legend.description(@program, path.beginning, path.blocks, path.ending)
  }

  @legend.describe(@program, @paths, number)
}

// Strikes off the paths that have all of these marks, for as long as none of them has run. A waiver
// that's already disproved is accepted, and the report shows it so.
pub fn Profiler.waive(edit self, reason: Str, marks: [Mark]) fails WaiverError {
  claim identical(self, Profiler { ..old self, waivers: @waivers })
  claim succeeds == is_acceptable(@program, @paths, marks)
  claim if fails { identical(self, old self) }
  claim if succeeds {
    @waivers.last() is some(last)
      and last.reason == reason
      and last.marks == marks
      and identical(@waivers[..@waivers.size - 1], old @waivers)
  }

  @waivers.push(Waiver.of(@program, @paths, reason, marks))
}

// Says how many paths ran, are waived and are open, and lists the gaps behind the open ones.
pub fn Profiler.report(self, most_gaps: Size = 20) -> Report {
  claim is_true_of(result, @program, @paths, @counts, @waivers) and result.gaps.size <= most_gaps
  claim result.stopped == @stopped

  // No path is lost or counted twice.
  claim result.ran + result.waived + result.open == @path_count()
  claim result.gaps.sum(gap => gap.path_count) + result.remaining.size == result.open

  // A tester is never told that a path is impossible or untried when it ran.
  claim every gap in result.gaps { is_untried(@program, @paths, @counts, gap.marks) }
  claim every waiver in result.waivers {
    (waiver.verdict is :holds(_)) == is_untried(@program, @paths, @counts, waiver.marks)
  }

  Reporter.of(@program, @paths, @legend, @results()).report(@waivers, most_gaps)
}

// The counts as text, with a line for each path that ran, and one for any stopped washes. It has no
// waivers.
pub fn Profiler.save_counts(self) -> Text {
  saved.write(@program, @results(), number => @describe(number))
}

// Adds the counts and the stopped washes in a text from `save_counts`, which has to be of a program
// with the same instructions. One that's added twice counts twice, and one that's refused changes
// nothing.
pub fn Profiler.add_counts(edit self, text: Str) fails SavedCountsError {
  claim identical(self, Profiler { ..old self, counts: @counts, stopped: @stopped })
  claim if fails { identical(self, old self) }
  claim saved.have_only_grown(old @counts, @counts) and saved.has_only_grown(old @stopped, @stopped)

  contents = saved.read_to_add(text, @program, @results())
  @stopped += contents.stopped
  for done, entry in contents.entries {
    invariant every later in contents.entries[done..] {
      @counts[later.number] == (old @counts)[later.number]
    }

    @counts[entry.number] += entry.count
  }
}

// The rewritten program, with one line for each instruction.
pub fn Profiler.listing(self) -> Text { bytecode.listing(@instrumented.rewritten.code) }
