// Puts the steps together: it numbers a program's paths, rewrites the program, and keeps the
// counts.

import ./bay { Bay }
import ./bytecode { Instruction }
import ./engine
import ./legend { Legend }
import ./machine { Cost, OutOfSteps }
import ./numbering { PathLimit, TooManyPaths }
import ./ops { Translation }
import ./paths { Path, Paths }
import ./placement
import ./program { Program }
import ./rewrite
import ./traffic
import ./translate { translate }

// The counters for this many paths take 8 MiB.
pub const default_path_limit = 1 << 20

pub type Profiler {
  program: Program,
  paths: Paths,
  legend: Legend,
  rewritten: List<Instruction>,
  translation: Translation,

  // How often each path has run, by its number.
  pub readonly counts: List<Int>,
}

pub fn Profiler.new(program: Program, path_limit: PathLimit = default_path_limit) -> Profiler
    fails TooManyPaths {
  paths = Paths.of(program.code, path_limit)
  rewritten = instrument(program, paths, traffic.estimated(paths))
  counts = List.filled(paths.count(), 0)
  Profiler {
    legend: Legend.of(program, paths),
    program,
    paths,
    translation: translate(rewritten),
    rewritten,
    counts,
  }
}

// Moves the probes to the edges that the washes so far have used least, which helps where the guess
// that `new` made was wrong. The paths keep their numbers and their counts.
pub fn Profiler.tune(edit self) {
  @rewritten = instrument(@program, @paths, traffic.measured(@paths, @counts))
  @translation = translate(@rewritten)
}

fn instrument(
  program: Program,
  paths: Paths,
  busiest_first: [placement.Edge],
) -> List<Instruction> {
  probes = placement.place_probes(paths, placement.spanning_tree(busiest_first))
  rewrite.rewrite(program.code, paths.blocks, probes)
}

// Runs one wash just as `Program.run` would, and counts its paths. If it runs out of steps, the
// paths that it finished stay counted.
pub fn Profiler.run(edit self, edit bay: any Bay, step_limit: Int = machine.no_step_limit) -> Cost
    fails OutOfSteps {
  engine.run(@translation, @rewritten, edit bay, edit @counts, step_limit)
}

// The paths are numbered from 0 up to, but not including, this.
pub fn Profiler.path_count(self) -> Int { @counts.size }

pub fn Profiler.path(self, number: Int) -> Path {
  require 0 <= number < @path_count()

  @paths.decode(number)
}

// Returns none if the program has no such path.
pub fn Profiler.number_of(self, path: Path) -> Int? { @paths.encode(path) }

// The numbers of the paths that have never run, in order. Some of them may be impossible to take.
pub fn Profiler.unexercised(self) -> List<Int> {
  var numbers = List<Int>()
  for number, count in @counts {
    if count == 0 { numbers.push(number) }
  }

  numbers
}

// A path in the words of the program's labels, as in "start > soap > soap+2 > back to soap". One
// that follows a back edge begins with "again".
pub fn Profiler.describe(self, number: Int) -> Text {
  require 0 <= number < @path_count()

  @legend.describe(@program, @paths, number)
}

// The rewritten program, with one line for each instruction.
pub fn Profiler.listing(self) -> Text { bytecode.listing(@rewritten) }
