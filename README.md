# carwash
This Stet library is for testers of a car wash's controller, who want to know which routes through its logic they have never tried. You write the controller for a tiny machine, and run washes on it, either simulated or with a bay of your own. The profiler counts each route that the washes take, lists those that never ran, and reports the few gaps in your testing that are behind them.

Testers can start with the example below. [What's proved, and what's tested](#whats-proved-and-whats-tested) says how far to trust the answers, and [How the code works](#how-the-code-works) is for programmers.

## Your first profile
With this library in a folder called carwash, run these commands from the folder that holds it. They make a project beside it, and add the library to that.

```sh
stet new washes tool empty
cd washes
stet add ../carwash local/carwash
```

Save this controller as src/controller.stet. It soaps a dirty car, sounds the alarm if the dirt reads above 100, and then rinses.

```stet
// src/controller.stet
import local/carwash { Builder, Program }

pub fn build() -> Program {
  var code = Builder.new()
  code.label("check")
  code.sense(:r0, :dirt)
  code.jump_if(:r0, :below, 50, "rinse")
  code.label("soap")
  code.drive(:soap, 80)
  code.jump_if(:r0, :at_most, 100, "rinse")
  code.label("sensor_fault")
  code.drive(:alarm, 100)
  code.label("rinse")
  code.drive(:water, 70)
  code.halt()
  code.build()
}
```

Replace src/main.stet with this program, which simulates 1,000 washes, and run it.

```stet
// src/main.stet
import local/carwash { Mark, Profiler }

import ./controller

fn main() {
  var profiler = Profiler.new(controller.build())
  _ = profiler.simulate(first_seed: 0, washes: 1000, step_limit: 10_000)

  for number in profiler.unexercised() { Console.print(profiler.describe(number)) }

  profiler.waive("dirt never reads above 100", [Mark.of(:block("sensor_fault"))])
  Console.print("{profiler.report()}")
}
```

```sh
stet run
```

```text
start > check > soap > sensor_fault > rinse > halt
Paths: 2 ran, 1 waived, 0 open

Waivers:
  sensor_fault: dirt never reads above 100
    holds, and covers 1 path

0 open paths remain.
```

The first line is the one route that no wash took. Such a route may be impossible to take, and the profiler doesn't say which are. Here the tester knows that it is, and *waives* it. If a wash's dirt ever does read 101, the report begins with `!!! 1 WAIVER DISPROVED !!!`, and shows that route under the waiver.

A route is called a *path*, and is made of *blocks*, which are runs of instructions with no jump into or out of their middle. A path ends when the wash halts or goes back around a loop, and the next pass begins a new one with `again`. So a loop's first pass and its later ones are different paths.

## Carrying counts over
A campaign can last for days and use several rigs. Each part saves its counts, and the texts can be added up in any order. In the same project, this is the first day:

```stet
// src/main.stet
import io
import local/carwash { Profiler }

import ./controller

fn main() {
  var profiler = Profiler.new(controller.build())
  _ = profiler.simulate(first_seed: 0, washes: 1000, step_limit: 10_000)
  io.save("day1.counts", profiler.save_counts())
}
```

A project can only use the files that its package.stet allows, and `stet needs --fix` adds those that the program names. After both days, that file has the line `may edit day1.counts, day2.counts`.

```sh
stet needs --fix
stet run
cat day1.counts
```

```text
carwash saved counts, version 1
program 659d845ca2f2404b
path 1, count 505: start > check > soap > rinse > halt
path 2, count 495: start > check > rinse > halt
end, checksum 3445b24bba26820f
```

The second day goes on from there, and reports on all 2,000 washes. Waivers aren't saved, so it gives its own.

```stet
// src/main.stet
import io
import local/carwash { Mark, Profiler }

import ./controller

fn main() {
  var profiler = Profiler.new(controller.build())
  profiler.add_counts(io.read_text("day1.counts"))
  _ = profiler.simulate(first_seed: 1000, washes: 1000, step_limit: 10_000)
  io.save("day2.counts", profiler.save_counts())

  profiler.waive("dirt never reads above 100", [Mark.of(:block("sensor_fault"))])
  Console.print("{profiler.report()}")
}
```

```sh
stet needs --fix
stet run
```

```text
Paths: 2 ran, 1 waived, 0 open

Waivers:
  sensor_fault: dirt never reads above 100
    holds, and covers 1 path

0 open paths remain.
```

A text counts each time that it's added. day2.counts has both days' washes, so adding both files would count the first day twice.

A text has a line for each path that ran, in order of number, with any line break in a label written as `\n` or `\r`. If any washes ran out of steps, a line such as `stopped washes 505` follows the `program` line, and a text without one adds none. Both kinds are version 1. A profiler from before that line existed refuses it as damaged, and so can't lose the number unnoticed.

The `program` line is a hash of the instructions, and the checksum is a hash of the lines above it. Both are 64-bit FNV-1a, which catches accidents but not forgery.

| A text is refused with | If |
|-|-|
| `:not_saved_counts` | It doesn't begin as saved counts do. |
| `:cut_short` | It doesn't finish with its `end` line and that line's break. |
| `:damaged` | A line has been changed, dropped or added. |
| `:other_program` | It's from a program whose instructions differ, even by a constant. Labels, the path limit and tuning can differ. |
| `:count_too_large(number)` | It would take that path's count above 10^18. |
| `:too_many_stopped` | It would take the number of stopped washes above 10^18. |

## The demo
The demo profiles a conveyor wash's controller, which has 15,191 paths, over 100,000 simulated washes. Profiling adds 10.7% to their 64 million instructions, and the report puts all but 127 of the 14,389 paths that never ran down to 14 gaps. The whole run takes about 0.02 seconds. Run these commands in the library's own folder.

```sh
stet build demo/main.stet -o tmp/demo
tmp/demo              # a summary, and the report
tmp/demo 500 --all    # 500 washes, and every path
```

## Writing a controller
The machine has 16 registers, `:r0` to `:r15`, of 64 bits. Each run is one wash, and starts with them all 0. A value is a whole number or a register, written as `Register.r1`.

| Builder call | What it does |
|-|-|
| `set`, `add`, `subtract`, `multiply` `(register, value)` | Changes the register. Arithmetic wraps around. |
| `sense(register, sensor)` | Reads a sensor. |
| `drive(actuator, value)`, `wait(value)` | Sets a piece of equipment's level, or lets some seconds pass. |
| `label(name)`, `jump(name)` | Names the next instruction, or goes to one. |
| `jump_if(register, comparison, value, name)` | Jumps if the register `:equals`, `:differs_from`, is `:below`, `:at_most`, `:above` or `:at_least` the value. |
| `halt()` | Ends the wash. |
| `build()` | Returns the Program. It fails if a label is missing or repeated, the last instruction isn't a `halt` or a `jump`, or a jump goes to a label after that. |

`program.run(edit bay)` runs it without profiling. A bay is anything that meets the trait `Bay` in `local/carwash/bay`, which also lists the sensors and the equipment, and `local/carwash/simulation` has a `SimulatedBay`. With a `step_limit`, a run that goes on longer fails with `OutOfSteps` at its next jump, unless it halts first. By default there's no limit.

## The profiler
| Call | What it does |
|-|-|
| `Profiler.new(program, path_limit)` | Numbers the paths, and rewrites the program to count them. It fails with `TooManyPaths` above the limit, which is 2^20 by default and can be up to 2^30. |
| `run(edit bay, step_limit)` | Runs one wash and counts its paths. It returns how many `steps` the program took, and how many instructions profiling added, as `probes`. `a.plus(b)` adds two such costs. A wash that runs out of steps is *stopped*, and the call fails with `OutOfSteps`. |
| `simulate(first_seed, washes, step_limit)` | Does what `run` would on `SimulatedBay.new(seed)` for each of that many seeds, but side by side, and on all the cores if there are enough washes. It returns the total cost. If any wash runs out of steps, the rest still run, and then it fails with `OutOfSteps`. |
| `path_count()`, `counts[number]` | Says how many paths there are, and how often one has run. |
| `unexercised()` | Lists the numbers of the paths that never ran. |
| `path(number)`, `number_of(path)` | Turns a number into its blocks, and back. |
| `describe(number)` | Writes a path with the program's labels. `tick+2` is the block that starts two instructions after `tick`. Labels are used as they are, so an odd one, such as `2`, `tick+2` or one that contains ` > `, can make two paths read alike. Their numbers and `path` still differ. |
| `waive(reason, marks)` | Strikes off the paths that have all of the marks, as long as none of them has run. It fails with a `WaiverError`, and changes nothing, if there are no marks, a name fits several blocks or none, or no path has them all. |
| `report(most_gaps)` | Returns a `Report`, with at most 20 gaps by default. `"{report}"` is its text. |
| `save_counts()`, `add_counts(text)` | Gives the counts and the number of stopped washes as text, or adds those of such a text to its own. Adding can fail with a `SavedCountsError`, and then changes nothing. |
| `tune()` | Moves the probes to where the washes so far went least. Until then, it guesses from the program's shape. |
| `listing()` | Shows the rewritten program. |

## The report
A *mark* is one part of a path's description, or a turn from one part to the next. Marks cover each path that has them all.

| Mark | Written as |
|-|-|
| `Mark.of(:start)`, `Mark.of(:again)`, `Mark.of(:halt)` | `start`, `again`, `halt` |
| `Mark.of(:block("tick+2"))` | `tick+2`. A block labeled `start` is `:block("start")`, which isn't the beginning. |
| `Mark.of(:back_to("tick"))` | `back to tick` |
| `Mark.turn(:block("await_car"), :block("abort"))` | `await_car > abort` |

A waiver holds while no path that it covers has run. Once one has, before or after it was given, it's disproved and waives nothing. A path is *waived* if a waiver that holds covers it, and *open* if it neither ran nor is waived.

A *gap* is one mark, or two, that cover some open path and no path that ran. Each accounts for the open paths that it covers and no earlier gap did. Gaps of one mark go first, and within each kind the next is the one that accounts for most. Ties go to fewer turns, and then to the text that's first in byte order. To waive a gap, write `profiler.waive(reason, gap.marks)`.

| A report's field | What it has |
|-|-|
| `ran`, `waived`, `open` | How many paths are of each kind. |
| `stopped` | How many washes ran out of steps, in this profiler's own runs and in each text that it has added. |
| `waivers` | Each one's `reason`, `marks` and `verdict`, in the order given. That's `:holds(count)` with how many paths it covers, or `:disproved(path)` with the lowest-numbered of them that ran. |
| `gaps` | Each one's `marks` in path order, the `path_count` that it accounts for, and the lowest-numbered of those as its `example`. |
| `remaining` | The numbers of the open paths that no listed gap accounts for, in order. The text only says how many. |

A path in a report has its `number` and its `description`.

A stopped wash's finished paths stay counted. The path that it was on isn't, so that closes no gap and disproves no waiver. The line after the totals warns of stopped washes, if there were any:

    Paths: 1 ran, 0 waived, 2 open
    !!! 505 WASHES STOPPED !!! They ran out of steps, and their last paths aren't counted, so they may have gone through a waiver or a gap.

## Costs and limits
### Washes
The demo pays 10.7% more instructions, but very short blocks and tight polling loops pay more. Twenty choices in a row, each of two instructions that may skip a third, pay 22%. A loop pays one probe each time around, which is 33% if it waits, reads a sensor and jumps, and nearly 50% if it only reads and jumps. Each probe counts as one instruction, though a loop's does three things: it counts a path, begins the next and jumps.

These are the times of bench/campaign.stet, on a machine with four cores and AVX-512. Twenty times over, it makes a profiler for the demo's controller, runs 100,000 washes with a `tune()` after the first 1,000, and describes every path that never ran.

| The washes are run by | Time | Peak memory |
|-|-|-|
| `simulate` | 0.10 s | 2.7 MB |
| `simulate`, with AVX2 only | 0.2 s | 2.7 MB |
| `simulate`, on one core | 0.32 s | 1.8 MB |
| `run`, for each wash (`--one-by-one`) | 1.6 s | 1.7 MB |

`simulate` is fast because it runs 512 washes in a batch, and that doesn't always help:
- It falls back to the speed of `run`, on each core, if a constant or a result is outside -32,768 to 32,767, a wash comes near its step limit, a few washes go on far longer than the rest, or the program has over 4,096 blocks. A program with over 2^22 paths stays on one core.
- If nearly every wash takes a long path of its own, it can be slower than `run`. On one core it took twice as long for 100 noisy loops in a row, and 70 times as long for 16 noisy choices followed by 3,000 bare jumps, which cost `run` nothing.

### Saved counts
The demo's counts make 213 KB of text, and saving and adding them takes about 2 ms. The time grows with the text, and saving needs about twice its size in memory. If all 2^20 paths of 20 choices have run, that's 356 MB of text, in 1.8 s to save and 1 s to add.

### Reports
Waivers and reports cost the washes nothing, since each report is worked out afresh from the counts. Blocks in a chain, with no way in or out between them, count as one, whatever they're called. Three things take time:
- **Many paths.** A report makes a set of paths for each mark, one at a time, and goes through the open paths for each gap that it lists. So the time grows with the paths times the branches, and the memory mostly with the paths.
- **Thousands of branches that have been taken both ways.** If gaps of one mark don't fill the list, it makes a pass over a graph of the paths for each mark that has run. That time grows with the square of those branches.
- **A high `most_gaps`.** Each gap of two marks has the graph made again, and some of those passes repeated. With 0, nothing is searched.

| Program | Paths | A report takes |
|-|-|-|
| The demo, after 100,000 washes | 15,191 | under 0.01 s |
| 20 choices in a row, after 100,000 washes | 2^20 | 0.1 s, and 35 MB |
| 24 choices, likewise | 2^24 | 2 to 3 s, and 420 MB |
| 26 choices, likewise | 2^26 | 20 s, and 1.6 GB |
| 18 choices and two chains of 1,500 blocks, likewise | 2^20 | 0.1 s, and 36 MB |
| 1,400 polling loops in a row, after 10,000 washes | 983,501 | 1 s, and 36 MB |
| The same, listing all 2,711 of its gaps | 983,501 | 22 s, and 42 MB |
| A state machine of 1,000 states with two choices each, after 100 washes | 8,002 | 0.2 s |
| The same with 8,000 states | 64,002 | 13 s, and 80 MB |
| 1,023 nested loops, after one wash | 2^20 | 0.2 s |
| 300 nested loops that have all gone around | 90,601 | 0.1 s |
| 1,023 nested loops that have all gone around | 2^20 | 2 s, and 75 MB |
| A chain of a million blocks | 1 | 2 s, and 600 MB |

Each call of `waive` takes time that grows with the paths and the blocks too, which is about 0.02 s for 20 choices.

## What's proved, and what's tested
The paths' numbers and descriptions, the rewritten program and a report's accounting are proved. **The counts that a profiler ends up with are only tested,** whether they come from `run`, `simulate` or a saved text. So are how many stopped washes `simulate` or a text adds, the choice of a report's gaps, and that profiling is cheap.

What's proved holds for every program, before and after `tune`, but it doesn't rule out a panic, or a call that never returns. Where a rule is *checked on every call*, the profiler would panic rather than break it, and it's only tested that it never has to.

### Paths
- **Proved:** Every path has a number of its own, the numbers run from 0 with no gaps, and `path` and `number_of` undo each other. `number_of` returns none just for a route that isn't a path.
- **Proved:** `Profiler.new` fails with `TooManyPaths` exactly when the program has more paths than the limit.
- **Proved:** `describe` gives a path's beginning, blocks and ending, with each block named by the nearest label at or before it.
- **Checked on every call:** All the proofs start from the blocks and loops that `Profiler.new` finds, so it checks them. Each block has to run straight, overlap no other, be reachable, and have an exit for each place that its last instruction can go, and every loop has to be cut somewhere. That check is proved to imply all that the proofs assume of the blocks.
- **Only tested:** Blocks are cut only at a jump's target and after a jump or a halt, reachable or not, and loops are cut where NOTES.md says.

### Washes and their counts
- **Proved:** Whatever the sensors read, the rewritten program makes the same calls to the bay as the original, in the same order. It takes the same steps, and halts or runs out of them at the same point. It counts each path that it finishes under that path's number, just as a block-by-block trace does. All of this is proved for a plain interpreter.
- **Only tested:** A profiler's `run` and `simulate`, which use faster code, give that interpreter's answers.
- **Proved:** The number of stopped washes starts at 0. `run` adds 1 to it exactly when it fails, and `simulate` changes it exactly when it fails.
- **Only tested:** `simulate` adds the right number, and each call fails for just the washes that run out of steps.
- **Proved:** `tune` changes no count, number or report.
- **Only tested:** Probes are kept off the spanning tree (see below), `tune` moves them off busy edges, and profiling adds under 15% to the demo.

### Reports and waivers
These take the counts as they are, so a path "ran" if its count isn't 0.
- **Proved:** `unexercised` lists exactly the paths that never ran, in order. A report counts every path exactly once, as ran, waived or open, and its `stopped` is the profiler's number.
- **Proved:** A gap's count and example are those of the open paths that it covers and no earlier gap does, and the other open paths are in `remaining`, in order. A gap of one mark covers no path that ran.
- **Checked on every call:** A gap of two marks covers no path that ran.
- **Proved:** A waiver is shown as holding exactly when no path that it covers ran, and otherwise with the lowest-numbered that did.
- **Proved:** `waive` succeeds exactly when it has marks, each name fits one block (or is from a gap), and some path has all the marks. It changes only the list of waivers, and nothing if it fails.
- **Only tested:** Gaps are found, none is missed, and the best come first. A waiver is said to cover the right number of paths, a refusal gives the right reason, and washes ignore waivers. A report's text matches its fields, and warns of stopped washes.

### Saved counts
- **Proved:** `save_counts` changes nothing. `add_counts` changes only the counts and the number of stopped washes, and nothing if it fails. It never lowers any of them, or takes one above 10^18.
- **Only tested:** A saved text is accepted and adds just what was saved, so a campaign in parts ends as it does in one go. It has the form shown above, tuned or not. A bad text is refused for the right reason, and so is any text from before an edit to the instructions.

### The builder and the simulated bay
- **Proved:** `build` fails exactly for the faults that "Writing a controller" lists, and names one that the program has. Otherwise it keeps each instruction, points each jump at its label, and leaves no way to run outside the program.
- **Proved:** In a `SimulatedBay`, two waits in a row, neither of them negative, have the same effect as one wait of their total.
- **Only tested:** Each builder call records the right instruction or label, each instruction does what the table says, and a simulated wait has the right effect.

### Pieces of the faster code
These are proved, but it's only tested that they're put together correctly.
- `run` packs a path's number and a wash's cost into one word, and they don't disturb each other while the cost fits. That it always fits is only tested.
- The range that `run` tests in place of a comparison holds just the values that satisfy it, and a comparison's opposite holds just when it doesn't.
- From the same random bits, `simulate` draws the same whole number as a `SimulatedBay`, or else notes that it may not have. That it has the same bits, and reruns the washes that are in doubt, is only tested.
- Adding up the results of `simulate`'s cores loses no count and no stopped wash.

### How the tests check
- Paths, calls and counts are compared with testing/reference.stet, and reports with report/reference_report.tests. Both are slow versions that share no logic with the profiler. The random programs have nested, tangled and endless loops, odd labels, every instruction and register, and constants at the ends of a word's range.
- test/processors.sh checks `simulate` with the machine's widest vectors, without AVX-512 and with no vectors, on 1, 2, 3 and 16 cores. It only tries the kind of processor that it runs on.
- Every kind of instruction is tried with every register, sensor, piece of equipment and comparison, and with a sample of constants and targets, and no two give the same `program` line.
- The other scripts in test/ run the demo's 100,000 washes, whole and in parts, check that large reports stay fast, and run this page's examples.
- No test checks memory, or that `simulate` is faster than `run`.

## How the code works
This is a Ball-Larus profiler. It finds a program's blocks, and cuts each loop at its *back edge*, the one that returns to its top. That leaves a graph with no cycles, whose edges get values that add up to a different number along each path. The rewritten program has one more instruction on each edge outside a spanning tree, unless there's nothing to add there, and one wherever a path ends. Those probes use a register and counters that the program's own instructions can't reach.

AGENTS.md says what each folder has, where to start reading, and how to check a change. NOTES.md has the rules that a change has to keep.
