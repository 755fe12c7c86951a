# carwash
A tiny bytecode machine for a car wash's controller, and a Ball-Larus path profiler for it. The profiler counts every acyclic route that a program takes, lists those that never ran, and reports the few gaps behind them. A loop's back edge ends one path and starts another.

Add this folder to a project with `stet add DIR local/carwash`, and then:

```stet
import local/carwash { Builder, Mark, Profiler }

fn main() {
  var code = Builder.new()
  code.label("check")
  code.sense(:r0, :dirt)
  code.jump_if(:r0, :below, 50, "rinse")
  code.label("soap")
  code.drive(:soap, 80)
  code.jump_if(:r0, :at_most, 100, "rinse")
  code.label("sensor_fault")
  code.drive(:alarm, 100)
  code.label("rinse")
  code.drive(:water, 70)
  code.halt()

  var profiler = Profiler.new(code.build())
  _ = profiler.simulate(first_seed: 0, washes: 1000, step_limit: 10_000)

  for number in profiler.unexercised() { Console.print(profiler.describe(number)) }

  profiler.waive("dirt never reads above 100", [Mark.of(:block("sensor_fault"))])
  Console.print("{profiler.report()}")
}
```

It prints the one route that no wash took. An unexercised path may be impossible to take, and the profiler doesn't say which are. Here the tester knows that it is, and waives it.

    start > check > soap > sensor_fault > rinse > halt
    Paths: 2 ran, 1 waived, 0 open

    Waivers:
      sensor_fault: dirt never reads above 100
        holds, and covers 1 path

    0 open paths remain.

If a wash's dirt ever does read 101, the report begins with `!!! 1 WAIVER DISPROVED !!!`, and shows that path under the waiver.

## The demo
demo/ profiles a conveyor wash's controller, which has 15,191 paths, over 100,000 simulated washes. Profiling adds 10.7% to their 64 million instructions, and its report puts all but 127 of the 14,389 paths that never ran down to 14 gaps. The whole run takes about 0.02 seconds.

    stet build demo/main.stet -o tmp/demo
    tmp/demo              # a summary, and the report
    tmp/demo 500 --all    # 500 washes, and every path

## The machine
There are 16 registers, `:r0` to `:r15`, of 64 bits. Each run is one wash, and starts with them all 0. A value is a whole number or a register, written as `Register.r1`.

| Builder call | What it does |
|-|-|
| `set`, `add`, `subtract`, `multiply` `(register, value)` | Changes the register. Arithmetic wraps around. |
| `sense(register, sensor)` | Reads a sensor. |
| `drive(actuator, value)`, `wait(value)` | Sets a piece of equipment's level, or lets some seconds pass. |
| `label(name)`, `jump(name)` | Names the next instruction, or goes to one. |
| `jump_if(register, comparison, value, name)` | Jumps if the register `:equals`, `:differs_from`, is `:below`, `:at_most`, `:above` or `:at_least` the value. |
| `halt()` | Ends the wash. |
| `build()` | Returns the Program. It fails if a label is missing or repeated, the last instruction isn't a `halt` or a `jump`, or a jump goes to a label after that. |

`program.run(edit bay)` runs it without profiling. A bay is anything that meets the trait `Bay` in bay.stet, which also lists the sensors and the equipment. With a `step_limit`, a run that goes on longer fails with `OutOfSteps` at its next jump, unless it halts first. By default there's no limit.

## The profiler
| Call | What it does |
|-|-|
| `Profiler.new(program, path_limit)` | Numbers the paths and rewrites the program. It fails with `TooManyPaths` above the limit, which is 2^20 by default and can be up to 2^30. |
| `run(edit bay, step_limit)` | Runs one wash and counts its paths. It returns how many `steps` the program took, and how many `probes` profiling added. `a.plus(b)` adds two such costs. A wash that runs out of steps is *stopped*: the call fails with `OutOfSteps`, and reports warn of it. |
| `simulate(first_seed, washes, step_limit)` | Does what `run` would on `SimulatedBay.new(seed)` for each of that many seeds, but side by side, and on all the cores if there are enough washes. It returns the total cost. If any wash runs out of steps, the rest still run, and then it fails with `OutOfSteps`. |
| `path_count()`, `counts[number]` | Says how many paths there are, and how often one has run. |
| `unexercised()` | Lists the numbers of the paths that never ran. |
| `path(number)`, `number_of(path)` | Turns a number into its blocks, and back. |
| `describe(number)` | Writes a path with the program's labels. `tick+2` is the block that starts two instructions after `tick`. Labels are used as they are, so an odd one, such as `2`, `tick+2` or one that contains ` > `, can make two paths read alike. Their numbers and `path` still differ. |
| `waive(reason, marks)` | Strikes off the paths that have all of the marks, as long as none of them has run. It fails with a `WaiverError`, and changes nothing, if there are no marks, a name fits several blocks or none, or no path has them all. |
| `report(most_gaps)` | Returns a `Report`, with at most 20 gaps by default. `"{report}"` is its text. |
| `save_counts()`, `add_counts(text)` | Gives the counts and the number of stopped washes as text, or adds those of such a text to its own. Adding can fail with a `SavedCountsError`, and then changes nothing. |
| `tune()` | Moves the additions to the edges that the washes so far used least. Until then, it guesses from the program's shape. |
| `listing()` | Shows the rewritten program. |

The rewritten program has one more instruction to run on each edge outside a spanning tree, unless there's nothing to add there, and one wherever a path ends. They use a register and counters that the program's own instructions can't reach.

The demo pays 10.7% for that, but very short blocks and tight polling loops pay more. Twenty choices in a row, each of two instructions that may skip a third, pay 22%. A loop pays one probe each time around, which is 33% if it waits, reads a sensor and jumps, and nearly 50% if it only reads and jumps. Each probe counts as one instruction, though a back edge's counts a path, sets the path register and jumps.

To read the code, follow a program through flow.stet (blocks and back edges), numbering.stet and paths.stet (numbers), traffic.stet and placement.stet (the tree), rewrite.stet and machine.stet, the plain interpreter.

## The report
A *mark* is one part of a path's description, or a turn from one part to the next. Marks cover each path that has them all.

| Mark | Written as |
|-|-|
| `Mark.of(:start)`, `Mark.of(:again)`, `Mark.of(:halt)` | `start`, `again`, `halt` |
| `Mark.of(:block("tick+2"))` | `tick+2`. A block labeled `start` is `:block("start")`, which isn't the beginning. |
| `Mark.of(:back_to("tick"))` | `back to tick` |
| `Mark.turn(:block("await_car"), :block("abort"))` | `await_car > abort` |

A waiver holds while no path that it covers has run. Once one has, before or after it was given, it's disproved and waives nothing. A path is *waived* if a waiver that holds covers it, and *open* if it neither ran nor is waived.

A *gap* is one mark, or two, that cover some open path and no path that ran. Each accounts for the open paths that it covers and no earlier gap did. Gaps of one mark go first, and within each kind the next is the one that accounts for most. Ties go to fewer turns, and then to the text that's first in byte order. To waive a gap, write `profiler.waive(reason, gap.marks)`.

| A report's field | What it has |
|-|-|
| `ran`, `waived`, `open` | How many paths are of each kind. |
| `stopped` | How many washes ran out of steps, in this profiler's own runs and in each text that it has added. |
| `waivers` | Each one's `reason`, `marks` and `verdict`, in the order given. That's `:holds(count)` with how many paths it covers, or `:disproved(path)` with the lowest-numbered of them that ran. |
| `gaps` | Each one's `marks` in path order, the `path_count` that it accounts for, and the lowest-numbered of those as its `example`. |
| `remaining` | The numbers of the open paths that no listed gap accounts for, in order. The text only says how many. |

The path that a stopped wash was on isn't counted, so it closes no gap and disproves no waiver. If any were stopped, the line after the totals says so:

    Paths: 1 ran, 0 waived, 2 open
    !!! 505 WASHES STOPPED !!! They ran out of steps, and their last paths aren't counted, so they may have gone through a waiver or a gap.

A path in a report has its `number` and its `description`. The code is in features.stet (which paths have a mark), marks.stet (names), diagram.stet (which have two), gaps.stet and report.stet.

## Carrying counts over
A campaign can last for days and use several rigs. Each part saves its counts, and the texts can be added up in any order. With `import io`, and the `code` from the example at the top, the first day is:

```stet
var profiler = Profiler.new(code.build())
_ = profiler.simulate(first_seed: 0, washes: 1000, step_limit: 10_000)
io.save("day1.counts", profiler.save_counts())
```

That file has a line for each path that ran, in order of number:

    carwash saved counts, version 1
    program 659d845ca2f2404b
    path 1, count 505: start > check > soap > rinse > halt
    path 2, count 495: start > check > rinse > halt
    end, checksum 3445b24bba26820f

If any washes were stopped, a line such as `stopped washes 505` follows the `program` line. A text without one adds none.

The second day goes on from there, and reports on all 2,000 washes. Waivers aren't saved, so it gives its own.

```stet
var profiler = Profiler.new(code.build())
profiler.add_counts(io.read_text("day1.counts"))
_ = profiler.simulate(first_seed: 1000, washes: 1000, step_limit: 10_000)
io.save("day2.counts", profiler.save_counts())

profiler.waive("dirt never reads above 100", [Mark.of(:block("sensor_fault"))])
Console.print("{profiler.report()}")
```

A text counts each time that it's added. day2.counts has both days' washes, so adding both files would count the first day twice.

The `program` line is a hash of the program's instructions, and the checksum is a hash of the lines above it. Both are 64-bit FNV-1a, which catches accidents but not forgery. A line break in a label is written as `\n` or `\r`. The code is in saved.stet.

| A text is refused with | If |
|-|-|
| `:not_saved_counts` | It doesn't begin as saved counts do. |
| `:cut_short` | It doesn't finish with its `end` line and that line's break. |
| `:damaged` | A line has been changed, dropped or added. |
| `:other_program` | It's from a program whose instructions differ, even by a constant. Labels, the path limit and tuning can differ. |
| `:count_too_large(number)` | It would take that path's count above 10^18. |
| `:too_many_stopped` | It would take the number of stopped washes above 10^18. |

The demo's counts make 213 KB of text, and saving and adding them takes about 2 ms. The time grows with the text, and saving needs about twice its size in memory. If all 2^20 paths of 20 choices have run, that's 356 MB of text, in 1.8 s to save and 1 s to add.

## Speed
bench/campaign.stet does a tester's campaign twenty times: it makes a profiler for the demo's controller, runs 100,000 washes with a `tune()` after the first 1,000, and describes every path that never ran. These times are from a machine with four cores and AVX-512.

| The washes are run by | Time | Peak memory |
|-|-|-|
| `simulate` | 0.10 s | 2.7 MB |
| `simulate`, with AVX2 only | 0.2 s | 2.7 MB |
| `simulate`, on one core | 0.32 s | 1.8 MB |
| `run`, for each wash (`--one-by-one`) | 1.6 s | 1.7 MB |

- `run` works with any bay. It translates the rewritten program into traces, where several instructions make one op and the probes' additions are summed ahead of time (translate.stet, ops.stet, tally.stet and engine.stet). The cost that it returns still counts the rewritten program's instructions.
- `simulate` runs batches of 512 washes in the 16-bit lanes of vectors (many_washes.stet, batch.stet, group.stet and lane_bays.stet). It gives the same answers at the speed of `run`, on each core, where a batch can't be used: if a constant or a result is outside -32,768 to 32,767, a wash comes near its step limit, a few washes go on far longer than the rest, or the program has over 4,096 blocks. A program with over 2^22 paths stays on one core.
- A batch gains where its washes share paths. If nearly every wash takes a long path of its own, `simulate` can be slower than `run`. On one core it took twice as long for 100 noisy loops in a row, and 70 times as long for 16 noisy choices followed by 3,000 bare jumps, which cost `run` nothing.
- `describe` joins two pieces of text that the profiler wrote when it was made (legend.stet).

### What makes a report slow
Waivers and reports cost the washes nothing, since each report is worked out afresh from the counts. Blocks in a chain, with no way in or out between them, count as one, whatever they're called. Three things take time:
- **Many paths.** A report makes a set of paths for each mark, one at a time, and goes through the open paths for each gap that it lists. So the time grows with the paths times the branches, and the memory mostly with the paths.
- **Thousands of branches that have been taken both ways.** If gaps of one mark don't fill the list, it makes a pass over a graph of the paths for each mark that has run. That time grows with the square of those branches.
- **A high `most_gaps`.** Each gap of two marks has the graph made again, and some of those passes repeated. With 0, nothing is searched.

| Program | Paths | A report takes |
|-|-|-|
| The demo, after 100,000 washes | 15,191 | under 0.01 s |
| 20 choices in a row, after 100,000 washes | 2^20 | 0.1 s, and 35 MB |
| 24 choices, likewise | 2^24 | 2 to 3 s, and 420 MB |
| 26 choices, likewise | 2^26 | 20 s, and 1.6 GB |
| 18 choices and two chains of 1,500 blocks, likewise | 2^20 | 0.1 s, and 36 MB |
| 1,400 polling loops in a row, after 10,000 washes | 983,501 | 1 s, and 36 MB |
| The same, listing all 2,711 of its gaps | 983,501 | 22 s, and 42 MB |
| A state machine of 1,000 states with two choices each, after 100 washes | 8,002 | 0.2 s |
| The same with 8,000 states | 64,002 | 13 s, and 80 MB |
| 1,023 nested loops, after one wash | 2^20 | 0.2 s |
| 300 nested loops that have all gone around | 90,601 | 0.1 s |
| 1,023 nested loops that have all gone around | 2^20 | 2 s, and 75 MB |
| A chain of a million blocks | 1 | 2 s, and 600 MB |

Each call of `waive` takes time that grows with the paths and the blocks too, which is about 0.02 s for 20 choices.

## What's proved, and what's tested
The paths' numbers and descriptions, the rewritten program and a report's accounting are proved. **The counts that a profiler ends up with are only tested,** whether they come from `run`, `simulate` or a saved text. So are how many stopped washes `simulate` or a text adds, the choice of a report's gaps, and that profiling is cheap.

### Proved
These hold for every program, before and after `tune`. They don't rule out a panic, or a call that never returns. They also start from the blocks and loops that the profiler found, and finding those is partly checked on every call and partly only tested (see below). The longer lemmas are in proofs/.

**Paths** (numbering.stet, paths.stet, legend.stet and profiler.stet)
- Every path has a number of its own, the numbers run from 0 with no gaps, and `path` and `number_of` undo each other. `number_of` returns none just for a route that isn't a path.
- `Profiler.new` fails with `TooManyPaths` exactly when the program has more paths than the limit.
- `describe` gives a path's beginning, blocks and ending, with each block named by the nearest label at or before it.

**The rewritten program** (proved.stet, rewrite.stet and placement.stet)
- Whatever the sensors read, it makes the same calls to the bay as the original, in the same order. It takes the same steps, and halts or runs out of them at the same point.
- It counts each path that it finishes under that path's number, just as a block-by-block trace does.

Both are proved for the plain interpreter, an instruction at a time. A profiler's `run` and `simulate` use faster code, and it's only tested that they give the same answers.

**Reports and waivers** (report.stet, marks.stet, features.stet, gaps.stet and profiler.stet)

These take the counts as they are: a path "ran" if its count isn't 0. A wash that runs out of steps doesn't count the path that it was on, so that path closes no gap and disproves no waiver.
- `unexercised` lists exactly the paths that never ran, in order.
- A report counts every path exactly once, as ran, waived or open.
- A listed gap covers no path that ran, though for a gap of two marks that's because it's checked on every call (see below). Its count and its example are those of the open paths that it covers and no earlier gap does, and the other open paths are in `remaining`, in order. That any gaps are found, and that the best come first, is only tested.
- A waiver is shown as holding exactly when no path that it covers ran, and otherwise with the lowest-numbered that did. How many paths it's said to cover is only tested.
- `waive` succeeds exactly when it has marks, each name fits one block (or is from a gap), and some path has all the marks. It changes only the list of waivers, and nothing if it fails. Which reason it gives for a refusal is only tested, and so is that washes ignore waivers.
- `tune` changes no count, number or report.
- A report's `stopped` is the number that the profiler keeps, which starts at 0. `run` adds 1 to it exactly when it fails with `OutOfSteps`, and `simulate` changes it exactly when it fails. That `simulate` adds the right amount is only tested, and so is that either fails for just the washes that run out of steps.

What's proved of a report is its fields. Its text is only tested, and that includes the warning of stopped washes.

**Saved counts** (saved.stet and profiler.stet)
- `save_counts` changes nothing.
- `add_counts` changes only the counts and the number of stopped washes, and nothing if it fails. It never lowers any of them, or takes one above 10^18. That it accepts a saved text, adds the right amounts and refuses a bad text is only tested.

**The builder and the simulated bay** (program.stet and simulation.stet)
- `build` fails exactly for the faults that "The machine" lists, and names one that the program has. Otherwise it keeps each instruction, points each jump at its label, and leaves no way to run outside the program. That each builder call records the right instruction or label is only tested.
- In a `SimulatedBay`, two waits in a row, neither of them negative, have the same effect as one wait of their total. What a wait does is only tested.

**A few pieces of the faster code,** though not that they're put together correctly
- `run` packs a path's number and a wash's cost into one word, and they don't disturb each other while the cost fits (tally.stet). That it always fits is only tested.
- The range that `run` tests in place of a comparison holds just the values that satisfy it, and a comparison's opposite holds just when it doesn't (machine.stet and translate.stet).
- From the same random bits, `simulate` draws the same whole number as a `SimulatedBay`, or else notes that it may not have (dice.stet). That it has the same bits, and reruns the washes that are in doubt, is only tested.
- Adding up the results of `simulate`'s cores loses no count and no stopped wash (many_washes.stet).

### Checked on every call
`Profiler.new` checks the blocks that it finds against the code, and would panic if they were wrong (flow_check.stet). Each block has to run straight, overlap no other, be reachable, and have an exit for each place that its last instruction can go. Forward edges can't form a cycle. The check is proved to imply all that the proofs above assume of the blocks. That it passes for every program is only tested.

`report` checks each gap of two marks against the paths that ran before it lists it, and would panic if the gap covered one (gaps.stet). That its search never proposes such a gap is only tested.

### Only tested
reference.stet is a slow version that shares no logic with the profiler. The random programs have nested, tangled and endless loops, every instruction and register, and constants at the ends of a word's range.
- Blocks are cut only at a jump's target and after a jump or a halt, reachable or not, and loops are cut where NOTES.md says: the paths are compared with the reference's.
- `run` gives the calls, the steps and the counts that the reference and the plain interpreter do.
- `simulate` gives the counts, the cost, the stopped washes and the failure that `run` does, and its side-by-side bays behave as `SimulatedBay` does. test/processors.sh compares `simulate` with the reference on random programs, with the machine's widest vectors, without AVX-512 and with no vectors, each with 1, 2, 3 and 16 cores allowed. It only tries the kind of processor that it runs on. No test checks that `simulate` is faster than `run`, so time bench/campaign.stet after a change.
- The tree's edges have no additions, `tune` moves them off busy edges, and `describe` has its pieces for ordinary programs.
- Reports agree with reference_report.tests, a slow version that looks at one whole path at a time, on tangled programs and odd labels. It checks that each gap is the best that's left, and that none is missed. test/full_size.stet, test/large_programs.stet and test/large_reports.stet check that reports stay fast, the last on drawn loops and labels too. No test checks their memory.
- A report warns of as many stopped washes as ran out of steps without a profiler, through any mix of `run`, `simulate`, `tune` and saved texts.
- A saved text is accepted, and adds just the counts and the stopped washes that were saved, so a campaign in parts ends as it does in one go. That's tried on random programs, and on the demo's 100,000 washes in test/carried_over.stet. The text's form, that tuning doesn't change it, and which texts are refused and why, are only tested too.
- A text is refused after any edit to the program's instructions. Every kind of instruction is tried with every register, sensor, piece of equipment and comparison, and with a sample of constants and targets, and no two give the same `program` line. Drawn programs are also edited at any place.
- Each instruction does what "The machine" says.
- test/full_size.stet compares the calls and the counts over the demo's 100,000 washes, with `run` and `simulate`, and checks that profiling adds under 15%.
