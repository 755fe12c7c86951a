# carwash
A tiny bytecode machine for a car wash's controller, and a Ball-Larus path profiler for it. The profiler counts every acyclic route that a program takes, and lists those that never ran. A loop's back edge ends one path and starts another.

Add this folder to a project with `stet add DIR local/carwash`, and then:

```stet
import local/carwash { Builder, Profiler }

fn main() {
  var code = Builder.new()
  code.label("check")
  code.sense(:r0, :dirt)
  code.jump_if(:r0, :below, 50, "rinse")
  code.label("soap")
  code.drive(:soap, 80)
  code.jump_if(:r0, :at_most, 100, "rinse")
  code.label("sensor_fault")
  code.drive(:alarm, 100)
  code.label("rinse")
  code.drive(:water, 70)
  code.halt()

  var profiler = Profiler.new(code.build())
  _ = profiler.simulate(first_seed: 0, washes: 1000, step_limit: 10_000)

  for number in profiler.unexercised() { Console.print(profiler.describe(number)) }
}
```

It prints the one route that no wash took. An unexercised path may be impossible to take, and the profiler doesn't say which are.

    start > check > soap > sensor_fault > rinse > halt

## The demo
demo/ profiles a conveyor wash's controller, which has 15,191 paths, over 100,000 simulated washes. Profiling adds 10.7% to their 64 million instructions, and the whole run takes about 0.01 seconds.

    stet build demo/main.stet -o tmp/demo
    tmp/demo              # a summary
    tmp/demo 500 --all    # 500 washes, and every path

## The machine
There are 16 registers, `:r0` to `:r15`, of 64 bits. Each run is one wash, and starts with them all 0. A value is a whole number or a register, written as `Register.r1`.

| Builder call | What it does |
|-|-|
| `set`, `add`, `subtract`, `multiply` `(register, value)` | Changes the register. Arithmetic wraps around. |
| `sense(register, sensor)` | Reads a sensor. |
| `drive(actuator, value)`, `wait(value)` | Sets a piece of equipment's level, or lets some seconds pass. |
| `label(name)`, `jump(name)` | Names the next instruction, or goes to one. |
| `jump_if(register, comparison, value, name)` | Jumps if the register `:equals`, `:differs_from`, is `:below`, `:at_most`, `:above` or `:at_least` the value. |
| `halt()` | Ends the wash. |
| `build()` | Returns the Program. It fails if a label is missing or repeated, or the program could run past its end. |

`program.run(edit bay)` runs it without profiling. A bay is anything that meets the trait `Bay` in bay.stet, which also lists the sensors and the equipment. With a `step_limit`, a run that goes on longer fails with `OutOfSteps`. By default there's no limit.

## The profiler
| Call | What it does |
|-|-|
| `Profiler.new(program, path_limit)` | Numbers the paths and rewrites the program. It fails with `TooManyPaths` above the limit, which is 2^20 by default and can be up to 2^30. |
| `run(edit bay, step_limit)` | Runs one wash and counts its paths. It returns how many `steps` the program took, and how many `probes` profiling added. `a.plus(b)` adds two such costs. |
| `simulate(first_seed, washes, step_limit)` | Does what `run` would on `SimulatedBay.new(seed)` for each of that many seeds, but side by side and on all the cores. It returns the total cost. If any wash runs out of steps, the rest still run, and then it fails with `OutOfSteps`. |
| `path_count()`, `counts[number]` | Says how many paths there are, and how often one has run. |
| `unexercised()` | Lists the numbers of the paths that never ran. |
| `path(number)`, `number_of(path)` | Turns a number into its blocks, and back. |
| `describe(number)` | Writes a path with the program's labels. `tick+2` is the block that starts two instructions after `tick`. |
| `tune()` | Moves the additions to the edges that the washes so far used least. Until then, it guesses from the program's shape. |
| `listing()` | Shows the rewritten program. |

The rewritten program has one more instruction to run on each edge outside a spanning tree, unless there's nothing to add there, and one wherever a path ends. They use a register and counters that the program's own instructions can't reach.

To read the code, follow a program through flow.stet (blocks and back edges), numbering.stet and paths.stet (numbers), traffic.stet and placement.stet (the tree), rewrite.stet and machine.stet, the plain interpreter.

## Speed
bench/campaign.stet does a tester's campaign twenty times: it makes a profiler for the demo's controller, runs 100,000 washes with a `tune()` after the first 1,000, and describes every path that never ran. These times are from a machine with four cores and AVX-512.

| The washes are run by | Time | Peak memory |
|-|-|-|
| `simulate` | 0.10 s | 2.7 MB |
| `simulate`, with AVX2 only | 0.2 s | 2.7 MB |
| `simulate`, on one core | 0.32 s | 1.8 MB |
| `run`, for each wash (`--one-by-one`) | 1.6 s | 1.7 MB |

- `run` works with any bay. It translates the rewritten program into traces, where several instructions make one op and the probes' additions are summed ahead of time (translate.stet, ops.stet, tally.stet and engine.stet). The cost that it returns still counts the rewritten program's instructions.
- `simulate` runs batches of 512 washes in the 16-bit lanes of vectors (washes.stet, batch.stet, group.stet and bays.stet). It gives the same answers at the speed of `run`, on each core, where a batch can't be used: if a constant or a result is outside -32,768 to 32,767, a wash comes near its step limit, a few washes go on far longer than the rest, or the program has over 4,096 blocks.
- `describe` joins two pieces of text that the profiler wrote when it was made (legend.stet).

## What's proved, and what's tested
**Proved,** in numbering.stet, for any acyclic graph that it accepts: every path has a number of its own, the numbers run from 0 with no gaps, each decodes back to its path, and there are no more than the limit. That the graph is acyclic is checked on every call.

**Only tested:** everything else. That includes making the graph from a program, and naming a path's blocks. These are compared with reference.stet, a slow version that shares no logic with the profiler, on random programs with nested, tangled and endless loops:
- The numbered paths are exactly those found by walking the program, and a program is refused exactly when it has too many.
- The rewritten program makes the same calls to the bay as the original, in the same order.
- The counts, and so the unexercised paths, match a block-by-block trace.

The fast code is only tested too, against plain versions on random programs: `run` and `simulate` against the plain interpreter, the bays in lanes against `SimulatedBay`, and `describe`, which doesn't use the proved decoding for most programs, against the decoded path.

Other tests check that the tree's edges have no additions. test/full_size.stet compares the calls and the counts over the demo's 100,000 washes, with `run` and `simulate`, and checks that profiling adds under 15%.
