# Reviews

## 2027-01-06, at 8969fed
**No bug was found.**

### What was tried
All of it went through a separate program that had added the package with `stet add`.
- About 29,900 random programs were compared with a model in Python that was written for this review. They had tangled and endless loops, blocks of up to 600 instructions, constants at the ends of a word's range, odd labels, and step limits from -1 to 40,000. Each was split between two rigs, tuned, saved and added up. The paths, the refusal one below their number, the calls to the bay, the steps, the counts and the report's whole text, with waivers and tied gaps, all agreed.
- On the same programs, `simulate` agreed with `run`, for 0 to 5,000 washes and for seeds at both ends of an Int.
- Saved text was cut at every byte, edited, given twice in one file, given a note before or after it, and kept with Windows line endings and a byte order mark. It also went through a file with labels that were empty, 100,000 bytes long, or held line breaks, a NUL or a false `end` line. Each was added exactly, or refused with the counts unchanged. The 60th doubling was refused.
- A program with 2^30 paths was simulated, tuned, saved and added back, in 2 s or less for each. No report was tried at that size. One with 2^200 paths was refused. State machines, switches in a row, polling loops and 5,000 guards were timed.

### For the owner to decide
README.md or NOTES.md names each of these, so none is counted as a bug. They're listed because they could hurt a tester, the worst first.

1. **A report can take many minutes within the default path limit.** Take 1,400 loops in a row, each of which waits, reads the water pressure and goes around while that's below 90. After 10,000 washes, which took 0.4 s, `report()` hadn't returned in 7 minutes, and was stopped. It took 2.8 s for 400 such loops, and 0.05 s for 100. Few paths are no protection: a state machine of 1,000 states, with two choices in each, has 16,004, and its report took 17 s. `report(0)` gives the totals and the waivers at once. Are controllers this large expected?
2. **A waiver can hold though its block has run,** if that was on the last path of a wash that ran out of steps. Build `poll: add r0, 1; jump_if r0 below 5, next; fault: drive alarm, 100; next: jump poll`, waive `fault`, and run one wash with a step limit of 15. The alarm is driven, and the report says "holds, and covers 2 paths". The run does fail with `OutOfSteps`, but neither a report nor a saved text says that a wash was stopped. Should they?
3. **Any change to a controller ends its campaign.** In the README's example, changing the water's level from 70 to 71 has day1.counts refused, though the paths are the same. This is the open question in NOTES.md.
4. **A polling loop costs more than the demo's 10.7%.** A loop that waits for the car and then 12 choices make 8,194 paths. Over 100,000 washes profiling added 28%, and 26% after `tune`. Is that still the "modest share" of SPEC.md?
5. **`simulate` can be slower than `run`.** For 16 noisy choices and then 3,000 bare jumps, 100,000 washes took 0.66 s on four cores, against 0.04 s by `run` on one.
6. **A profiler can save a text that nothing will add.** With a count of 10^18, one more wash on that path gives a text that even a fresh profiler refuses, and `save_counts` gives no warning. Only adding can get a count that high.

## 2027-01-06, a second review, at 33468cf
**One bug was found, in how long a report takes. No answer was wrong.**

### The bug: a space in a chain's labels turns a report of 0.1 s into over two minutes
This controller has 18 choices and then two chains of blocks, which make 2^20 paths, so it's within the default limit. One chain's blocks are labeled `soap`, `soap 1`, `soap 2` and so on, and the other's `wax`, `wax 1`, `wax 2`.

```stet
import local/carwash { Builder, Comparison, Profiler }

fn main() {
  var code = Builder.new()
  for choice in 0..18 {
    code.sense(:r1, :brush_load)
    code.jump_if(:r1, :below, 17, "after{choice}")
    code.wait(1)
    code.label("after{choice}")
  }

  code.sense(:r0, :dirt)
  for (name, comparison) in [("soap", Comparison.below), ("wax", :at_least)] {
    code.jump_if(:r0, comparison, 50, "past_{name}")
    code.label(name)
    for step in 1..=1500 {
      code.jump("{name} {step}")
      code.label("{name} {step}")
      code.wait(1)
    }

    code.label("past_{name}")
  }

  code.halt()
  var profiler = Profiler.new(code.build())
  _ = profiler.simulate(0, 100_000)
  start = Clock.monotonic()
  gaps = profiler.report().gaps
  Console.print("{gaps.size} gaps in {Clock.monotonic() - start}")
}
```

**The right answer** is its two gaps in well under a second. README.md's "What makes a report slow" says that "Blocks in a chain, with no way in or out between them, count as one", and makes no exception for labels. So this is 20 choices in a row, for which it gives 0.15 to 0.3 s and 35 MB. With `"{name}_{step}"` for the labels, the same instructions do take 0.1 s and 36 MB.

**What it did:** the report took 136 s, and the program used 754 MB. It takes chains of over a thousand blocks to lose minutes, but shorter ones are slowed too, and so is a program with only four paths.

| Choices | Steps in each chain | Paths | Labeled as `soap 1` | Labeled as `soap_1` |
|-|-|-|-|-|
| 18 | 100 | 2^20 | 1.6 s, 61 MB | not timed |
| 18 | 300 | 2^20 | 7.8 s, 126 MB | not timed |
| 18 | 1,500 | 2^20 | 136 s, 754 MB | 0.1 s, 36 MB |
| 0 | 3,000 | 4 | 9.2 s, 1.3 GB | 0.005 s |

This isn't the first review's limit 1, which comes from many branches, and which README.md warns of.

### What else was tried
These are things that the first review doesn't list. All but the demo went through a separate program that had added the package, and none went wrong.
- **The listing.** For 3,000 random programs, before and after `tune`, an interpreter in Python ran the text of `listing()`. Its counts, steps and probes were those of `run`. The edges with no addition always joined all the reachable code, so the additions were outside a spanning tree. Tuning never made the same washes cost more.
- **A long campaign.** `simulate` and `run` gave the same counts and cost for 200 million of the demo's washes. The demo also finished 2 billion, at the same 10.7%.
- **A rig's own bay,** which reads a file, prints and sleeps during a wash, gave the counts that `simulate` does. So did eight rigs in tasks at the same time, each of which ran a wash, tuned, simulated and saved, once their texts were added up. A caller sees the reason for a refused text or waiver, and so does the log if `main` fails.
- **Different builds.** A plain build, `--dev`, `--no-avx512` and a release printed the same saved texts and report, with seeds near the top of an Int and counts doubled 40 times. No other processor was tried, and neither was JavaScript or Wasm.
- **The README's three samples** ran as written, and gave the output and the day1.counts that it shows. Saving all 2^20 paths of 20 choices took 799 MB for 357 MB of text, which is about what it says.
- **Every gap as a waiver,** with `most_gaps` at a million, on the demo and on 20 choices. Each was accepted, and they left open just the paths that had remained.
- **The demo's arguments.** It refused 0, -1, `1e3`, the largest Int, two numbers and a byte that isn't text, each with its usage line.
