# Reviews

## 2027-01-06, at 8969fed
**No bug was found.**

### What was tried
All of it went through a separate program that had added the package with `stet add`.
- About 29,900 random programs were compared with a model in Python that was written for this review. They had tangled and endless loops, blocks of up to 600 instructions, constants at the ends of a word's range, odd labels, and step limits from -1 to 40,000. Each was split between two rigs, tuned, saved and added up. The paths, the refusal one below their number, the calls to the bay, the steps, the counts and the report's whole text, with waivers and tied gaps, all agreed.
- On the same programs, `simulate` agreed with `run`, for 0 to 5,000 washes and for seeds at both ends of an Int.
- Saved text was cut at every byte, edited, given twice in one file, given a note before or after it, and kept with Windows line endings and a byte order mark. It also went through a file with labels that were empty, 100,000 bytes long, or held line breaks, a NUL or a false `end` line. Each was added exactly, or refused with the counts unchanged. The 60th doubling was refused.
- A program with 2^30 paths was simulated, tuned, saved and added back, in 2 s or less for each. No report was tried at that size. One with 2^200 paths was refused. State machines, switches in a row, polling loops and 5,000 guards were timed.

### For the owner to decide
README.md or NOTES.md names each of these, so none is counted as a bug. They're listed because they could hurt a tester, the worst first.

1. **A report can take many minutes within the default path limit.** Take 1,400 loops in a row, each of which waits, reads the water pressure and goes around while that's below 90. After 10,000 washes, which took 0.4 s, `report()` hadn't returned in 7 minutes, and was stopped. It took 2.8 s for 400 such loops, and 0.05 s for 100. Few paths are no protection: a state machine of 1,000 states, with two choices in each, has 16,004, and its report took 17 s. `report(0)` gives the totals and the waivers at once. Are controllers this large expected?
2. **A waiver can hold though its block has run,** if that was on the last path of a wash that ran out of steps. Build `poll: add r0, 1; jump_if r0 below 5, next; fault: drive alarm, 100; next: jump poll`, waive `fault`, and run one wash with a step limit of 15. The alarm is driven, and the report says "holds, and covers 2 paths". The run does fail with `OutOfSteps`, but neither a report nor a saved text says that a wash was stopped. Should they?
3. **Any change to a controller ends its campaign.** In the README's example, changing the water's level from 70 to 71 has day1.counts refused, though the paths are the same. This is the open question in NOTES.md.
4. **A polling loop costs more than the demo's 10.7%.** A loop that waits for the car and then 12 choices make 8,194 paths. Over 100,000 washes profiling added 28%, and 26% after `tune`. Is that still the "modest share" of SPEC.md?
5. **`simulate` can be slower than `run`.** For 16 noisy choices and then 3,000 bare jumps, 100,000 washes took 0.66 s on four cores, against 0.04 s by `run` on one.
6. **A profiler can save a text that nothing will add.** With a count of 10^18, one more wash on that path gives a text that even a fresh profiler refuses, and `save_counts` gives no warning. Only adding can get a count that high.
