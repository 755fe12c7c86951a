# Notes

## Rules that must always hold
1. Profiling never changes a wash. The rewritten program reads the same sensors and gives the same commands as the original, in the same order.
2. Every path has a number of its own, the numbers run from 0 with no gaps, and a number decodes back to its path.
3. A profiler has exactly what happened in its own washes and in those of each text that it has added: how many times each path ran, as a block-by-block trace would find it, and how many washes were stopped. So a path is listed as unexercised exactly when it never ran, a report gives the number stopped and warns if there are any, and a campaign whose parts are saved and added up in any order ends with the same counts, report and saved text as if it had run in one go.
4. A program with too many paths is refused, however many it has, and no other program is.
5. Profiling is cheap. Additions go only on edges outside a spanning tree, and 100,000 washes on a controller with thousands of paths run only a modest share more instructions, which is under 15% on the demo's.
6. Speed never changes an answer. `simulate` gives the counts, the cost and the stopped washes that `run` gives for the same seeds, on any processor and any number of cores.
7. A report counts every path exactly once, as ran, waived or open. Every open path is accounted for by one gap, or remains.
8. No path that ran is covered by a listed gap, or by a waiver that's shown as holding.
9. Only running washes and adding a text change the results. Waivers and reports change no wash, count, number or list of unexercised paths. Saving changes nothing, and neither does a text that's refused. The same counts and stopped washes give the same saved text, and tuning changes neither that nor a report.
10. Counts are shared only between programs with the very same instructions, under any labels. Changing even a constant refuses a text, though the paths may look the same, because washes of the old controller would hide routes that the new one has never taken.

## Other rules
- A path is its blocks, with how it begins and ends. So a conditional jump to the very next instruction doesn't make two.
- A back edge returns to a block that a depth-first search is still inside, where the search follows the fall-through before the jump. That order decides where a loop with several ways in is cut.
- Code that no route from the first instruction reaches is on no path, so it isn't listed as unexercised. It stays in the rewritten program.
- A path's number depends only on the program's code, and not on its labels, the limit or `tune`.
- The step limit counts only the program's own instructions, and is tested at jumps, taken or not. So a profiled run stops exactly where a plain one does.
- A simulated vehicle is carried from the second that it's ready, even partway through a wait.
- A waiver names a block only as descriptions do. So a label in the middle of a block, in code that's never reached, or followed by another on the same instruction fits no block. A name that fits several blocks is refused after `back to` as well, even if only one of them begins a loop.
- A gap's marks remember which block they meant, so they're accepted as a waiver even where the same name from a tester is refused.
- A waiver's reason can be any text, and its marks can repeat. The report shows both as they were given. A waiver can't be withdrawn, and one that's given twice is listed twice.
- If two gaps tie and even read alike, their order depends only on the program's code, and the beginning `start` goes before a block with that label.
- Two saved texts in one file are refused. Windows line endings, a byte order mark and empty lines at the end make no difference.
- The limit of 10^18 is on adding only. Washes can take a count past it, and then that profiler's text can't be added anywhere, though it can still add a text that leaves that path alone. The same goes for the number of stopped washes. A text that's over both limits is refused for the path.
