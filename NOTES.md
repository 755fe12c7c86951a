# Notes

## Open questions
- The spec doesn't say how many paths are too many. The default limit is 1,048,576, which takes 8 MB of counters, and a caller can choose another.
- The spec doesn't say what a modest share of instructions is. It's taken to be under 15% on the demo's controller. The share depends on the program: a loop of two instructions pays one more each time around. Each probe counts as one instruction, though a back edge's counts a path, sets the path register and jumps.
- The spec doesn't say how a path is written out. `describe` uses labels as they are, so two paths can read the same if a label looks like another block's name, as `2` or `tick+2` can, or contains ` > `. Their numbers and `path` still differ. The alternatives are to quote such labels, or to refuse them.

## Rules that must always hold
1. Profiling never changes a wash. The rewritten program reads the same sensors and gives the same commands as the original, in the same order.
2. Every path has a number of its own, the numbers run from 0 with no gaps, and a number decodes back to its path.
3. A path's count is the number of times that it ran, as a block-by-block trace would find it. So a path is listed as unexercised exactly when it never ran.
4. A program with too many paths is refused, however many it has, and no other program is.
5. Profiling is cheap. Additions go only on edges outside a spanning tree, and 100,000 washes on a controller with thousands of paths run only a modest share more instructions.
6. Speed never changes an answer. `simulate` gives the counts and the cost that `run` gives for the same seeds, on any processor and any number of cores. The simulation is written twice, in simulation.stet and bays.stet, so a change to one is a change to both.

## Other rules
- A path is its blocks, with how it begins and ends. So a loop's first pass and its later ones are different paths, and a conditional jump to the very next instruction doesn't make two.
- A back edge returns to a block that a depth-first search is still inside, where the search follows the fall-through before the jump. That order decides where a loop with several ways in is cut.
- Code that no route from the first instruction reaches is on no path, so it isn't listed as unexercised. It stays in the rewritten program.
- A path's number depends only on the program's code, and not on its labels, the limit or `tune`.
- The step limit counts only the program's own instructions, and is tested at jumps, taken or not. So a profiled run stops exactly where a plain one does. The paths that it finished stay counted, and the one that it was on isn't.
- A simulated vehicle is carried from the second that it's ready, even partway through a wait. So dividing a wait in two changes no reading.
