# Notes

## Open questions
- The spec doesn't say how many paths are too many. The default limit is 1,048,576, which takes 8 MB of counters, and a caller can choose another.
- The spec doesn't say what a modest share of instructions is. It's taken to be under 15% on the demo's controller.

## Rules that must always hold
1. Profiling never changes a wash. The rewritten program reads the same sensors and gives the same commands as the original, in the same order.
2. Every path has a number of its own, the numbers run from 0 with no gaps, and a number decodes back to its path.
3. A path's count is the number of times that it ran, as a block-by-block trace would find it. So a path is listed as unexercised exactly when it never ran.
4. A program with too many paths is refused, however many it has, and no other program is.
5. Profiling is cheap. Additions go only on edges outside a spanning tree, and 100,000 washes on a controller with thousands of paths run only a modest share more instructions.
