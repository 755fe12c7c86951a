// Writes a profiler's counts as text that a tester can keep.
//
//     carwash saved counts, version 1
//     program FINGERPRINT
//     path 1, count 505: start > check > soap > rinse > halt
//     end, checksum CHECKSUM
//
// Testers keep these texts, so a change to this form, to a program's listing or to the way that
// paths are numbered needs a new version.

import fnv

import ./program { Program }

const heading = "carwash saved counts, version 1"

// `describe` is given the number of each path that ran.
pub fn write(program: Program, counts: [Int], describe: fn(Int) -> Text) -> Text {
  var lines: List<Text> = [heading, program_line(program)]
  for number, count in counts {
    if count != 0 { lines.push(path_line(number, count, describe(number))) }
  }

  lines.push(end_line(lines))
  lines.join("\n") + "\n"
}

// A path's number means something only for one program's code. The listing has all of that, and
// none of the labels or the probes.
fn program_line(program: Program) -> Text { "program {fnv.hash_64(program.listing()).hex(16)}" }

// A label can hold a line break, and what follows it mustn't pass for another line.
fn path_line(number: Int, count: Int, description: Str) -> Text {
  "path {number}, count {count}: {description.replace("\r", `\r`).replace("\n", `\n`)}"
}

fn end_line(earlier: [Text]) -> Text {
  var checksum = fnv.hash_64("")
  for line in earlier { checksum = fnv.hash_64("\n", fnv.hash_64(line, checksum)) }
  "end, checksum {checksum.hex(16)}"
}
