// Writes a profiler's results as text that a tester can keep, and reads such a text back.
//
//     carwash saved counts, version 1
//     program FINGERPRINT
//     stopped washes 12
//     path 1, count 505: start > check > soap > rinse > halt
//     end, checksum CHECKSUM
//
// The line for stopped washes is left out if there are none.
//
// Testers keep these texts, so an old one has to keep its meaning. Changing the form of a line, a
// program's listing or the way that paths are numbered needs a new version. Adding a kind of line
// doesn't, if a text without it means what it did, since a profiler refuses a line that it doesn't
// know as damaged. That's why a text with stopped washes is version 1 too.

import fnv

import ../program { Program }
import ./results { Results }

const heading = "carwash saved counts, version 1"
const stopped_words = "stopped washes "
const end_words = "end, checksum "

// Adding can't take a count, or the number of stopped washes, above this.
const greatest_count = 1_000_000_000_000_000_000

// Why a text was refused. `count_too_large` holds the number of the first such path.
pub type SavedCountsError =
  | not_saved_counts
  | cut_short
  | damaged
  | other_program
  | count_too_large(Int)
  | too_many_stopped

SavedCountsError is Shown {
  fn text(self) -> Text {
    match self {
      :not_saved_counts => "the text isn't saved counts"
      :cut_short => "the saved counts don't finish with their last line and its line break"
      :damaged => "the saved counts have been changed since they were saved"
      :other_program => "the counts were saved from a program with different instructions"
      :count_too_large(number) => "the text would take the count of path {number} above 10^18"
      :too_many_stopped => "the text would take the number of stopped washes above 10^18"
    }
  }
}

// What one path's line says.
pub data Entry { number: Int, count: Int }

// What a whole text says.
pub data Contents { stopped: Int, entries: List<Entry> }

// `describe` is given the number of each path that ran.
pub fn write(program: Program, results: Results, describe: fn(Int) -> Text) -> Text {
  var lines: List<Text> = [heading, program_line(program)]
  if results.stopped != 0 { lines.push("{stopped_words}{results.stopped}") }
  for number, count in results.counts {
    if count != 0 { lines.push(path_line(number, count, describe(number))) }
  }

  lines.push(end_line(lines))
  lines.join("\n") + "\n"
}

// Returns what a text says, if all of that can be added to these results.
pub fn read_to_add(text: Str, program: Program, results: Results) -> Contents
    fails SavedCountsError {
  claim if succeeds { result.can_be_added_to(results) }

  contents = read_contents(text, program, results.counts.size)
  for entry in contents.entries {
    if results.counts[entry.number] > greatest_count - entry.count {
      fail :count_too_large(entry.number)
    }
  }

  if contents.stopped > 0 and results.stopped > greatest_count - contents.stopped {
    fail :too_many_stopped
  }

  contents
}

pub spec fn Contents.can_be_added_to(self, results: Results) -> Bool {
  are_in_order(@entries, results.counts.size)
    and has_only_grown(results.stopped, results.stopped + @stopped)
    and every entry in @entries {
      has_only_grown(results.counts[entry.number], results.counts[entry.number] + entry.count)
    }
}

// No count is lost, and each that changed is within the limit.
pub spec fn have_only_grown(before: [Int], after: [Int]) -> Bool {
  after.size == before.size
    and every number, count in before { has_only_grown(count, after[number]) }
}

pub spec fn has_only_grown(before: Int, after: Int) -> Bool {
  after == before or before < after <= 1_000_000_000_000_000_000
}

// Whether each is of a path that ran, and no path has two.
spec fn are_in_order(entries: [Entry], path_count: Int) -> Bool {
  every j, entry in entries {
    0 <= entry.number < path_count
      and entry.count > 0
      and every i in 0..j { entries[i].number < entry.number }
  }
}

fn read_contents(text: Str, program: Program, path_count: Int) -> Contents fails SavedCountsError {
  claim if succeeds {
    result.stopped >= 0 and are_in_order(result.entries, path_count)
  }

  lines = checked_lines(text)
  [_, saved_from, ..] = lines else fail :damaged
  if saved_from != program_line(program) { fail :other_program }

  // Anyone can work out a checksum, so even lines that match theirs aren't trusted.
  var stopped = 0, path_lines = lines[2..]
  if path_lines.first()?.strip_prefix(stopped_words) is some(number) {
    stopped = number.to_int() else fail :damaged
    if stopped <= 0 { fail :damaged }
    path_lines = path_lines[1..]
  }

  var entries = List<Entry>(), previous = -1
  for line in path_lines {
    invariant every earlier in entries { earlier.number <= previous }

    entry = read_entry(line) else fail :damaged
    if not (previous < entry.number < path_count and entry.count > 0) { fail :damaged }
    previous = entry.number
    entries.push(entry)
  }

  Contents { stopped, entries }
}

// Returns the lines before the last, if they're all there and as they were written.
fn checked_lines(text: Str) -> List<Str> fails SavedCountsError {
  var lines = text.lines()

  // Printing a text adds an empty line to it.
  while lines.last() == "" { _ = lines.pop() }
  if lines.first() != heading {
    fail if lines is [only] and heading.starts_with(only) { :cut_short } else { :not_saved_counts }
  }

  last = lines.pop() else fail :cut_short
  if not last.starts_with(end_words) or not text.ends_with("\n") { fail :cut_short }
  if last != end_line(lines) { fail :damaged }
  lines
}

// The description is only for people. It may use other labels than this program does.
fn read_entry(line: Str) -> Entry? {
  (number, rest) = (try line.strip_prefix("path ")).cut(',')
  (count, _) = (try (try rest).strip_prefix(" count ")).cut(':')
  Entry { number: try number.to_int(), count: try count.to_int() }
}

// A path's number means something only for one program's code. The listing has all of that, and
// none of the labels or the probes.
fn program_line(program: Program) -> Text { "program {fnv.hash_64(program.listing()).hex(16)}" }

// A label can hold a line break, and what follows it mustn't pass for another line.
fn path_line(number: Int, count: Int, description: Str) -> Text {
  "path {number}, count {count}: {description.replace("\r", `\r`).replace("\n", `\n`)}"
}

fn end_line(earlier: [Str]) -> Text {
  var checksum = fnv.hash_64("")
  for line in earlier { checksum = fnv.hash_64("\n", fnv.hash_64(line, checksum)) }
  "{end_words}{checksum.hex(16)}"
}
