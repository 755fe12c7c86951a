// Writes a profiler's counts as text that a tester can keep, and adds such a text's counts back.
//
//     carwash saved counts, version 1
//     program FINGERPRINT
//     path 1, count 505: start > check > soap > rinse > halt
//     end, checksum CHECKSUM
//
// Testers keep these texts, so a change to this form, to a program's listing or to the way that
// paths are numbered needs a new version.

import fnv

import ./program { Program }

const heading = "carwash saved counts, version 1"
const end_words = "end, checksum "

// Adding can't take a count above this.
const greatest_count = 1_000_000_000_000_000_000

// Why a text was refused. `count_too_large` holds the number of the first such path.
pub type SavedCountsError =
  | not_saved_counts
  | cut_short
  | damaged
  | other_program
  | count_too_large(Int)

SavedCountsError is Shown {
  fn text(self) -> Text {
    match self {
      :not_saved_counts => "the text isn't saved counts"
      :cut_short => "the saved counts don't finish with their last line and its line break"
      :damaged => "the saved counts have been changed since they were saved"
      :other_program => "the counts were saved from a program with different instructions"
      :count_too_large(number) => "the text would take the count of path {number} above 10^18"
    }
  }
}

// What one path's line says.
data Entry { number: Int, count: Int }

// `describe` is given the number of each path that ran.
pub fn write(program: Program, counts: [Int], describe: fn(Int) -> Text) -> Text {
  var lines: List<Text> = [heading, program_line(program)]
  for number, count in counts {
    if count != 0 { lines.push(path_line(number, count, describe(number))) }
  }

  lines.push(end_line(lines))
  lines.join("\n") + "\n"
}

pub fn add(text: Str, program: Program, edit counts: [Int]) fails SavedCountsError {
  claim if fails { counts == old counts }
  claim have_only_grown(old counts, counts)

  entries = read_entries(text, program, counts.size)
  if entries.first_where(entry => counts[entry.number] > greatest_count - entry.count)
      is some(over) {
    fail :count_too_large(over.number)
  }

  for done, entry in entries {
    invariant every later in entries[done..] { counts[later.number] == (old counts)[later.number] }

    counts[entry.number] += entry.count
  }
}

// No count is lost, and each that changed is within the limit.
pub spec fn have_only_grown(before: [Int], after: [Int]) -> Bool {
  after.size == before.size and every number, count in before {
    after[number] == count or count < after[number] <= 1_000_000_000_000_000_000
  }
}

// Whether each is of a path that ran, and no path has two.
spec fn are_in_order(entries: [Entry], path_count: Int) -> Bool {
  every j, entry in entries {
    0 <= entry.number < path_count
      and entry.count > 0
      and every i in 0..j { entries[i].number < entry.number }
  }
}

fn read_entries(text: Str, program: Program, path_count: Int) -> List<Entry>
    fails SavedCountsError {
  claim if succeeds { are_in_order(result, path_count) }

  lines = checked_lines(text)
  [_, saved_from, ..] = lines else fail :damaged
  if saved_from != program_line(program) { fail :other_program }

  // Anyone can work out a checksum, so even lines that match theirs aren't trusted.
  var entries = List<Entry>(), previous = -1
  for line in lines[2..] {
    invariant every earlier in entries { earlier.number <= previous }

    entry = read_entry(line) else fail :damaged
    if not (previous < entry.number < path_count and entry.count > 0) { fail :damaged }
    previous = entry.number
    entries.push(entry)
  }

  entries
}

// Returns the lines before the last, if they're all there and as they were written.
fn checked_lines(text: Str) -> List<Str> fails SavedCountsError {
  var lines = text.lines()

  // Printing a text adds an empty line to it.
  while lines.last() == "" { _ = lines.pop() }
  if lines.first() != heading {
    fail if lines is [only] and heading.starts_with(only) { :cut_short } else { :not_saved_counts }
  }

  last = lines.pop() else fail :cut_short
  if not last.starts_with(end_words) or not text.ends_with("\n") { fail :cut_short }
  if last != end_line(lines) { fail :damaged }
  lines
}

// The description is only for people. It may use other labels than this program does.
fn read_entry(line: Str) -> Entry? {
  (number, rest) = (try line.strip_prefix("path ")).cut(',')
  (count, _) = (try (try rest).strip_prefix(" count ")).cut(':')
  Entry { number: try number.to_int(), count: try count.to_int() }
}

// A path's number means something only for one program's code. The listing has all of that, and
// none of the labels or the probes.
fn program_line(program: Program) -> Text { "program {fnv.hash_64(program.listing()).hex(16)}" }

// A label can hold a line break, and what follows it mustn't pass for another line.
fn path_line(number: Int, count: Int, description: Str) -> Text {
  "path {number}, count {count}: {description.replace("\r", `\r`).replace("\n", `\n`)}"
}

fn end_line(earlier: [Str]) -> Text {
  var checksum = fnv.hash_64("")
  for line in earlier { checksum = fnv.hash_64("\n", fnv.hash_64(line, checksum)) }
  "{end_words}{checksum.hex(16)}"
}
