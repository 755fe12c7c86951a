// Writes a path in the words of its program's labels, straight from its number.
//
// The blocks' names are joined ahead of time, in the order that paths go through them. So wherever
// a path goes from a block to the next one in that order, their names are copied together.

import ./flow { Exit }
import ./paths { Paths }
import ./program { Program }

// Many blocks can share a label. A longer name than this is written each time that it's needed,
// so that the names take memory in proportion to the program.
const longest_stored_name = 64

// A description that's longer than this has to grow as it's written.
const most_reserved = 512

// A block that has one exit has it as its first, and no number reaches its `second_value`.
data Row { first: Exit, second: Exit, second_value: Int, name_start: Size, name_end: Size }

// There's a row for each block. In `names`, each block's follows a " > ", and the last comes first.
pub type Legend { rows: List<Row>, names: Text }

pub fn Legend.of(program: Program, paths: Paths) -> Legend {
  var rows = List<Row>(), names = ""
  rows.reserve_exact(paths.blocks.size)
  for index, block in reverse paths.blocks {
    name_start = names.size
    if program.label_size(block.start) <= longest_stored_name {
      names.add(" > {program.name_of(block.start)}")
    }

    rows.push(Row {
      first: block.exits[0],
      second: block.exits[block.exits.size - 1],
      second_value: if block.exits.size > 1 { paths.exit_value(index, 1) } else { paths.count() },
      name_start,
      name_end: names.size,
    })
  }

  rows.reverse()
  Legend { rows, names }
}

// It has to be given the program and the paths that it was made of.
pub fn Legend.describe(self, program: Program, paths: Paths, number: Int) -> Text {
  require 0 <= number < paths.count()

  (entrance, after_entrance) = paths.entrance_of(number)
  var text = ""
  text.reserve(min(@names.size + 16, most_reserved))
  text.add(match entrance.beginning {
    :start => "start"
    :after_back_edge => "again"
  })

  // The names from `from` to the end of the block's own are still to be copied.
  var block = entrance.block, rest = after_entrance, from = @rows[block].name_start
  loop {
    row = @rows[block]
    if row.name_start == row.name_end {
      text.add("{@names[from..row.name_end]} > {program.name_of(paths.blocks[block].start)}")
      from = row.name_end
    }

    var exit = row.first
    if rest >= row.second_value { (exit, rest) = (row.second, rest - row.second_value) }
    match exit {
      :forward(next) => {
        if next != block - 1 {
          text.add(@names[from..row.name_end])
          from = @rows[next].name_start
        }

        block = next
      }
      :back(header) => {
        text.add("{@names[from..row.name_end]} > back to ")
        text.add(program.name_of(paths.blocks[header].start))
        return text
      }
      :halt => {
        text.add("{@names[from..row.name_end]} > halt")
        return text
      }
    }
  }
}
