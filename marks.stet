// Marks, as a tester writes and reads them, with blocks named as descriptions name them.

import ./bytecode { Address }
import ./features { Feature, Place }
import ./paths { Paths }
import ./program { Program }

// One part of a path's description. `:block("start")` isn't the beginning `:start`.
pub type Part = start | again | block(Text) | back_to(Text) | halt

pub Part is Shown {
  fn text(self) -> Text {
    match self {
      :start => "start"
      :again => "again"
      :block(name) => name
      :back_to(name) => "back to {name}"
      :halt => "halt"
    }
  }
}

// A part, or a turn from one part to the next.
pub type Mark {
  pub readonly part: Part,
  pub readonly next: Part? = none,

  // What a report meant by it, if its names alone don't say.
  meant: Feature? = none,
}

pub Mark is Equal

pub fn Mark.of(take part: Part) -> Mark { Mark { part } }
pub fn Mark.turn(take from: Part, take to: Part) -> Mark { Mark { part: from, next: to } }

pub Mark is Shown {
  fn text(self) -> Text {
    if @next is some(next) { "{@part} > {next}" } else { "{@part}" }
  }
}

pub fn joined(marks: [Mark]) -> Text { marks.map(mark => "{mark}").join(" and ") }

// Why a waiver was refused.
pub type WaiverError = no_marks | unknown_block(Text) | ambiguous_block(Text) | covers_no_path

WaiverError is Shown {
  fn text(self) -> Text {
    match self {
      :no_marks => "a waiver needs at least one mark"
      :unknown_block(name) => "no block on any path is named {name}"
      :ambiguous_block(name) => "several blocks are named {name}"
      :covers_no_path => "no path has all of the waiver's marks"
    }
  }
}

// Turns marks into features, and back.
pub type Names {
  program: read Program,

  // Each name's block, or none if it has several.
  blocks: Map<Text, Address?>,
}

pub fn Names.of(program: Program, paths: Paths) -> Names {
  from program

  var blocks = Map<Text, Address?>()
  for block in paths.blocks {
    name = program.name_of(block.start)
    blocks[name] = if blocks.has(name) { none } else { block.start }
  }

  Names { program, blocks }
}

pub fn Names.feature_of(self, mark: Mark) -> Feature fails WaiverError {
  // A mark from another program's report may have meant a block that has another name here.
  if mark.meant is some(meant) and @by_name(meant) == (Mark { ..mark, meant: none }) {
    return meant
  }

  place = @place_of(mark.part)
  if mark.next is some(next) { :turn(place, @place_of(next)) } else { :part(place) }
}

// A mark that `feature_of` turns back into this feature, even if other blocks share its names.
pub fn Names.mark_of(self, feature: Feature) -> Mark {
  mark = @by_name(feature)
  found = some(@feature_of(mark)) catch _ { none }
  if found == feature { mark } else { Mark { ..mark, meant: feature } }
}

fn Names.by_name(self, feature: Feature) -> Mark {
  match feature {
    :part(place) => Mark.of(@part_of(place))
    :turn(from, to) => Mark.turn(@part_of(from), @part_of(to))
  }
}

fn Names.part_of(self, place: Place) -> Part {
  match place {
    :beginning(:start) => :start
    :beginning(:after_back_edge) => :again
    :block(start) => :block(@program.name_of(start))
    :ending(:back_edge(header)) => :back_to(@program.name_of(header))
    :ending(:halt) => :halt
  }
}

fn Names.place_of(self, part: Part) -> Place fails WaiverError {
  match part {
    :start => :beginning(:start)
    :again => :beginning(:after_back_edge)
    :block(name) => :block(@block_named(name))
    :back_to(name) => :ending(:back_edge(@block_named(name)))
    :halt => :ending(:halt)
  }
}

fn Names.block_named(self, name: Str) -> Address fails WaiverError {
  block = @blocks.get(name) else fail :unknown_block(name)
  block else fail :ambiguous_block(name)
}
