// Marks, as a tester writes and reads them, with blocks named as descriptions name them.

import ../machine/bytecode { Address }
import ../profiler/flow { Block }
import ../profiler/paths { Paths }
import ../program { Program }
import ./features { Feature, Place, has_feature }

// One part of a path's description. `:block("start")` isn't the beginning `:start`.
pub type Part = start | again | block(Text) | back_to(Text) | halt

pub Part is Shown {
  fn text(self) -> Text {
    match self {
      :start => "start"
      :again => "again"
      :block(name) => name
      :back_to(name) => "back to {name}"
      :halt => "halt"
    }
  }
}

// A part, or a turn from one part to the next.
pub type Mark {
  pub readonly part: Part,
  pub readonly next: Part? = none,

  // What a report meant by it, if its names alone don't say.
  meant: Feature? = none,
}

pub Mark is Equal

pub fn Mark.of(take part: Part) -> Mark { Mark { part } }
pub fn Mark.turn(take from: Part, take to: Part) -> Mark { Mark { part: from, next: to } }

pub Mark is Shown {
  fn text(self) -> Text {
    if @next is some(next) { "{@part} > {next}" } else { "{@part}" }
  }
}

// What's written between the marks of a gap or a waiver.
pub const joint = " and "

pub fn joined(marks: [Mark]) -> Text { marks.map(mark => "{mark}").join(joint) }

// Why a waiver was refused.
pub type WaiverError = no_marks | unknown_block(Text) | ambiguous_block(Text) | covers_no_path

WaiverError is Shown {
  fn text(self) -> Text {
    match self {
      :no_marks => "a waiver needs at least one mark"
      :unknown_block(name) => "no block on any path is named {name}"
      :ambiguous_block(name) => "several blocks are named {name}"
      :covers_no_path => "no path has all of the waiver's marks"
    }
  }
}

// Turns marks into features, and back.
pub type Names {
  program: read Program,
  paths: ProofOnly<Paths>,

  // Each name's block, or none if it has several.
  blocks: Map<Text, Address?>,
}
  claim has_names_of(@blocks, @program, @paths.blocks)

pub fn Names.of(program: Program, paths: Paths) -> Names {
  from program
  claim result.is_for(program, paths)

  var blocks = Map<Text, Address?>()
  for done, block in paths.blocks {
    invariant has_names_of(blocks, program, paths.blocks[..done])

    name = program.name_of(block.start)
    blocks[name] = if blocks.has(name) { none } else { block.start }
  }

  Names { program, paths: proof_only(paths), blocks }
}

pub fn Names.feature_of(self, mark: Mark) -> Feature fails WaiverError {
  claim fails == (@meaning(mark) is none)
  claim if succeeds { @meaning(mark) == result }

  // A mark from another program's report may have meant a block that has another name here.
  if mark.meant is some(meant) and @by_name(meant) == (Mark { ..mark, meant: none }) {
    return meant
  }

  place = @place_of(mark.part)
  if mark.next is some(next) { :turn(place, @place_of(next)) } else { :part(place) }
}

// A mark that `feature_of` turns back into this feature, even if other blocks share its names.
pub fn Names.mark_of(self, feature: Feature) -> Mark {
  claim @meaning(result) == feature

  mark = @by_name(feature)
  found = some(@feature_of(mark)) catch _ { none }
  if found == feature { mark } else { Mark { ..mark, meant: feature } }
}

fn Names.by_name(self, feature: Feature) -> Mark {
  claim result.meant is none and reads_as(@program, result, feature)

  match feature {
    :part(place) => Mark.of(@part_of(place))
    :turn(from, to) => Mark.turn(@part_of(from), @part_of(to))
  }
}

fn Names.part_of(self, place: Place) -> Part {
  match place {
    :beginning(:start) => :start
    :beginning(:after_back_edge) => :again
    :block(start) => :block(@program.name_of(start))
    :ending(:back_edge(header)) => :back_to(@program.name_of(header))
    :ending(:halt) => :halt
  }
}

fn Names.place_of(self, part: Part) -> Place fails WaiverError {
  claim fails == (place_named(@program, @paths, part) is none)
  claim if succeeds { place_named(@program, @paths, part) == result }

  match part {
    :start => :beginning(:start)
    :again => :beginning(:after_back_edge)
    :block(name) => :block(@block_named(name))
    :back_to(name) => :ending(:back_edge(@block_named(name)))
    :halt => :ending(:halt)
  }
}

fn Names.block_named(self, name: Str) -> Address fails WaiverError {
  block = @blocks.get(name) else fail :unknown_block(name)
  block else fail :ambiguous_block(name)
}

// The claims above, and those on a report, are written in terms of these definitions.

// Whether the number decodes to a path that has all of the marks.
pub spec fn covers(program: Program, paths: Paths, marks: [Mark], number: Int) -> Bool {
  0 <= number < paths.paths_from(paths.blocks.size) and every mark in marks {
    meaning(program, paths, mark) is some(feature) and has_feature(paths, number, feature)
  }
}

// The feature that a mark stands for, or none if one of its names doesn't fit exactly one block.
pub spec fn meaning(program: Program, paths: Paths, mark: Mark) -> Feature? {
  opaque
  if mark.meant is some(meant) and reads_as(program, mark, meant) { return meant }
  place = place_named(program, paths, mark.part) else return none
  next = mark.next else return :part(place)
  if place_named(program, paths, next) is some(to) { :turn(place, to) } else { none }
}

spec fn place_named(program: Program, paths: Paths, part: Part) -> Place? {
  match part {
    :start => :beginning(:start)
    :again => :beginning(:after_back_edge)
    :block(name) => :block(try only_block(program, paths.blocks, name))
    :back_to(name) => :ending(:back_edge(try only_block(program, paths.blocks, name)))
    :halt => :ending(:halt)
  }
}

spec fn only_block(program: Program, blocks: [Block], name: Text) -> Address? {
  fitting = blocks_named(program, blocks, name)
  if fitting.size == 1 { fitting[0].start } else { none }
}

spec fn blocks_named(program: Program, blocks: [Block], name: Text) -> [Block] {
  blocks.filter(block => program.name(block.start) == name.bytes)
}

spec fn reads_as(program: Program, mark: Mark, feature: Feature) -> Bool {
  match feature {
    :part(place) => mark.next is none and is_name_of(program, mark.part, place)
    :turn(from, to) => mark.next is some(next)
      and is_name_of(program, mark.part, from)
      and is_name_of(program, next, to)
  }
}

spec fn is_name_of(program: Program, part: Part, place: Place) -> Bool {
  match place {
    :beginning(:start) => part is :start
    :beginning(:after_back_edge) => part is :again
    :block(start) => part is :block(name) and name.bytes == program.name(start)
    :ending(:back_edge(header)) => part is :back_to(name) and name.bytes == program.name(header)
    :ending(:halt) => part is :halt
  }
}

pub spec fn Names.is_for(self, program: Program, paths: Paths) -> Bool {
  identical(@program, program) and identical(@paths, paths)
}

spec fn Names.meaning(self, mark: Mark) -> Feature? { meaning(@program, @paths, mark) }

spec fn has_names_of(named: Map<Text, Address?>, program: Program, blocks: [Block]) -> Bool {
  every name: Text {
    if named.get(name) is some(block) {
      blocks_named(program, blocks, name).size > 0 and block == only_block(program, blocks, name)
    } else {
      blocks_named(program, blocks, name).size == 0
    }
  }
}
