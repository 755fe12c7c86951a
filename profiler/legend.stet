// Writes a path in the words of its program's labels.
//
// Most of the writing is done ahead of time. Each path is cut at the first block from which only a
// few go on, into a head and a tail. The paths that share a head have consecutive numbers, and the
// heads that lead to one block share its tails. So a few hundred pieces can describe thousands of
// paths, with two pieces to each.

part proofs/legend

import ../machine/bytecode { Address }
import ../program { Program }
import ./flow
import ./paths { Beginning, Ending, Paths, entrance_has_its_share, exit_has_its_share }

// A program whose pieces would take more room than this has none, and its paths are written a block
// at a time.
const bytes_for_any_program = 4096
const bytes_for_each_path = 16
const most_bytes = 8 << 20
const longest_piece = 2048

// Some of the legend's text.
data Piece { start: u32, end: u32 }

// The paths from `first_number` on begin with this piece, and take the tails from `first_tail` on.
data Head { first_number: u32, first_tail: u32, piece: Piece }

pub type Legend { text: Text = "", heads: List<Head> = [], tails: List<Piece> = [] }

// A path's beginning, the name of each of its blocks, and its ending.
pub spec fn description(
  program: Program,
  beginning: Beginning,
  blocks: [Address],
  ending: Ending,
) -> [u8] {
  opening(beginning) + route_words(program, blocks, ending)
}

spec fn opening(beginning: Beginning) -> [u8] {
  if beginning is :start { "start".bytes } else { "again".bytes }
}

spec fn route_words(program: Program, blocks: [Address], ending: Ending) -> [u8] {
  blocks.flat_map(block => block_words(program, block)) + ending_words(program, ending)
}

spec fn block_words(program: Program, block: Address) -> [u8] { " > ".bytes + program.name(block) }

spec fn ending_words(program: Program, ending: Ending) -> [u8] {
  if ending is :back_edge(header) {
    " > back to ".bytes + program.name(header)
  } else {
    " > halt".bytes
  }
}

pub fn Legend.describe(self, program: Program, paths: Paths, number: Int) -> Text {
  require 0 <= number < paths.count()
  proved require @is_for(program, paths)
  claim result == path_words(program, paths, number)

  if @heads.is_empty() { return block_by_block(program, paths.decode(number)) }

  head = @heads[@heads.partition_point(head => head.first_number <= number) - 1]
  tail = @tails[head.first_tail + (number - head.first_number)]
  (front, back) = (@text[head.piece.start..head.piece.end], @text[tail.start..tail.end])
  var text = ""
  text.reserve(front.size + back.size)
  text.add(front)
  text.add(back)
  text
}

fn block_by_block(program: Program, path: paths.Path) -> Text {
  claim result == description(program, path.beginning, path.blocks, path.ending)

  var text: Text = word_for(path.beginning)
  for block in path.blocks { add_block(edit text, program, block) }
  add_ending(edit text, program, path.ending)
  text
}

table word_for(beginning: Beginning) -> Str {
  :start           => "start"
  :after_back_edge => "again"
}

fn add_block(edit text: Text, program: Program, start: Address) {
  claim text == old text + block_words(program, start)

  text.add(" > ")
  program.write_name(start, edit text)
}

fn add_ending(edit text: Text, program: Program, ending: Ending) {
  claim text == old text + ending_words(program, ending)

  match ending {
    :halt => text.add(" > halt")
    :back_edge(header) => {
      text.add(" > back to ")
      program.write_name(header, edit text)
    }
  }
}

type PieceKind = head | tail
type OutOfRoom {}

type Writer {
  program: read Program,
  paths: read Paths,
  room: Int,

  // A block with no more paths than this begins a tail.
  few: Int,

  legend: Legend = Legend {},
  first_tail_of: Map<Size, u32> = Map(),
  next_number: Int = 0,
}

pub fn Legend.of(program: Program, paths: Paths) -> Legend {
  claim result.is_for(program, paths)

  room = min(bytes_for_any_program + bytes_for_each_path * paths.count(), most_bytes)
  var writer = Writer { program, paths, room, few: paths.count().isqrt() }

  // A head that gets all the way to its path's end takes this empty tail.
  writer.legend.tails.push(Piece { start: 0, end: 0 })
  for choice, entrance in paths.entrances {
    invariant writer.next_number == paths.paths_before(paths.blocks.size, choice)
    invariant every number in 0..writer.next_number {
      writer.words(:head, number) == path_words(program, paths, number)
    }

    proof entrance_has_its_share(paths, choice)
    var route: Text = word_for(entrance.beginning)
    writer.walk(:head, entrance.block, edit route) catch _ { return Legend {} }
  }

  take writer.legend
}

// Stores the heads or the tails that go on from the route through this block, in order of number.
fn Writer.walk(edit self, kind: PieceKind, block: Size, edit route: Text) fails OutOfRoom {
  proved require @is_sound() and block < @paths.blocks.size
  claim if succeeds {
    @has_added(old self, kind, (old route).bytes, block, @paths.paths_from(block))
      and (old route).bytes.is_prefix_of(route.bytes)
  }

  if route.size > longest_piece { fail OutOfRoom {} }
  if kind is :head and @paths.count_from(block) <= @few {
    // allow(may-not-terminate): a tail has no tails, and each block makes the route longer.
    first_tail = @tails_from(block)
    return @add_head(route, first_tail, @paths.count_from(block))
  }

  add_block(edit route, @program, @paths.blocks[block].start)
  size = route.size
  spec base = route.bytes
  for choice, exit in @paths.blocks[block].exits {
    invariant @has_added(
      old self,
      kind,
      (old route).bytes,
      block,
      @paths.paths_before(block, choice),
    )
    invariant base.is_prefix_of(route.bytes)

    spec before = self
    route.truncate(size)
    if exit is :forward(next) {
      proof exit_has_its_share(@paths, block, choice)
      @walk(kind, next, edit route)
    } else if @paths.ending_of(exit) is some(ending) {
      add_ending(edit route, @program, ending)
      match kind {
        :head => @add_head(route, first_tail: 0, path_count: 1)
        :tail => @add_tail(route)
      }
    }

    proof adding_an_exit(old self, before, self, kind, (old route).bytes, block, choice)
  }
}

// Returns where the block's tails begin.
fn Writer.tails_from(edit self, block: Size) -> u32 fails OutOfRoom {
  proved require @is_sound() and block < @paths.blocks.size
  claim if succeeds { @keeps(old self, :tail) and @has_tails(block, result) }

  if @first_tail_of.get(block) is some(first) { return first }

  first = u32(@legend.tails.size)
  var route = ""
  @walk(:tail, block, edit route)
  @first_tail_of[block] = first
  first
}

fn Writer.add_head(edit self, route: Str, first_tail: u32, path_count: Int) fails OutOfRoom {
  proved require @is_sound() and path_count > 0 and first_tail + path_count <= @legend.tails.size
  spec first = old @next_number

  claim if succeeds {
    @keeps(old self, :head)
      and @next_number == first + path_count
      and every number in first..@next_number {
        @words(:head, number) == route.bytes + (old self).words(:tail, first_tail + number - first)
      }
  }

  piece = @store(route)
  @legend.heads.push(Head { first_number: u32(@next_number), first_tail, piece })
  @next_number += path_count
}

fn Writer.add_tail(edit self, route: Str) fails OutOfRoom {
  proved require @is_sound()
  claim if succeeds {
    @keeps(old self, :tail)
      and @legend.tails.size == old @legend.tails.size + 1
      and @words(:tail, old @legend.tails.size) == route.bytes
  }

  piece = @store(route)
  @legend.tails.push(piece)
}

fn Writer.store(edit self, route: Str) -> Piece fails OutOfRoom {
  start = @legend.text.size
  if start + route.size > @room { fail OutOfRoom {} }
  @legend.text.add(route)
  Piece { start: u32(start), end: u32(start + route.size) }
}
