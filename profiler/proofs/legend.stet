// What a legend's pieces say, and what its writer has done so far.

part of legend

// The description of the path that has this number.
pub spec fn path_words(program: Program, paths: Paths, number: Int) -> [u8] {
  route = paths.route(number)
  description(program, paths.entrance_of(number).beginning, route.blocks, route.ending)
}

// The rest of a description, for the route that has this number among those from the block.
spec fn words_from(program: Program, paths: Paths, block: Size, number: Int) -> [u8] {
  route = paths.route_from(block, number)
  route_words(program, route.blocks, route.ending)
}

// Whether it has no pieces, or pieces that join into each path's description.
pub spec fn Legend.is_for(self, program: Program, paths: Paths) -> Bool {
  @heads.size == 0
    or (@covers(paths.count()) and every number in 0..paths.count() {
      @joined(number) == path_words(program, paths, number)
    })
}

// Whether the pieces are all in the text, and the heads share out the numbers below the count.
spec fn Legend.covers(self, count: Int) -> Bool {
  (if @heads.size == 0 { count == 0 } else { @heads[0].first_number == 0 })
    and (every tail in @tails { tail.start <= tail.end <= @text.size })
    and every j, head in @heads {
      end = if j + 1 < @heads.size { Int(@heads[j + 1].first_number) } else { count }
      head.piece.start <= head.piece.end <= @text.size
        and head.first_number < end <= count
        and head.first_tail + (end - head.first_number) <= @tails.size
        and every i in 0..j { @heads[i].first_number < head.first_number }
    }
}

spec fn Legend.words_in(self, piece: Piece) -> [u8] {
  if piece.start <= piece.end <= @text.size { @text.bytes[piece.start..piece.end] } else { [] }
}

spec fn Legend.tail_words(self, index: Int) -> [u8] {
  if 0 <= index < @tails.size { @words_in(@tails[index]) } else { [] }
}

spec fn Legend.joined(self, number: Int) -> [u8] {
  head = @heads.get(head_for(@heads, number)) else return []
  @words_in(head.piece) + @tail_words(head.first_tail + number - head.first_number)
}

// The last head whose first number isn't above this one, or -1 if there's none.
spec fn head_for(heads: [Head], number: Int) -> Int {
  claim -1 <= result < heads.size
  claim result < 0 or heads[result].first_number <= number
  claim every i in result + 1..heads.size { heads[i].first_number > number }

  last = heads.last() else return -1
  if last.first_number <= number {
    heads.size - 1
  } else {
    head_for(heads[..heads.size - 1], number)
  }
}

// A walk for heads writes whole descriptions, by number, and one for tails writes tails, by index.
spec fn Writer.count(self, kind: PieceKind) -> Int {
  if kind is :head { @next_number } else { @legend.tails.size }
}

spec fn Writer.words(self, kind: PieceKind, index: Int) -> [u8] {
  if kind is :head { @legend.joined(index) } else { @legend.tail_words(index) }
}

spec fn Writer.is_sound(self) -> Bool {
  @legend.covers(@next_number)
    and @legend.tails.size > 0
    and @words(:tail, 0).size == 0
    and every block, first in @first_tail_of { @has_tails(block, first) }
}

spec fn Writer.has_tails(self, block: Size, first: Int) -> Bool {
  end = first + @paths.paths_from(block)
  end <= @legend.tails.size and every index in first..end {
    @words(:tail, index) == words_from(@program, @paths, block, index - first)
  }
}

// Whether it's still sound, and all that had been written reads the same.
spec fn Writer.keeps(self, before: Writer, kind: PieceKind) -> Bool {
  @is_sound()
    and identical(@program, before.program)
    and identical(@paths, before.paths)
    and @legend.tails.size >= before.legend.tails.size
    and (if kind is :head {
      @next_number >= before.next_number
    } else {
      @next_number == before.next_number
    })
    and (every index in 0..before.legend.tails.size {
      @words(:tail, index) == before.words(:tail, index)
    })
    and every number in 0..before.next_number {
      @words(:head, number) == before.words(:head, number)
    }
}

// Whether it has added the route followed by each of the first `count` ways on from the block.
spec fn Writer.has_added(
  self,
  before: Writer,
  kind: PieceKind,
  route: [u8],
  block: Size,
  count: Int,
) -> Bool {
  first = before.count(kind)
  @keeps(before, kind) and @count(kind) == first + count and every index in first..first + count {
    @words(kind, index) == route + words_from(@program, @paths, block, index - first)
  }
}

spec fn Writer.has_added_exit(
  self,
  before: Writer,
  kind: PieceKind,
  route: [u8],
  exit: flow.Exit,
) -> Bool {
  if exit is :forward(next) {
    return @has_added(before, kind, route, next, @paths.paths_from(next))
  }

  @keeps(before, kind)
    and @count(kind) == before.count(kind) + 1
    and @words(kind, before.count(kind)) == route + ending_words(@program, @paths.ending_by(exit))
}

proof fn adding_an_exit(
  start: Writer,
  before: Writer,
  after: Writer,
  kind: PieceKind,
  route: [u8],
  block: Size,
  choice: Size,
) {
  spec paths = start.paths

  require block < start.paths.blocks.size, choice < start.paths.blocks[block].exits.size
  require start.is_sound(),
    before.has_added(start, kind, route, block, start.paths.paths_before(block, choice))
  require after.has_added_exit(
    before,
    kind,
    route + block_words(start.program, start.paths.blocks[block].start),
    start.paths.blocks[block].exits[choice],
  )

  claim after.has_added(start, kind, route, block, paths.paths_before(block, choice + 1))

  exit_has_its_share(paths, block, choice)
}
