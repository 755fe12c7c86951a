// Why the two washes in exactness.stet stay in step.

part of exactness

spec fn Trace.is_sound(self, paths: Paths) -> Bool {
  @block < paths.blocks.size
    and @counts.size == paths.count()
    and paths.is_prefix(@beginning, @walked, @block, @sum)
}

spec fn Trace.has_left(self, before: Trace, paths: Paths, choice: Size) -> Bool {
  exit = paths.blocks.get(before.block)?.exits.get(choice) else return false
  sum = before.sum + paths.paths_before(before.block, choice)
  is_counted = has_counted(before.counts, @counts, sum)
  match exit {
    :forward(next) =>
      @is_sound(paths) and @block == next and @sum == sum and @counts == before.counts
    :back(header) =>
      @is_sound(paths) and @block == header and @sum == restart_sum(paths, header) and is_counted
    :halt => is_counted
  }
}

spec fn has_counted(before: [Int], after: [Int], number: Int) -> Bool {
  0 <= number < before.size and after.size == before.size and every other, count in before {
    after[other] == if other == number { count + 1 } else { count }
  }
}

spec fn entrance_to(paths: Paths, header: Size) -> Int {
  1 + (paths.entrances[1..].find_where(entrance => entrance.block == header) else 0)
}

spec fn restart_sum(paths: Paths, header: Size) -> Int {
  paths.paths_before(paths.blocks.size, entrance_to(paths, header))
}

// The original is at this address in the trace's block, and the rewritten program is where that
// was moved to. Its path register is short of the trace's sum by the block's debt.
spec fn are_in_step(
  paths: Paths,
  instrumented: Instrumented,
  trace: Trace,
  address: Size,
  probed: State,
) -> Bool {
  block = paths.blocks.get(trace.block) else return false
  debt = instrumented.placement.debts.get(trace.block) else return false
  moved = instrumented.rewritten.moved.get(address) else return false
  block.start <= address <= block.last
    and probed.next == moved
    and probed.path == (trace.sum - debt).floor_mod(1 << 32)
}

// Whether the second is the first, apart from where it jumps to.
spec fn is_twin(own: Instruction, twin: Instruction) -> Bool {
  not own.is_probe() and twin == own.with_target(twin.target() else 0)
}

proof fn restarting(paths: Paths, header: Size, source: Size) {
  require source < paths.blocks.size and paths.blocks[source].exits.has(:back(header))

  spec choice = entrance_to(paths, header)

  claim 1 <= choice < paths.entrances.size and paths.entrances[choice].block == header
  claim paths.is_prefix(:after_back_edge, [], header, restart_sum(paths, header))

  prove flow_check.is_block_of(paths.code, paths.blocks, source)
  entering(paths, Size(choice))
}

// What the rewritten program has in place of one instruction of a block.
proof fn locating(paths: Paths, instrumented: Instrumented, index: Size, address: Size) {
  require instrumented.is_for(paths), index < paths.blocks.size
  require paths.blocks[index].start <= address <= paths.blocks[index].last

  spec block = paths.blocks[index]
  spec probes = instrumented.placement.probes[index]
  spec rewritten = instrumented.rewritten

  claim paths.code.get(address) is some(own)
    and rewritten.moved.get(address) is some(start)
    and rewritten.code.get(start) is some(first)
    and if own is :halt {
      address == block.last
        and block.exits == [:halt]
        and first is :path_count(_)
        and probes[0] == first
        and rewritten.code.get(start + 1) == own
    } else if address < block.last {
      own.is_straight()
        and first == own
        and rewritten.moved.get(address + 1) is some(next)
        and next == start + 1
    } else {
      last = block.exits.size - 1
      is_twin(own, first)
        and flow_check.has_exits_of(own, paths.blocks, block)
        and (not own.falls_through()
          or rewrite.leads_on(rewritten, start + 1, probes[0], address + 1))
        and if own.target() is some(target) {
          first.target() is some(place) and rewrite.leads_on(rewritten, place, probes[last], target)
        }
    }

  prove flow_check.is_block_of(paths.code, paths.blocks, index)
  prove rewrite.is_moved(
    paths.code,
    rewritten,
    address,
    rewrite.around(paths.code, address, if address == block.last { probes } else { [] }),
  )
  prove every exit in block.exits {
    exit.destination(paths.blocks) is not some(_)
      or (exit.destination(paths.blocks) is some(to) and to < paths.code.size)
  } by {
    if exit is :forward(to) | :back(to) {
      prove flow_check.is_block_of(paths.code, paths.blocks, to)
    }
  }

  prove every choice, probe in probes {
    placement.is_probe_for(paths, instrumented.placement.debts, index, choice, probe)
  }

  prove every choice, exit in block.exits {
    rewrite.probe_to(probes, exit.destination(paths.blocks)) == probes[choice]
  }

  prove paths.code[block.last] is :halt or rewrite.probe_to(probes, none) is none
}

// A halt's probe counts the trace's sum.
proof fn counting_at_halt(
  paths: Paths,
  instrumented: Instrumented,
  trace: Trace,
  address: Size,
  probed: State,
) {
  require instrumented.is_for(paths),
    trace.is_sound(paths),
    are_in_step(paths, instrumented, trace, address, probed)

  claim if instrumented.rewritten.code.get(probed.next) is some(:path_count(offset)) {
    probed.path +% u32.wrap(offset) == trace.sum < trace.counts.size
      and paths.paths_before(trace.block, 0) == 0
  }

  locating(paths, instrumented, trace.block, address)
}

// After an edge and its probe, if it has one, the washes are in step again.
proof fn crossing(
  paths: Paths,
  instrumented: Instrumented,
  before: Trace,
  choice: Size,
  after: Trace,
  probed: State,
) {
  require instrumented.is_for(paths), before.is_sound(paths), after.has_left(before, paths, choice)
  require paths.blocks[before.block].exits[choice].destination(paths.blocks) is some(to)
    and rewrite.leads_on(
      instrumented.rewritten,
      probed.next,
      instrumented.placement.probes[before.block][choice],
      to,
    )
  require probed.path
    == (before.sum - instrumented.placement.debts[before.block]).floor_mod(1 << 32)

  spec start = paths.blocks[after.block].start
  spec instruction = instrumented.rewritten.code.get(probed.next)

  claim after.is_sound(paths)
    and paths.blocks[before.block].exits[choice].destination(paths.blocks) == start
  claim match instruction {
    some(:path_add(amount, next)) => after.counts == before.counts
      and are_in_step(paths, instrumented, after, start, State {
        next,
        path: probed.path +% u32.wrap(amount),
      })
    some(:path_restart(offset, path, next)) => has_counted(
      before.counts,
      after.counts,
      probed.path +% u32.wrap(offset),
    ) and are_in_step(paths, instrumented, after, start, State { next, path: u32.wrap(path) })
    else => after.counts == before.counts and are_in_step(paths, instrumented, after, start, probed)
  }

  prove flow_check.is_block_of(paths.code, paths.blocks, after.block)
  prove placement.is_probe_for(
    paths,
    instrumented.placement.debts,
    before.block,
    choice,
    instrumented.placement.probes[before.block][choice],
  )
  locating(paths, instrumented, after.block, start)
  if paths.blocks[before.block].exits[choice] is :back(header) {
    restarting(paths, header, before.block)
  }
}
