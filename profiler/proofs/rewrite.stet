// What each stage of the rewrite has done.

part of rewrite

spec fn is_keyed_by_target(on_edge: EdgeProbes) -> Bool {
  every edge, probe in on_edge { probe.target() == edge.1 }
}

// Whether the map has just the probes of the first `done` blocks.
spec fn has_probes_of(
  on_edge: EdgeProbes,
  blocks: [Block],
  probes: [List<Instruction?>],
  done: Int,
) -> Bool {
  probes.size == blocks.size and every source, block in blocks {
    every edge: (Address, Address?) {
      if block.start <= edge.0 <= block.last {
        on_edge.get(edge)
          == if source < done and edge.0 == block.last {
            probe_to(probes[source], edge.1)
          } else {
            none
          }
      }
    }
  }
}

spec fn around_in(on_edge: EdgeProbes, code: [Instruction], at: Int) -> Around {
  address = Address.of(at) else return Around { before: none, on_jump: none, on_fall: none }
  Around {
    before: on_edge.get((address, none)),
    on_jump: on_edge.get((address, code.get(address)?.target())),
    on_fall: if Address.of(at + 1) is some(next) { on_edge.get((address, next)) } else { none },
  }
}

// Whether the instructions that have an address so far are written out one after another.
spec fn is_draft_of(
  code: [Instruction],
  on_edge: EdgeProbes,
  drafted: [Instruction],
  moved: [Address],
  detours: [Instruction],
) -> Bool {
  (if moved.size == 0 { drafted.size == 0 } else { moved[0] == 0 })
    and every address, start in moved {
      end = if address + 1 < moved.size { Int(moved[address + 1]) } else { drafted.size }
      is_drafted(code, address, around_in(on_edge, code, address), drafted, start, end, detours)
    }
}

spec fn is_drafted(
  code: [Instruction],
  address: Int,
  probes: Around,
  drafted: [Instruction],
  start: Int,
  end: Int,
  detours: [Instruction],
) -> Bool {
  original = code.get(address) else return false
  own = if probes.before is none { start } else { start + 1 }
  instruction = drafted.get(own) else return false
  has_probe_after = original.falls_through() and probes.on_fall is not none

  is_same = if original.target() is not none and probes.on_jump is some(probe) {
    instruction.target() is some(detour)
      and instruction == original.with_target(detour)
      and detours.get(detour - code.size) == probe
  } else {
    instruction == original
  }

  is_same
    and (probes.before is none or drafted.get(start) == probes.before)
    and (if has_probe_after {
      drafted.get(own + 1) == probes.on_fall and end == own + 2
    } else {
      end == own + 1
    })
}

spec fn is_finish_of(draft: Draft, finished: Rewritten) -> Bool {
  all = draft.code + draft.detours
  moved = finished.moved
  moved.size == draft.moved.size + draft.detours.size
    and (every address, start in draft.moved { moved[address] == start })
    and (every detour in 0..draft.detours.size {
      moved[draft.moved.size + detour] == draft.code.size + detour
    })
    and finished.code.size == all.size
    and every place, instruction in all { is_retargeted(instruction, finished.code[place], moved) }
}

spec fn is_retargeted(before: Instruction, after: Instruction, moved: [Address]) -> Bool {
  target = before.target() else return after == before
  moved.get(target) is some(new_target) and after == before.with_target(new_target)
}

proof fn finishing_moves(
  code: [Instruction],
  on_edge: EdgeProbes,
  draft: Draft,
  finished: Rewritten,
  address: Size,
) {
  require is_keyed_by_target(on_edge), address < code.size, draft.moved.size == code.size
  require is_draft_of(code, on_edge, draft.code, draft.moved, draft.detours),
    is_finish_of(draft, finished)

  claim is_moved(code, finished, address, around_in(on_edge, code, address))
}
