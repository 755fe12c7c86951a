// Writes probes into a program's code.
//
// A probe on an edge that falls through goes between the two blocks. One on a jump becomes a detour
// after the end of the program: the jump goes to the probe, which goes on to the jump's old target.
// So a probe runs just when its edge has been taken, and costs one instruction.

part proofs/rewrite

import ../machine/bytecode { Address, Instruction }
import ./flow { Block }
import ./flow_check

// For the proofs, `moved` has the new address of each old instruction, or of its halt's probe.
pub data Rewritten { code: List<Instruction>, moved: ProofOnly<List<Address>> }

// An edge is known by the address that it leaves and the one that it goes to, or none for a halt.
type EdgeProbes = Map<(Address, Address?), Instruction>

// `probes` has the probe, if any, for each exit of each block.
pub fn rewrite(code: [Instruction], blocks: [Block], probes: [List<Instruction?>]) -> Rewritten {
  proved require flow_check.is_flow_of(code, blocks) and probes.size == blocks.size
  claim is_rewrite_of(code, blocks, probes, result)

  on_edge = probes_by_edge(blocks, probes)
  drafted = draft(code, on_edge)
  spec unfinished = drafted
  rewritten = finish(drafted)
  prove every address in 0..code.size {
    is_moved(code, rewritten, address, around_in(on_edge, code, address))
  } by {
    finishing_moves(code, on_edge, unfinished, rewritten, address)
  }

  rewritten
}

// Every target in a draft is an index into `moved`. That has the new address of each old
// instruction, and later of each detour.
data Draft { code: List<Instruction>, moved: List<Address>, detours: List<Instruction> }

fn draft(code: [Instruction], on_edge: EdgeProbes) -> Draft {
  claim result.moved.size == code.size
    and is_draft_of(code, on_edge, result.code, result.moved, result.detours)

  var rewritten = List<Instruction>(), detours = List<Instruction>(), moved = List<Address>()
  for at, original in code {
    invariant moved.size == at and is_draft_of(code, on_edge, rewritten, moved, detours)

    address = Address(at)
    moved.push(Address(rewritten.size))
    if on_edge.get((address, none)) is some(count) { rewritten.push(count) }

    var instruction = original
    if original.target() is some(target) and on_edge.get((address, target)) is some(probe) {
      instruction.retarget(_ => Address(code.size + detours.size))
      detours.push(probe)
    }

    rewritten.push(instruction)
    if original.falls_through() and on_edge.get((address, address + 1)) is some(probe) {
      rewritten.push(probe)
    }
  }

  Draft { code: rewritten, moved, detours }
}

// Puts the detours at the end, and points every jump at the place that its target has moved to.
fn finish(take draft: Draft) -> Rewritten {
  claim is_finish_of(old draft, result)

  var rewritten = take draft.code, moved = take draft.moved
  for detour in draft.detours {
    moved.push(Address(rewritten.size))
    rewritten.push(detour)
  }

  for edit instruction in rewritten { instruction.retarget(target => moved[target]) }
  Rewritten { code: rewritten, moved: proof_only(moved) }
}

fn probes_by_edge(blocks: [Block], probes: [List<Instruction?>]) -> EdgeProbes {
  proved require probes.size == blocks.size and flow_check.are_apart(blocks)
  proved require every block in blocks { block.start <= block.last }
  claim has_probes_of(result, blocks, probes, blocks.size) and is_keyed_by_target(result)

  var on_edge = EdgeProbes()
  for source, block in blocks {
    // No two blocks end at one address, so none replaces another's probes.
    invariant has_probes_of(on_edge, blocks, probes, source) and is_keyed_by_target(on_edge)

    spec before = on_edge
    for choice, placed in probes[source] {
      invariant every edge: (Address, Address?) {
        on_edge.get(edge)
          == if edge.0 == block.last {
            probe_to(probes[source][..choice], edge.1)
          } else {
            before.get(edge)
          }
      }

      if placed is some(probe) { on_edge[(block.last, probe.target())] = probe }
    }
  }

  on_edge
}

// The claims above are written in terms of these definitions.

// Whether each instruction of each block has its place in the new code, among its probes.
pub spec fn is_rewrite_of(
  code: [Instruction],
  blocks: [Block],
  probes: [List<Instruction?>],
  rewritten: Rewritten,
) -> Bool {
  rewritten.moved.size >= code.size > 0
    and rewritten.moved[0] == 0
    and probes.size == blocks.size
    and every source, block in blocks {
      every address in block.start..block.last + 1 {
        is_moved(
          code,
          rewritten,
          address,
          around(code, address, if address == block.last { probes[source] } else { [] }),
        )
      }
    }
}

// The probes that run just before an instruction, after it jumps, and after it falls through.
pub spec data Around { before: Instruction?, on_jump: Instruction?, on_fall: Instruction? }

pub spec fn around(code: [Instruction], address: Int, probes: [Instruction?]) -> Around {
  Around {
    before: probe_to(probes, none),
    on_jump: probe_to(probes, code.get(address)?.target()),
    on_fall: if Address.of(address + 1) is some(next) { probe_to(probes, next) } else { none },
  }
}

// The one of a block's probes that goes on to this address.
pub spec fn probe_to(probes: [Instruction?], to: Address?) -> Instruction? {
  last = probes.last() else return none
  if last is some(probe) and probe.target() == to {
    probe
  } else {
    probe_to(probes[..probes.size - 1], to)
  }
}

pub spec fn is_moved(
  code: [Instruction],
  rewritten: Rewritten,
  address: Int,
  probes: Around,
) -> Bool {
  original = code.get(address) else return false
  start = rewritten.moved.get(address) else return false
  own = if probes.before is none { Int(start) } else { start + 1 }
  instruction = rewritten.code.get(own) else return false

  is_same = if original.target() is some(target) {
    instruction.target() is some(new_target)
      and instruction == original.with_target(new_target)
      and (target >= code.size or leads_on(rewritten, new_target, probes.on_jump, target))
  } else {
    instruction == original
  }

  is_same
    and (probes.before is none or rewritten.code.get(start) == probes.before)
    and (not original.falls_through()
      or address + 1 == code.size
      or leads_on(rewritten, own + 1, probes.on_fall, address + 1))
}

// Whether a run that's at this place runs the probe, if any, and then the old instruction `to`.
pub spec fn leads_on(rewritten: Rewritten, place: Int, probe: Instruction?, to: Int) -> Bool {
  next = rewritten.moved.get(to) else return false
  if probe is some(placed) {
    rewritten.code.get(place) == placed.with_target(next)
  } else {
    place == next
  }
}
