// Writes probes into a program's code.
//
// A probe on an edge that falls through goes between the two blocks. One on a jump becomes a detour
// after the end of the program: the jump goes to the probe, which goes on to the jump's old target.
// So a probe runs just when its edge has been taken, and costs one instruction.

import ./bytecode { Address, Instruction }
import ./flow { Block }

// `probes` has the probe, if any, for each exit of each block.
pub fn rewrite(
  code: [Instruction],
  blocks: [Block],
  probes: [List<Instruction?>],
) -> List<Instruction> {
  on_edge = probes_by_edge(blocks, probes)

  // Until the last step, every target is an index into `moved`. That has the new address of each
  // old instruction, and then of each detour.
  var rewritten = List<Instruction>(), detours = List<Instruction>(), moved = List<Address>()
  for at, original in code {
    address = Address(at)
    moved.push(Address(rewritten.size))
    if on_edge.get((address, none)) is some(count) { rewritten.push(count) }

    var instruction = original
    if original.target() is some(target) and on_edge.get((address, target)) is some(probe) {
      instruction.retarget(_ => Address(code.size + detours.size))
      detours.push(probe)
    }

    rewritten.push(instruction)
    if original.falls_through() and on_edge.get((address, address + 1)) is some(probe) {
      rewritten.push(probe)
    }
  }

  for detour in detours {
    moved.push(Address(rewritten.size))
    rewritten.push(detour)
  }

  for edit instruction in rewritten { instruction.retarget(target => moved[target]) }
  rewritten
}

// An edge is known by the address that it leaves and the one that it goes to, or none for a halt.
fn probes_by_edge(
  blocks: [Block],
  probes: [List<Instruction?>],
) -> Map<(Address, Address?), Instruction> {
  var on_edge = Map<(Address, Address?), Instruction>()
  for source, block in blocks {
    for placed in probes[source] {
      if placed is some(probe) { on_edge[(block.last, probe.target())] = probe }
    }
  }

  on_edge
}
