import random

import ../machine/machine
import ../program { Builder, Program }
import ../testing/helpers {
  choose, paths_of, programs_of_both_kinds, random_bay, soap_and_rinse, with_any_tree, with_tree,
}
import ./placement

fn rewritten_listing(program: Program) -> Text {
  paths = paths_of(program)
  bytecode.listing(with_tree(program, paths, placement.forward_edges(paths)))
}

test "a jump's probe is a detour, and a halt's comes just before it" {
  expect rewritten_listing(soap_and_rinse()).lines() == [
    "0: sense r0, dirt",
    "1: jump 10 if r0 differs_from 0",
    "2: drive soap, 1",
    "3: sense r0, dirt",
    "4: jump 11 if r0 differs_from 0",
    "5: drive water, 1",
    "6: sense r0, dirt",
    "7: jump 12 if r0 differs_from 0",
    "8: path_count 0",
    "9: halt",
    "10: path_add 4, then 3",
    "11: path_add 2, then 6",
    "12: path_restart 1, 8, then 0",
  ]
}

test "a jump to the next instruction meets the same probe whether or not it's taken" {
  var code = Builder.new()
  code.jump("header")
  code.label("body")
  choose(edit code, "header")
  code.label("header")
  code.jump("body")

  expect rewritten_listing(code.build()).lines() == [
    "0: jump 4",
    "1: sense r0, dirt",
    "2: jump 5 if r0 differs_from 0",
    "3: path_restart 0, 1, then 4",
    "4: jump 1",
    "5: path_restart 0, 1, then 4",
  ]
}

test "with any tree, the rewritten program drives the bay as the original does" (seed: u32) {
  var rng = random.new(seed)
  for program in programs_of_both_kinds(edit rng, [1, 2, 3, 5, 8, 13, 21, 34]) {
    paths = paths_of(program)
    rewritten = with_any_tree(edit rng, program, paths)

    step_limit = rng.below(200)
    var plain_bay = random_bay(edit rng)
    var probed_bay = copy plain_bay, counts = List.filled(paths.count(), 0)
    plain_steps = some(program.run(edit plain_bay, step_limit).steps) catch _ { none }
    probed_steps = some(
      machine.run(rewritten, edit probed_bay, edit counts, step_limit).steps
    ) catch _ {
      none
    }

    expect probed_bay.events == plain_bay.events
    expect probed_steps == plain_steps
  }
}
