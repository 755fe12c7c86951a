import random

import ../program { Builder, Program }
import ../testing/helpers { choose, soap_and_rinse }
import ../testing/random_programs { random_program }

// A line for each block, in order of address. It names each exit's target by its address.
fn outline(program: Program) -> List<Text> {
  blocks = find_blocks(program.code)
  blocks.sorted_by(block => block.start).map(block => {
    exits = block.exits.map(exit => match exit {
      :forward(target) => "{blocks[target].start}"
      :back(target) => "back to {blocks[target].start}"
      :halt => "halt"
    })

    "{block.start}-{block.last}: {exits.join(", ")}"
  })
}

test "blocks end at jumps and before their targets" {
  expect outline(soap_and_rinse())
    == ["0-1: 2, 3", "2-2: 3", "3-4: 5, 6", "5-5: 6", "6-7: 8, back to 0", "8-8: halt"]
}

test "a jump to the next instruction is one edge, and dead code is left out" {
  var code = Builder.new()
  choose(edit code, "next")
  code.label("next")
  code.halt()
  code.jump("next")
  expect outline(code.build()) == ["0-1: 2", "2-2: halt"]
}

test "a back edge is one that closes a loop, whichever way it points in the code" {
  var code = Builder.new()
  code.jump("test")
  code.label("done")
  code.halt()
  code.label("body")
  code.wait(1)
  code.label("test")
  choose(edit code, "body")
  code.jump("done")
  expect outline(code.build()) == ["0-0: 3", "1-1: halt", "2-2: back to 3", "3-4: 5, 2", "5-5: 1"]
}

test "a loop with two ways in is cut once" {
  var code = Builder.new()
  choose(edit code, "b")
  code.label("a")
  code.wait(1)
  code.label("b")
  code.jump("a")
  expect outline(code.build()) == ["0-1: 2, 3", "2-2: 3", "3-3: back to 2"]
}

test "the first block comes last, and forward edges lead from it to every other" (seed: u32) {
  var rng = random.new(seed)
  size = 1 + rng.below(40)
  blocks = find_blocks(random_program(edit rng, size).code)

  expect blocks[blocks.size - 1].start == 0
  for target in 0..blocks.size - 1 {
    expect blocks[target + 1..].any(block => block.exits.has(:forward(target)))
  }
}
