import ../testing/helpers { soap_and_rinse }
import ./flow

type Damage =
  | no_blocks
  | late_start
  | past_the_end
  | across_a_jump
  | lost_exit
  | extra_exit
  | swapped_exits
  | wrong_target
  | uncut_loop
  | needless_cut
  | early_halt

// The blocks are 8-8, 6-7, 5-5, 3-4, 2-2 and 0-1.
test "the check refuses blocks that differ from the program in any way" {
  code = soap_and_rinse().code
  var blocks = flow.find_blocks(code)
  match each(Damage.all) {
    :no_blocks => blocks.clear()
    :late_start => blocks[5].start = 1
    :past_the_end => blocks[0].last = 9
    :across_a_jump => blocks[5] = Block { start: 0, last: 2, exits: [:forward(3)] }
    :lost_exit => blocks[5].exits = [:forward(4)]
    :extra_exit => blocks[4].exits.push(:forward(0))
    :swapped_exits => blocks[5].exits.reverse()
    :wrong_target => blocks[5].exits[1] = :forward(1)
    :uncut_loop => blocks[1].exits[1] = :forward(5)
    :needless_cut => blocks[5].exits[1] = :back(3)
    :early_halt => blocks[4].exits = [:halt]
  }

  expect not passes(code, blocks)
}

test "it refuses a block that overlaps another, and one that nothing leads to" {
  halt = Block { start: 2, last: 2, exits: [:halt] }
  branch = Block { start: 0, last: 0, exits: [:forward(1), :forward(0)] }
  code: List<Instruction> = [:jump_if(:r0, :equals, :constant(0), 2), :wait(:constant(1)), :halt]
  expect passes(code, [halt, Block { start: 1, last: 1, exits: [:forward(0)] }, branch])
  expect not passes(code, [halt, Block { start: 1, last: 2, exits: [:halt] }, branch])

  expect not passes([:halt, :halt, :halt], [halt, Block { start: 0, last: 0, exits: [:halt] }])
}
