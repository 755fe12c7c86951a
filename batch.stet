// Runs hundreds of simulated washes side by side, one in each lane.
//
// In one pass, every wash that's still going runs one path. The pass goes through the blocks in
// the order that paths do, and runs each one once, for all the lanes that have come to it. Then it
// follows the lanes again, in crowds that went the same way, to run the probes and count each path.
//
// A lane holds only small numbers, and keeps no count of its steps. A batch gives up if that could
// matter, and its washes then have to be run one at a time.

import masks

import ./bays { Bays }
import ./bytecode { Instruction, Operand, Register }
import ./lanes { Lane, Mask, Row, assign, lane_count, lanes_where, row_of }
import ./machine { Cost }
import ./routes { Stage }

const most_groups = 16
pub const batch_size = most_groups * lane_count

// A unit of effort takes about as long as a step of one wash on its own does. Each group that runs
// an instruction takes one, and these come on top, however few washes are left.
const effort_of_a_block = 12
const effort_of_an_instruction = 4

type GroupCount = Int where 0 <= it <= most_groups
type BatchSize = Int where 1 <= it <= batch_size

// The washes that share a vector.
type Group { registers: [Row; Register.all.size], bays: Bays }

// Some of a batch's washes, as a mask for each group.
type Crowd = [Mask; most_groups]

const nobody: Crowd = [0; most_groups]

// The washes that begin a pass at this block, and their path register.
data Start { crowd: Crowd, block: u32, path: Int }

// Washes that have gone the same way so far in this pass, and are now leaving a block.
data Trail { crowd: Crowd, block: u32, choice: u8, path: Int, cost: Cost }

// What a pass ran in all, and the most steps that any one wash took in it.
data Pass { cost: Cost, longest: Int }

// Only its memory is kept from one run to the next.
pub type Batch {
  groups: List<Group> = [],

  // The washes that are still going are all in this many groups, at the start of the list.
  groups_in_use: GroupCount = 0,
  starts: List<Start> = [],
  next_starts: List<Start> = [],
  trails: List<Trail> = [],

  // For each block, the washes that are waiting to run it, and those that last took its jump.
  arrived: List<Crowd>,
  jumped: List<Crowd>,

  has_overflowed: Bool = false,
}

pub fn Batch.new(stages: [Stage]) -> Batch {
  Batch { arrived: List.filled(stages.size, nobody), jumped: List.filled(stages.size, nobody) }
}

// Runs the washes of consecutive seeds, and counts their paths. If it gives up, it returns none and
// leaves the counts as they were.
pub fn Batch.run(
  edit self,
  stages: [Stage],
  first_seed: Int,
  washes: BatchSize,
  step_limit: Int,
  edit counts: [Int],
) -> Cost? {
  cost = @attempt(stages, first_seed, washes, step_limit, edit counts, weight: 1)

  // A second attempt goes exactly as the first did, so it can take back what that one counted.
  if cost is none {
    _ = @attempt(stages, first_seed, washes, step_limit, edit counts, weight: -1)
  }

  cost
}

fn Batch.attempt(
  edit self,
  stages: [Stage],
  first_seed: Int,
  washes: BatchSize,
  step_limit: Int,
  edit counts: [Int],
  weight: Int,
) -> Cost? {
  @admit(first_seed, washes, first_block: u32(stages.size - 1))
  var cost = Cost { steps: 0, probes: 0 }, most_steps = 0, effort = 0
  while not @starts.is_empty() {
    effort += @run_pass(stages)
    pass = @count_pass(stages, edit counts, weight)
    swap(edit @starts, edit @next_starts)
    cost = cost.plus(pass.cost)
    most_steps += pass.longest

    // Giving up throws away the work so far, so it's only for a batch that's well behind.
    is_wasteful = effort > 2 * cost.steps
    if @has_overflowed or most_steps > step_limit or is_wasteful { return none }
    @pack()
  }

  if @groups.all(group => group.bays.is_sure()) { cost } else { none }
}

fn Batch.admit(edit self, first_seed: Int, washes: BatchSize, first_block: u32) {
  group_count = washes.ceil_div(lane_count)
  @groups.truncate(group_count)
  @groups.reserve_exact(group_count - @groups.size)
  while @groups.size < group_count {
    @groups.push(Group { registers: [lanes.zeros; Register.all.size], bays: Bays.new() })
  }

  var crowd = nobody
  for index, edit group in @groups {
    for edit register in group.registers { register = lanes.zeros }
    group.bays.admit(first_seed + index * lane_count)
    crowd[index] = lanes.every_lane >> max((index + 1) * lane_count - washes, 0)
  }

  @groups_in_use = group_count
  @starts.clear()
  @starts.push(Start { crowd, block: first_block, path: 0 })
  @has_overflowed = false
}

// Once half of the lanes are free, moves the washes in the last groups into them.
simd fn Batch.pack(edit self) {
  var going = nobody
  for start in @starts { going = either(going, start.crowd) }
  needed = size_of(going).ceil_div(lane_count)
  if needed * 2 > @groups_in_use { return }

  var to_group = 0
  for edit start in @starts {
    for from_group in needed..@groups_in_use {
      var leaving = u64(replace(edit start.crowd[from_group], 0))
      while leaving != 0 {
        while going[to_group] == lanes.every_lane { to_group += 1 }
        (to, from) = ((~going[to_group]).trailing_zeros(), masks.first_set_bit(leaving))
        @groups.edit_two(to_group, from_group, (group, other) => group.copy_lane(to, other, from))
        going[to_group] |= u32(1) << to
        start.crowd[to_group] |= u32(1) << to
        leaving = masks.clear_first_set_bit(leaving)
      }
    }
  }

  @groups_in_use = needed
}

inline fn Group.copy_lane(edit self, to: Lane, other: Group, from: Lane) {
  for register in 0..Register.all.size {
    @registers[register][to] = other.registers[register][from]
  }

  @bays.copy_lane(to, other.bays, from)
}

// Runs one path of each wash, and finds where the next ones start. Returns a measure of its effort.
simd fn Batch.run_pass(edit self, stages: [Stage]) -> Int {
  @next_starts.clear()
  var first = 0
  for start in @starts {
    @arrived[start.block] = start.crowd
    first = max(first, start.block)
  }

  var effort = first
  for block in reverse 0..=first {
    crowd = @arrived[block]
    if is_empty(crowd) { continue }
    @arrived[block] = nobody

    stage = stages[block]
    effort += effort_of_a_block
      + stage.instructions.size * (effort_of_an_instruction + @groups_in_use)
    var jumped = nobody
    for instruction in stage.instructions {
      execute(instruction, edit @groups[..@groups_in_use], crowd, edit jumped, edit @has_overflowed)
    }

    @jumped[block] = jumped
    @send(stage.ways[0].to, without(crowd, jumped))
    @send(stage.ways[1].to, jumped)
  }

  effort
}

inline fn Batch.send(edit self, to: routes.Destination, crowd: Crowd) {
  match to {
    :forward(block) => @arrived[block] = either(@arrived[block], crowd)
    :back(_, _) if is_empty(crowd) => {}
    :back(header, path) => {
      if edit @next_starts.first_where(start => start.block == header) is some(start) {
        start.crowd = either(start.crowd, crowd)
      } else {
        @next_starts.push(Start { crowd, block: header, path })
      }
    }
    :halt => {}
  }
}

// Adds `weight` to a path's count for each wash that took it in the last pass.
simd fn Batch.count_pass(edit self, stages: [Stage], edit counts: [Int], weight: Int) -> Pass {
  var pass = Pass { cost: Cost { steps: 0, probes: 0 }, longest: 0 }
  for start in @starts {
    var crowd = start.crowd
    var block = start.block
    var path = start.path
    var cost = Cost { steps: 0, probes: 0 }
    loop {
      var choice: u8 = 0
      if stages[block].has_branch {
        jumped = both(crowd, @jumped[block])
        stayed = without(crowd, jumped)
        if is_empty(stayed) {
          choice = 1
        } else if not is_empty(jumped) {
          @trails.push(Trail { crowd: jumped, block, choice: 1, path, cost })
          crowd = stayed
        }
      }

      way = stages[block].ways[choice]
      path += way.addition
      cost = cost.plus(way.cost)
      if way.to is :forward(next) {
        block = next
        continue
      }

      washes = size_of(crowd)
      counts[path] += weight * washes
      pass.cost = pass.cost.plus(Cost { steps: cost.steps * washes, probes: cost.probes * washes })
      pass.longest = max(pass.longest, cost.steps)

      trail = @trails.pop() else break
      (crowd, block, path, cost) = (trail.crowd, trail.block, trail.path, trail.cost)
    }
  }

  pass
}

// Runs an instruction for the crowd. A conditional jump says in `jumped` which washes take it.
inline fn execute(
  instruction: Instruction,
  edit groups: [Group],
  crowd: Crowd,
  edit jumped: Crowd,
  edit has_overflowed: Bool,
) {
  match instruction {
    :set(register, value) => {
      for_each(
        edit groups,
        value,
        (index, edit group, values) => assign(
          edit group.registers[Int(register)],
          crowd[index],
          values,
        ),
      )
    }
    :add(register, value) =>
      has_overflowed |= calculate(edit groups, crowd, register, value, (a, b) => a + b)
    :subtract(register, value) =>
      has_overflowed |= calculate(edit groups, crowd, register, value, (a, b) => a - b)
    :multiply(register, value) =>
      has_overflowed |= calculate(edit groups, crowd, register, value, (a, b) => a * b)
    :sense(register, sensor) => {
      for index, edit group in groups {
        readings = group.bays.sense(crowd[index], sensor)
        assign(edit group.registers[Int(register)], crowd[index], readings)
      }
    }
    :drive(actuator, level) => {
      for_each(
        edit groups,
        level,
        (index, edit group, levels) => group.bays.drive(crowd[index], actuator, levels),
      )
    }
    :wait(seconds) => {
      for_each(
        edit groups,
        seconds,
        (index, edit group, times) => group.bays.wait(crowd[index], times),
      )
    }
    :jump_if(register, comparison, value, _) => {
      holding = match comparison {
        :equals | :differs_from => compare(edit groups, register, value, (a, b) => a == b)
        :below | :at_least => compare(edit groups, register, value, (a, b) => a < b)
        :above | :at_most => compare(edit groups, register, value, (a, b) => a > b)
      }

      is_opposite = comparison is :differs_from | :at_least | :at_most
      jumped = if is_opposite { without(crowd, holding) } else { both(crowd, holding) }
    }
    else => {}
  }
}

// Calls `action` for each group, with the operand's value in each of its lanes.
inline fn for_each(edit groups: [Group], operand: Operand, action: fn(Int, edit Group, Row)) {
  match operand {
    :constant(constant) => {
      values: Row = [i16(constant); lane_count]
      for index, edit group in groups { action(index, edit group, values) }
    }
    :register(register) => {
      for index, edit group in groups {
        values = row_of(lane => group.registers[Int(register)][lane])
        action(index, edit group, values)
      }
    }
  }
}

// Returns whether any of the crowd's results was too large for its lane.
inline fn calculate(
  edit groups: [Group],
  crowd: Crowd,
  register: Register,
  value: Operand,
  operation: fn(i32, i32) -> i32,
) -> Bool {
  var overflows: Mask = 0
  for_each(edit groups, value, (index, edit group, right) => {
    edit left = group.registers[Int(register)]
    results = row_of(lane => i16.wrap(operation(left[lane], right[lane])))
    overflows |= crowd[index]
      & lanes_where(lane => operation(left[lane], right[lane]) != results[lane])
    assign(edit left, crowd[index], results)
  })

  overflows != 0
}

// Returns the lanes where the test holds, whether or not they're running it.
inline fn compare(
  edit groups: [Group],
  register: Register,
  value: Operand,
  test: fn(i16, i16) -> Bool,
) -> Crowd {
  var holding = nobody
  for_each(edit groups, value, (index, edit group, right) => {
    holding[index] = lanes_where(lane => test(group.registers[Int(register)][lane], right[lane]))
  })

  holding
}

inline fn combine(a: Crowd, b: Crowd, operation: fn(Mask, Mask) -> Mask) -> Crowd {
  var crowd = nobody
  for index in 0..most_groups { crowd[index] = operation(a[index], b[index]) }
  crowd
}

inline fn both(a: Crowd, b: Crowd) -> Crowd { combine(a, b, (x, y) => x & y) }
inline fn either(a: Crowd, b: Crowd) -> Crowd { combine(a, b, (x, y) => x | y) }
inline fn without(a: Crowd, b: Crowd) -> Crowd { combine(a, b, (x, y) => x & ~y) }
inline fn is_empty(crowd: Crowd) -> Bool { masks.bitmask_x16(index => crowd[index] != 0) == 0 }

inline fn size_of(crowd: Crowd) -> Int {
  var size: u32 = 0
  for index in 0..most_groups { size += u32(crowd[index].count_ones()) }
  size
}
