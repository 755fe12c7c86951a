// Runs hundreds of simulated washes side by side, one in each lane.
//
// In one pass, every wash that's still going runs one path. The pass goes through the blocks in
// the order that paths do, and runs each one once, for all the lanes that have come to it. Then it
// follows the lanes again, in crowds that went the same way, to run the probes and count each path.
//
// A lane holds only small numbers, and keeps no count of its steps. A batch gives up if that could
// matter, and its washes then have to be run one at a time.

import masks

import ../machine/machine { Cost }
import ./crowd { Crowd, both, either, is_empty, most_groups, nobody, size_of, without }
import ./group { Group, execute }
import ./lanes { lane_count }
import ./stages { Destination, Stage }

pub const batch_size = most_groups * lane_count

// A unit of effort takes about as long as a step of one wash on its own does. Each group that runs
// an instruction takes one, and these come on top, however few washes are left.
const effort_of_a_block = 12
const effort_of_an_instruction = 4

type GroupCount = Int where 0 <= it <= most_groups
type BatchSize = Int where 1 <= it <= batch_size

// The washes that begin a pass at this block, and their path register.
data Start { crowd: Crowd, block: u32, path: Int }

// Washes that have gone the same way so far in this pass, and are set aside at a block whose jump
// they took.
data Trail { crowd: Crowd, block: u32, path: Int, cost: Cost }

// What a pass ran in all, and the most steps that any one wash took in it.
data Pass { cost: Cost, longest: Int }

// Only its memory is kept from one run to the next.
pub type Batch {
  groups: List<Group> = [],

  // The washes that are still going are all in this many groups, at the start of the list.
  groups_in_use: GroupCount = 0,
  starts: List<Start> = [],
  next_starts: List<Start> = [],
  trails: List<Trail> = [],

  // For each block, the washes that are waiting to run it, and those that last took its jump.
  arrived: List<Crowd>,
  jumped: List<Crowd>,

  has_overflowed: Bool = false,
}

pub fn Batch.new(stages: [Stage]) -> Batch {
  Batch { arrived: List.filled(stages.size, nobody), jumped: List.filled(stages.size, nobody) }
}

// Runs the washes of consecutive seeds, and counts their paths. If it gives up, it returns none and
// leaves the counts as they were.
pub fn Batch.run(
  edit self,
  stages: [Stage],
  first_seed: Int,
  washes: BatchSize,
  step_limit: Int,
  edit counts: [Int],
) -> Cost? {
  cost = @attempt(stages, first_seed, washes, step_limit, edit counts, weight: 1)

  // A second attempt goes exactly as the first did, so it can take back what that one counted.
  if cost is none {
    _ = @attempt(stages, first_seed, washes, step_limit, edit counts, weight: -1)
  }

  cost
}

fn Batch.attempt(
  edit self,
  stages: [Stage],
  first_seed: Int,
  washes: BatchSize,
  step_limit: Int,
  edit counts: [Int],
  weight: Int,
) -> Cost? {
  @admit(first_seed, washes, first_block: u32(stages.size - 1))
  var cost = Cost { steps: 0, probes: 0 }, most_steps = 0, effort = 0
  while not @starts.is_empty() {
    effort += @run_pass(stages)
    pass = @count_pass(stages, edit counts, weight)
    swap(edit @starts, edit @next_starts)
    cost = cost.plus(pass.cost)
    most_steps += pass.longest

    // Giving up throws away the work so far, so it's only for a batch that's well behind.
    is_wasteful = effort > 2 * cost.steps
    if @has_overflowed or most_steps > step_limit or is_wasteful { return none }
    @pack()
  }

  if @groups.all(group => group.is_sure()) { cost } else { none }
}

fn Batch.admit(edit self, first_seed: Int, washes: BatchSize, first_block: u32) {
  group_count = washes.ceil_div(lane_count)
  @groups.truncate(group_count)
  @groups.reserve_exact(group_count - @groups.size)
  while @groups.size < group_count { @groups.push(Group.new()) }

  var crowd = nobody
  for index, edit group in @groups {
    group.admit(first_seed + index * lane_count)
    crowd[index] = lanes.every_lane >> max((index + 1) * lane_count - washes, 0)
  }

  @groups_in_use = group_count
  @starts.clear()
  @starts.push(Start { crowd, block: first_block, path: 0 })
  @has_overflowed = false
}

// Once half of the lanes are free, moves the washes in the last groups into them.
simd fn Batch.pack(edit self) {
  var going = nobody
  for start in @starts { going = either(going, start.crowd) }
  needed = size_of(going).ceil_div(lane_count)
  if needed * 2 > @groups_in_use { return }

  var to_group = 0
  for edit start in @starts {
    for from_group in needed..@groups_in_use {
      var leaving = u64(replace(edit start.crowd[from_group], 0))
      while leaving != 0 {
        while going[to_group] == lanes.every_lane { to_group += 1 }
        (to, from) = ((~going[to_group]).trailing_zeros(), masks.first_set_bit(leaving))
        @groups.edit_two(to_group, from_group, (group, other) => group.copy_lane(to, other, from))
        going[to_group] |= u32(1) << to
        start.crowd[to_group] |= u32(1) << to
        leaving = masks.clear_first_set_bit(leaving)
      }
    }
  }

  @groups_in_use = needed
}

// Runs one path of each wash, and finds where the next ones start. Returns a measure of its effort.
simd fn Batch.run_pass(edit self, stages: [Stage]) -> Int {
  @next_starts.clear()
  var first = 0
  for start in @starts {
    @arrived[start.block] = start.crowd
    first = max(first, start.block)
  }

  var effort = first
  for block in reverse 0..=first {
    crowd = @arrived[block]
    if is_empty(crowd) { continue }
    @arrived[block] = nobody

    stage = stages[block]
    effort += effort_of_a_block
      + stage.instructions.size * (effort_of_an_instruction + @groups_in_use)
    var jumped = nobody
    for instruction in stage.instructions {
      execute(instruction, edit @groups[..@groups_in_use], crowd, edit jumped, edit @has_overflowed)
    }

    @jumped[block] = jumped
    @send(stage.ways[0].to, without(crowd, jumped))
    @send(stage.ways[1].to, jumped)
  }

  effort
}

inline fn Batch.send(edit self, to: Destination, crowd: Crowd) {
  match to {
    :forward(block) => @arrived[block] = either(@arrived[block], crowd)
    :back(_, _) if is_empty(crowd) => {}
    :back(header, path) => {
      if edit @next_starts.first_where(start => start.block == header) is some(start) {
        start.crowd = either(start.crowd, crowd)
      } else {
        @next_starts.push(Start { crowd, block: header, path })
      }
    }
    :halt => {}
  }
}

// Adds `weight` to a path's count for each wash that took it in the last pass.
simd fn Batch.count_pass(edit self, stages: [Stage], edit counts: [Int], weight: Int) -> Pass {
  var pass = Pass { cost: Cost { steps: 0, probes: 0 }, longest: 0 }
  for start in @starts {
    var crowd = start.crowd
    var block = start.block
    var path = start.path
    var cost = Cost { steps: 0, probes: 0 }
    loop {
      var choice: u8 = 0
      if stages[block].has_branch {
        jumped = both(crowd, @jumped[block])
        stayed = without(crowd, jumped)
        if is_empty(stayed) {
          choice = 1
        } else if not is_empty(jumped) {
          @trails.push(Trail { crowd: jumped, block, path, cost })
          crowd = stayed
        }
      }

      way = stages[block].ways[choice]
      path += way.addition
      cost = cost.plus(way.cost)
      if way.to is :forward(next) {
        block = next
        continue
      }

      washes = size_of(crowd)
      counts[path] += weight * washes
      pass.cost = pass.cost.plus(Cost { steps: cost.steps * washes, probes: cost.probes * washes })
      pass.longest = max(pass.longest, cost.steps)

      trail = @trails.pop() else break
      (crowd, block, path, cost) = (trail.crowd, trail.block, trail.path, trail.cost)
    }
  }

  pass
}
