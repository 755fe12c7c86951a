// Proves that profiling changes no wash, and counts exactly the paths that ran. It runs a program
// and its rewritten form side by side on the plain interpreter. No program calls this.

part in_step

import ../bay { Actuator, Bay, Sensor }
import ../machine/bytecode { Address, Instruction }
import ../machine/machine { State, Status }
import ../profiler/flow_check
import ../profiler/instrumented { Instrumented }
import ../profiler/paths { Beginning, Ending, Path, Paths, entering, leaving, number_is_unique }
import ../profiler/placement
import ../profiler/rewrite

// Whether the washes are alike after each of the original's first `steps` instructions, and end
// together. The probes' counts have to be those of a block-by-block trace at each point too.
pub fn profiling_is_exact(
  code: [Instruction],
  paths: Paths,
  instrumented: Instrumented,
  readings: List<Int>,
  counts: List<Int>,
  step_limit: Int,
  steps: Size,
) -> Bool {
  proved require paths.code == code and instrumented.is_for(paths) and counts.size == paths.count()
  claim result

  rewritten = instrumented.rewritten.code
  var plain = Wash { state: State {}, bay: RecordingBay { readings }, counts: [] }
  var probed = Wash { state: State {}, bay: RecordingBay { readings }, counts }
  var trace = Trace { beginning: :start, walked: [], block: paths.blocks.size - 1, counts }
  for _ in 0..steps {
    invariant are_alike(plain, probed) and probed.counts == trace.counts and trace.is_sound(paths)
    invariant are_in_step(paths, instrumented, trace, plain.state.next, probed.state)

    address = plain.state.next
    proof locating(paths, instrumented, trace.block, address)
    proof counting_at_halt(paths, instrumented, trace, address, probed.state)

    // A halt's probe comes before it, and every other comes after its instruction.
    if rewritten.get(probed.state.next) is some(:path_count(_)) {
      if probed.run_probe(rewritten, step_limit) is not :running { return false }
    }

    status = step_both(edit plain, code, edit probed, rewritten, step_limit) else return false

    block = paths.blocks[trace.block]
    if address == block.last and status is not :stopped {
      next = if status is :running {
        some(Address.of(plain.state.next) else return false)
      } else {
        none
      }

      choice =
        block.exits.find_where(exit => exit.destination(paths.blocks) == next) else return false
      spec before = trace
      if not trace.leave_block(paths, choice) { return false }
      proof if status is :running {
        crossing(paths, instrumented, before, choice, trace, probed.state)
      }
    } else {
      proof if status is :running { locating(paths, instrumented, trace.block, address + 1) }
    }

    if status is :running and is_edge_probe(rewritten.get(probed.state.next)) {
      if probed.run_probe(rewritten, step_limit) is not :running { return false }
    }

    if not are_alike(plain, probed) or probed.counts != trace.counts { return false }
    if status is not :running { break }
  }

  true
}

fn is_edge_probe(instruction: Instruction?) -> Bool {
  instruction is some(:path_add(_, _)) | some(:path_restart(_, _, _))
}

data Wash { state: State, bay: RecordingBay, counts: List<Int> }

fn are_alike(plain: Wash, probed: Wash) -> Bool {
  plain.bay == probed.bay
    and plain.state.registers == probed.state.registers
    and plain.state.steps() == probed.state.steps()
}

// Runs the next instruction of each wash. Returns none if one goes on, halts or is stopped alone.
fn step_both(
  edit plain: Wash,
  code: [Instruction],
  edit probed: Wash,
  rewritten: [Instruction],
  step_limit: Int,
) -> Status? {
  proved require are_alike(plain, probed)
    and plain.state.next < code.size
    and probed.state.next < rewritten.size
  proved require is_twin(code[plain.state.next], rewritten[probed.state.next])
  spec own = code[old plain.state.next]
  spec twin = rewritten[old probed.state.next]

  claim are_alike(plain, probed)
    and probed.counts == old probed.counts
    and probed.state.path == old probed.state.path
  claim result is some(status)
    and (status is :halted) == (own is :halt)
    and if status is :running {
      has_fallen = own.falls_through()
        and plain.state.next == old plain.state.next + 1
        and probed.state.next == old probed.state.next + 1
      has_jumped = own.target() is some(target)
        and plain.state.next == target
        and twin.target() is some(moved)
        and probed.state.next == moved
      has_fallen or has_jumped
    }

  status = plain.step(code, step_limit)
  if probed.step(rewritten, step_limit) == status { status } else { none }
}

fn Wash.run_probe(edit self, code: [Instruction], step_limit: Int) -> Status {
  proved require @state.next < code.size and code[@state.next].is_probe()

  // The counter exists, so the claims aren't met just because a wash panics.
  proved require match code[@state.next] {
    :path_count(offset) | :path_restart(offset, _, _) =>
      @state.path +% u32.wrap(offset) < @counts.size
    else => true
  }

  @step(code, step_limit)
}

inline fn Wash.step(edit self, code: [Instruction], step_limit: Int) -> Status {
  @state.step(code, edit @bay, edit @counts, step_limit)
}

// A program knows nothing of a bay but its readings, so this one can stand for any.
data RecordingBay { readings: List<Int>, calls: List<Call> = [] }
type Call = sensed(Sensor) | drove(Actuator, Int) | waited(Int)

RecordingBay is Bay {
  fn sense(edit self, sensor: Sensor) -> Int {
    @calls.push(:sensed(sensor))
    @readings.pop() else 0
  }

  fn drive(edit self, actuator: Actuator, level: Int) { @calls.push(:drove(actuator, level)) }
  fn wait(edit self, seconds: Int) { @calls.push(:waited(seconds)) }
}

// The blocks that the original program has left on its current path, and the one that it's in.
data Trace {
  beginning: Beginning,
  walked: List<Address>,
  block: Size,
  counts: List<Int>,

  // The sum of the values along the path so far.
  sum: ProofOnly<Int> = proof_only(0),
}

// Returns false if it ends a path that has no number.
fn Trace.leave_block(edit self, paths: Paths, choice: Size) -> Bool {
  proved require @is_sound(paths) and choice < paths.blocks[@block].exits.size
  claim result and @has_left(old self, paths, choice)

  spec sum = @sum + paths.paths_before(@block, choice)
  proof leaving(paths, @beginning, @walked, @block, @sum, choice)

  exit = paths.blocks[@block].exits[choice]
  @walked.push(paths.blocks[@block].start)
  if paths.ending_of(exit) is some(ending) {
    proof number_is_unique(paths, sum)
    number = paths.encode(Path { beginning: @beginning, blocks: @walked, ending }) else return false
    @counts[number] += 1
  }

  match exit {
    :forward(next) => (@block, @sum) = (next, proof_only(sum))
    :back(header) => {
      proof restarting(paths, header, @block)
      (@beginning, @walked, @block) = (:after_back_edge, [], header)
      @sum = proof_only(restart_sum(paths, header))
    }
    :halt => {}
  }

  true
}
