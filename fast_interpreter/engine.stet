// The fast interpreter. It gives the same answers as machine.stet does, from a program's ops.

import ../bay { Bay, Sensor }
import ../machine/bytecode { Instruction }
import ../machine/machine { Cost, OutOfSteps, State }
import ./ops { Drive, Exit, Op, Sum, Test, Translation }
import ./tally { Tally }

type Slots = [Int; ops.zero_slot + 1]

// Runs `code` by its translation. Ops don't test the step limit. They run in stints that stay
// clear of it, and when there's no room for another, the plain interpreter finishes the run.
pub fn run(
  translation: Translation,
  code: [Instruction],
  edit bay: any Bay,
  edit counts: List<Int>,
  step_limit: Int,
) -> Cost fails OutOfSteps {
  var slots: Slots = [0; ops.zero_slot + 1]
  var next: u32 = 0, path: u32 = 0, cost = Cost { steps: 0, probes: 0 }
  while step_limit >= cost.steps + translation.longest_trace {
    allowance = min(step_limit - translation.longest_trace - cost.steps, tally.longest_stint)
    start = Progress { next, tally: Tally.new(path, allowance) }
    end = run_stint(translation.ops, start, edit bay, edit counts, edit slots)
    cost = cost.plus(end.tally.cost(allowance))
    (next, path) = (u32(end.next % paused), end.tally.path())
    if next == ops.halted { return cost }
  }

  entry = translation.entry_of(next)
  Cost { steps, probes } = cost.plus(entry.lead.cost)
  var state = State {
    next: entry.address,
    path: path +% u32.wrap(entry.lead.path),
    executed: steps + probes,
    probes,
  }

  state.registers.copy_from(slots[..ops.zero_slot])
  machine.resume(code, state, edit bay, edit counts, step_limit)
}

// Adding this to `next` ends a stint as a halt does, so its loop needs only one test.
const paused = 1 << 32

type Progress { next: Size, tally: Tally }

// This has a function to itself so that the processor's registers go to what it needs.
fn run_stint(
  all: [Op],
  start: Progress,
  edit bay: any Bay,
  edit counts: List<Int>,
  edit slots: Slots,
) -> Progress {
  var at = start
  while at.next < all.size {
    op = all[at.next]
    at.next += 1
    match op {
      :package(test) => at.sense(edit bay, :package, test, edit slots)
      :height(test) => at.sense(edit bay, :height, test, edit slots)
      :dirt(test) => at.sense(edit bay, :dirt, test, edit slots)
      :roof_rack(test) => at.sense(edit bay, :roof_rack, test, edit slots)
      :open_bed(test) => at.sense(edit bay, :open_bed, test, edit slots)
      :air_temperature(test) => at.sense(edit bay, :air_temperature, test, edit slots)
      :soap_left(test) => at.sense(edit bay, :soap_left, test, edit slots)
      :water_pressure(test) => at.sense(edit bay, :water_pressure, test, edit slots)
      :car_ready(test) => at.sense(edit bay, :car_ready, test, edit slots)
      :position(test) => at.sense(edit bay, :position, test, edit slots)
      :brush_load(test) => at.sense(edit bay, :brush_load, test, edit slots)
      :exit_blocked(test) => at.sense(edit bay, :exit_blocked, test, edit slots)
      :emergency_stop(test) => at.sense(edit bay, :emergency_stop, test, edit slots)
      :test(test) => at.check(test, slots[Int(test.register)])
      :compare(left, comparison, right, exit) => {
        if machine.holds(slots[Int(left)], comparison, slots[Int(right)]) { at.leave(exit) }
      }
      :set(register, sum) => slots[Int(register)] = value_of(sum, slots)
      :add(register, other) => slots[Int(register)] +%= slots[Int(other)]
      :subtract(register, sum) => slots[Int(register)] -%= value_of(sum, slots)
      :multiply(register, sum) => slots[Int(register)] *%= value_of(sum, slots)
      :drive(actuator, level) => bay.drive(actuator, value_of(level, slots))
      :drive_2(drives) => drive_all(edit bay, drives, slots)
      :drive_3(drives) => drive_all(edit bay, drives, slots)
      :drive_4(drives) => {
        // The compiler turns a loop of four into slower code.
        drive_all(edit bay, [drives[0], drives[1], drives[2]], slots)
        drive_all(edit bay, [drives[3]], slots)
      }
      :wait(seconds) => bay.wait(value_of(seconds, slots))
      :jump(exit) => at.leave(exit)
      :path_count(offset) => counts[at.tally.path() +% offset] += 1
      :path_restart(offset, exit) => at.restart(offset, exit, edit counts)
      :wait_and_restart(seconds, offset, exit) => {
        bay.wait(value_of(seconds, slots))
        at.restart(offset, exit, edit counts)
      }
    }
  }

  at
}

inline fn Progress.sense(
  edit self,
  edit bay: any Bay,
  sensor: Sensor,
  test: Test,
  edit slots: Slots,
) {
  reading = bay.sense(sensor)
  slots[Int(test.register)] = reading
  @check(test, reading)
}

inline fn Progress.check(edit self, test: Test, word: Int) {
  if not test.stay.has(word) { @leave(test.exit) }
}

inline fn Progress.restart(edit self, offset: u32, exit: Exit, edit counts: List<Int>) {
  counts[@tally.path() +% offset] += 1
  @tally.clear_path()
  @leave(exit)
}

inline fn Progress.leave(edit self, exit: Exit) {
  @tally.add(exit.gain)
  @next = exit.target
  if @tally.is_over() { @next += paused }
}

inline fn drive_all<n>(edit bay: any Bay, drives: [Drive; n], slots: Slots) {
  for drive in drives {
    bay.drive(drive.actuator, slots[drive.slot] +% drive.constant)
  }
}

inline fn value_of(sum: Sum, slots: Slots) -> Int { slots[sum.slot] +% sum.constant }
