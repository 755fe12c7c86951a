// The fast interpreter. It gives the same answers as machine.stet does, from a program's ops.

import arrays
import hint

import ./bay { Bay, Sensor }
import ./bytecode { Instruction }
import ./machine { Cost, OutOfSteps, State }
import ./ops { Exit, Sum, Test, Translation }

type Slots = [Int; ops.zero_slot + 1]

// Runs `code` by its translation. Ops don't test the step limit. Each exit makes sure that the
// limit is still out of reach, and once it isn't, the plain interpreter finishes the run.
pub fn run(
  translation: Translation,
  code: [Instruction],
  edit bay: any Bay,
  edit counts: [Int],
  step_limit: Int,
) -> Cost fails OutOfSteps {
  hint.no_inline()
  if step_limit < translation.margin { return machine.run(code, edit bay, edit counts, step_limit) }

  // The steps so far, less the lead, are `budget - fuel`. An exit can give fuel back, up to a lead.
  budget = min(step_limit, 1 << 62) - translation.margin
  var at = Progress { fuel: budget }, path = 0
  var slots: Slots = [0; ops.zero_slot + 1]
  all = translation.ops[..]
  while at.next < all.size {
    op = all[at.next]
    at.next += 1
    match op {
      :package(test) => at.sense(edit bay, :package, test, edit slots)
      :height(test) => at.sense(edit bay, :height, test, edit slots)
      :dirt(test) => at.sense(edit bay, :dirt, test, edit slots)
      :roof_rack(test) => at.sense(edit bay, :roof_rack, test, edit slots)
      :open_bed(test) => at.sense(edit bay, :open_bed, test, edit slots)
      :air_temperature(test) => at.sense(edit bay, :air_temperature, test, edit slots)
      :soap_left(test) => at.sense(edit bay, :soap_left, test, edit slots)
      :water_pressure(test) => at.sense(edit bay, :water_pressure, test, edit slots)
      :car_ready(test) => at.sense(edit bay, :car_ready, test, edit slots)
      :position(test) => at.sense(edit bay, :position, test, edit slots)
      :brush_load(test) => at.sense(edit bay, :brush_load, test, edit slots)
      :exit_blocked(test) => at.sense(edit bay, :exit_blocked, test, edit slots)
      :emergency_stop(test) => at.sense(edit bay, :emergency_stop, test, edit slots)
      :test(test) => at.check(test, slots[Int(test.register)])
      :compare(left, comparison, right, exit) => {
        if machine.holds(slots[Int(left)], comparison, slots[Int(right)]) { at.leave(exit) }
      }
      :set(register, sum) => slots[Int(register)] = value_of(sum, slots)
      :add(register, other) => slots[Int(register)] +%= slots[Int(other)]
      :subtract(register, sum) => slots[Int(register)] -%= value_of(sum, slots)
      :multiply(register, sum) => slots[Int(register)] *%= value_of(sum, slots)
      :drive(actuator, level) => bay.drive(actuator, value_of(level, slots))
      :wait(seconds) => bay.wait(value_of(seconds, slots))
      :jump(exit) => at.leave(exit)
      :path_add(amount) => path += amount
      :path_count(offset) => counts[path + offset] += 1
      :path_restart(offset, start, exit) => {
        counts[path + offset] += 1
        path = start
        at.leave(exit)
      }
    }
  }

  steps = budget - at.fuel
  target = u32(at.next % out_of_fuel)
  if target == ops.halted { return Cost { steps, probes: at.probes } }

  entry = translation.entry_of(target)
  state = State {
    next: entry.address,
    registers: arrays.filled_by(register => slots[register]),
    path,
    cost: Cost { steps: steps + entry.lead.steps, probes: at.probes + entry.lead.probes },
  }

  machine.resume(code, state, edit bay, edit counts, step_limit)
}

// Adding this to `next` ends the loop as a halt does, so the loop needs only one test.
const out_of_fuel = 1 << 32

type Progress { next: Size = 0, fuel: Int, probes: Int = 0 }

inline fn Progress.sense(
  edit self,
  edit bay: any Bay,
  sensor: Sensor,
  test: Test,
  edit slots: Slots,
) {
  reading = bay.sense(sensor)
  slots[Int(test.register)] = reading
  @check(test, reading)
}

inline fn Progress.check(edit self, test: Test, word: Int) {
  if not test.stay.has(word) { @leave(test.exit) }
}

inline fn Progress.leave(edit self, exit: Exit) {
  @fuel -= exit.steps
  @probes += exit.probes
  @next = exit.target
  if @fuel < 0 {
    hint.cold_path()
    @next += out_of_fuel
  }
}

inline fn value_of(sum: Sum, slots: Slots) -> Int { slots[sum.slot] +% sum.constant }
