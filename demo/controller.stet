// A controller for a conveyor wash. It sizes up the vehicle, waits for it to roll on, and then
// makes a pass through its main loop every five seconds until the vehicle is out.

import carwash { Builder, Program, Register }
import carwash/bay { Actuator }

const reading = Register.r0
const package = Register.r1
const position = Register.r2
const tries_left = Register.r3

// The plan for this vehicle.
const speed = Register.r4
const soap = Register.r5
const top_brush = Register.r6
const side_brushes = Register.r7
const water = Register.r8
const underbody = Register.r9
const dryer = Register.r10

pub fn build() -> Program {
  var code = Builder.new()
  plan_for_package(edit code)
  plan_for_vehicle(edit code)
  plan_for_conditions(edit code)
  admit(edit code)
  check_safety(edit code)
  wash_by_zone(edit code)
  shut_down(edit code)
  code.build()
}

fn plan_for_package(edit code: Builder) {
  code.label("plan")
  code.set(speed, 20)
  code.set(soap, 40)
  code.set(top_brush, 60)
  code.set(side_brushes, 60)
  code.set(water, 70)
  code.set(dryer, 60)
  code.sense(package, :package)
  code.jump_if(package, :equals, 0, "measure")

  code.label("deluxe")
  code.add(soap, 20)
  code.set(underbody, 50)
  code.jump_if(package, :equals, 1, "measure")

  code.label("works")
  code.add(dryer, 30)
  code.subtract(speed, 4)
}

fn plan_for_vehicle(edit code: Builder) {
  code.label("measure")
  code.sense(reading, :height)
  code.jump_if(reading, :above, 230, "abort")
  code.jump_if(reading, :below, 190, "check_roof")
  code.label("tall")
  code.subtract(top_brush, 20)

  code.label("check_roof")
  code.sense(reading, :roof_rack)
  code.jump_if(reading, :equals, 0, "check_bed")
  code.label("roof_rack")
  code.set(top_brush, 0)

  code.label("check_bed")
  code.sense(reading, :open_bed)
  code.jump_if(reading, :equals, 0, "check_dirt")
  code.label("open_bed")
  code.set(top_brush, 0)
  code.subtract(dryer, 20)

  code.label("check_dirt")
  code.sense(reading, :dirt)
  code.jump_if(reading, :below, 60, "check_air")
  code.label("dirty")
  code.add(soap, 20)
  code.add(side_brushes, 20)
  code.jump_if(reading, :below, 90, "check_air")
  code.label("caked")
  code.subtract(speed, 4)
  code.add(water, 30)
}

fn plan_for_conditions(edit code: Builder) {
  code.label("check_air")
  code.sense(reading, :air_temperature)
  code.jump_if(reading, :above, 8, "check_soap")
  code.label("cold")
  code.drive(:heater, 50)
  code.jump_if(reading, :above, 0, "check_soap")
  code.label("freezing")
  code.drive(:heater, 100)
  code.add(dryer, 10)

  code.label("check_soap")
  code.sense(reading, :soap_left)
  code.jump_if(reading, :at_least, 10, "open_gate")
  code.label("soap_low")
  code.set(soap, 20)
}

// A driver who hasn't rolled on within a minute is given up on.
fn admit(edit code: Builder) {
  code.label("open_gate")
  code.drive(:gate, 100)
  code.set(tries_left, 12)

  code.label("await_car")
  code.wait(5)
  code.subtract(tries_left, 1)
  code.jump_if(tries_left, :equals, 0, "abort")
  code.sense(reading, :car_ready)
  code.jump_if(reading, :equals, 0, "await_car")

  code.label("close_gate")
  code.drive(:gate, 0)
}

fn check_safety(edit code: Builder) {
  code.label("tick")
  code.sense(reading, :emergency_stop)
  code.jump_if(reading, :differs_from, 0, "abort")
  code.sense(reading, :brush_load)
  code.jump_if(reading, :below, 70, "check_pressure")
  code.label("brush_strain")
  code.subtract(side_brushes, 5)

  code.label("check_pressure")
  code.sense(reading, :water_pressure)
  code.jump_if(reading, :at_least, 65, "find_zone")
  code.label("low_pressure")
  code.subtract(water, 5)
}

// Each zone switches off what the one before it used.
fn wash_by_zone(edit code: Builder) {
  code.label("find_zone")
  code.drive(:conveyor, speed)
  code.sense(position, :position)
  code.jump_if(position, :at_least, 240, "dry")
  code.jump_if(position, :at_least, 160, "rinse")
  code.jump_if(position, :at_least, 60, "scrub")

  code.label("presoak")
  code.drive(:water, water)
  code.drive(:soap, soap)
  code.drive(:underbody_spray, underbody)
  code.jump("next_tick")

  code.label("scrub")
  code.drive(:underbody_spray, 0)
  code.drive(:top_brush, top_brush)
  code.drive(:side_brushes, side_brushes)
  code.jump("next_tick")

  code.label("rinse")
  switch_off(edit code, [:soap, :top_brush, :side_brushes])
  code.drive(:water, water)
  code.jump_if(package, :below, 2, "next_tick")
  code.jump_if(position, :below, 200, "next_tick")
  code.label("wax")
  code.drive(:wax, 80)
  code.jump("next_tick")

  code.label("dry")
  switch_off(edit code, [:water, :wax])
  code.drive(:dryer, dryer)
  code.jump_if(position, :at_least, 300, "finish")
  code.sense(reading, :exit_blocked)
  code.jump_if(reading, :equals, 0, "next_tick")
  code.label("hold")
  code.drive(:conveyor, 0)

  code.label("next_tick")
  code.wait(5)
  code.jump("tick")
}

fn shut_down(edit code: Builder) {
  code.label("abort")
  code.drive(:alarm, 100)

  code.label("finish")
  switch_off(edit code, Actuator.all.filter(actuator => actuator is not :alarm))
  code.halt()
}

fn switch_off(edit code: Builder, actuators: [Actuator]) {
  for actuator in actuators { code.drive(actuator, 0) }
}
