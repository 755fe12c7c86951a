// The hardware that a controller sees: the sensors that it reads, and the equipment that it drives.

pub module

// A yes-or-no sensor reads 1 or 0.
pub type Sensor =
  | package          // The wash that was paid for: 0 is basic, 1 is deluxe and 2 is the works.
  | height           // The vehicle's height, in centimeters.
  | dirt             // How dirty the vehicle is, from 0 to 100.
  | roof_rack        // Whether there's something on the roof that a brush could catch.
  | open_bed         // Whether the vehicle is a pickup with an uncovered bed.
  | air_temperature  // In degrees Celsius.
  | soap_left        // How full the soap tank is, from 0 to 100.
  | water_pressure   // In bars.
  | car_ready        // Whether the vehicle is on the conveyor, in neutral.
  | position         // How far the conveyor has carried the vehicle, in decimeters.
  | brush_load       // How hard the brushes' motors are working, from 0 to 100.
  | exit_blocked     // Whether the last customer is still standing at the exit.
  | emergency_stop   // Whether someone has pressed the red button.

// Each is driven at a level, where 0 is off.
pub type Actuator =
  | gate
  | conveyor
  | water
  | heater
  | soap
  | top_brush
  | side_brushes
  | underbody_spray
  | wax
  | dryer
  | alarm

// What a program runs against. These calls are all that a program can do to the world.
pub trait Bay {
  sense(edit self, sensor: Sensor) -> Int
  drive(edit self, actuator: Actuator, level: Int)
  wait(edit self, seconds: Int)
}
