// A tiny bytecode machine for a car wash's controller.

pub module

import ./bytecode
import ./machine
import ./program

pub type Address = bytecode.Address
pub type Register = bytecode.Register
pub type Comparison = bytecode.Comparison

pub type Builder = program.Builder
pub type BuildError = program.BuildError
pub type Program = program.Program
pub type Cost = machine.Cost
pub type OutOfSteps = machine.OutOfSteps
