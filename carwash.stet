// A tiny bytecode machine for a car wash's controller, and a Ball-Larus profiler that counts the
// paths that a program takes and lists those that never ran.

pub module

import ./machine/bytecode
import ./machine/machine
import ./profiler/numbering
import ./profiler/paths
import ./profiler/profiler
import ./profiler/saved
import ./program
import ./report/marks
import ./report/report

pub type Address = bytecode.Address
pub type Register = bytecode.Register
pub type Comparison = bytecode.Comparison

pub trait Value = program.Value
pub type Builder = program.Builder
pub type BuildError = program.BuildError
pub type Program = program.Program
pub type Cost = machine.Cost
pub type OutOfSteps = machine.OutOfSteps

pub type Profiler = profiler.Profiler
pub type PathLimit = numbering.PathLimit
pub type TooManyPaths = numbering.TooManyPaths
pub type Path = paths.Path
pub type Beginning = paths.Beginning
pub type Ending = paths.Ending

pub type Part = marks.Part
pub type Mark = marks.Mark
pub type WaiverError = marks.WaiverError
pub type Report = report.Report
pub type JudgedWaiver = report.JudgedWaiver
pub type Verdict = report.Verdict
pub type Gap = report.Gap
pub type DescribedPath = report.DescribedPath

pub type SavedCountsError = saved.SavedCountsError
