// A processor that runs frequency-coded instructions straight from a bit stream.

pub module

import ./src/instruction
import ./src/program

pub type Instruction = instruction.Instruction
pub type Builder = program.Builder
pub type BuildError = program.BuildError
pub type Program = program.Program
