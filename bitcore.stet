// A processor that runs frequency-coded instructions straight from a bit stream.
//
// Write a Program with a Builder, encode it as an Image, and run that on a Machine.

pub module

import ./src/census
import ./src/code_table
import ./src/image
import ./src/instruction
import ./src/machine
import ./src/opcode
import ./src/outcome
import ./src/program
import ./src/report

pub type Instruction = instruction.Instruction
pub type Builder = program.Builder
pub type BuildError = program.BuildError
pub type Program = program.Program

pub type Image = image.Image
pub type Bits = report.Bits
pub type ExtraTable = report.ExtraTable
pub type Code = report.Code
pub type OperandTable = report.OperandTable
pub type ValueCode = report.ValueCode
pub type EscapeCode = report.EscapeCode
pub type MaxValues = census.MaxValues
pub type CodeLength = code_table.CodeLength
pub type Opcode = opcode.Opcode
pub type OperandKind = opcode.OperandKind

pub type Machine = machine.Machine
pub type BusBits = machine.BusBits
pub type BufferBits = machine.BufferBits
pub type DecodeBits = machine.DecodeBits

pub type Stalls = machine.Stalls
pub type Outcome = outcome.Outcome
pub type Results = outcome.Results
pub type Stopped = outcome.Stopped
pub type Fault = outcome.Fault
pub type Refused = outcome.Refused
