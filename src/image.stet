// A program's encoded bytes, and how to run them.

import ./bit_writer { FieldWidth }
import ./fixed { FixedDecoder }
import ./machine { Machine }
import ./opcode { opcode_bits }
import ./outcome { Outcome, Stopped }
import ./processor
import ./program { Program }

// How many of an image's bits go to each purpose.
pub data Bits { tables: Int = 0, opcodes: Int = 0, operands: Int = 0, markers: Int = 0 }

pub fn Bits.total(self) -> Int { @tables + @opcodes + @operands + @markers }

// `bytes` is the whole of program memory: `bits.total()` bits, padded to a byte.
pub type Image { pub readonly bytes: List<u8>, pub readonly bits: Bits, operand_width: FieldWidth }
  where bytes.size == bits.total().ceil_div(8)

// Encodes every instruction in the same number of bits, as a baseline.
pub fn Image.fixed_width(program: Program) -> Image {
  count = program.instruction_count()
  width = fixed.operand_width(program.operations)
  Image {
    bytes: fixed.encode(program.operations, width),
    bits: Bits { opcodes: count * opcode_bits, operands: count * width },
    operand_width: width,
  }
}

// Runs from the first instruction to a halt. The stack starts with the arguments, the last on top.
// Data memory starts as `memory`, and has just that many words.
pub fn Image.run(
  self,
  arguments: [i32] = [],
  take memory: List<i32> = [],
  machine: Machine = Machine {},
) -> Outcome fails Stopped {
  var decoder = FixedDecoder.new(@bytes, @operand_width, machine)
  processor.run(edit decoder, arguments, memory, machine)
}
