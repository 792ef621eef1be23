// A program's encoded bytes, and how to run them.

import ./bit_writer { FieldWidth }
import ./code_table { Code }
import ./coded { CodedDecoder, Header }
import ./context { Owners, base, no_owners }
import ./fixed { FixedDecoder }
import ./layout { Bits, Coder }
import ./machine { Machine }
import ./opcode { opcode_bits }
import ./outcome { Outcome, Stopped }
import ./processor
import ./program { Program }
import ./selection { ExtraTable }

// A fixed-width core has the width of its operands wired in, so the image doesn't store that.
type Form = fixed(FieldWidth) | coded

pub type Image {
  // The whole of program memory, tables included.
  pub readonly bytes: List<u8>,
  pub readonly bits: Bits,
  // These describe the tables for the caller. A run reads them from `bytes`.
  pub readonly base_table: List<Code> = [],
  pub readonly extra_tables: List<ExtraTable> = [],
  form: Form,
} where bytes.size == bits.total().ceil_div(8)

// Encodes every instruction in the same number of bits, as a baseline.
pub fn Image.fixed_width(program: Program) -> Image {
  count = program.instruction_count()
  width = fixed.operand_width(program.operations)
  Image {
    bytes: fixed.encode(program.operations, width),
    bits: Bits { opcodes: count * opcode_bits, operands: count * width },
    form: :fixed(width),
  }
}

// Gives the commonest opcodes the shortest codes, with one table for the whole program.
pub fn Image.single_table(program: Program) -> Image {
  coded_image(Coder.new(program.operations), no_owners)
}

// The densest form. It adds a table for what follows an opcode, wherever that saves more bits than
// the table occupies.
pub fn Image.dense(program: Program) -> Image {
  coder = Coder.new(program.operations)
  coded_image(coder, selection.choose(coder))
}

fn coded_image(coder: Coder, owners: Owners) -> Image {
  chosen = coder.lay_out(owners)
  Image {
    bytes: coder.encode(chosen),
    bits: chosen.bits,
    base_table: chosen.tables[Int(base)],
    extra_tables: selection.describe(coder, chosen),
    form: :coded,
  }
}

// Runs from the first instruction to a halt. The stack starts with the arguments, the last on top.
// Data memory starts as `memory`, and has just that many words.
pub fn Image.run(
  self,
  arguments: [i32] = [],
  take memory: List<i32> = [],
  machine: Machine = Machine {},
) -> Outcome fails Stopped {
  match @form {
    :fixed(width) => {
      var decoder = FixedDecoder.new(@bytes, width, machine)
      processor.run(edit decoder, arguments, memory, machine)
    }
    :coded => {
      header = Header.read(@bytes)
      var decoder = CodedDecoder.new(@bytes, header, machine)
      processor.run(edit decoder, arguments, memory, machine)
    }
  }
}
