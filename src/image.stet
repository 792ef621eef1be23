// A program's encoded bytes, and how to run them.

import ./buffer { Buffer }
import ./code_table { Code }
import ./coded { CodedDecoder }
import ./context { Owners, base, no_owners }
import ./fixed { FixedDecoder, FixedImage }
import ./header { Header }
import ./layout { Bits, CodedImage, Coder }
import ./machine { Machine, Stalls }
import ./opcode { opcode_bits }
import ./outcome { Outcome, Stopped }
import ./processor { Core }
import ./program { Program }
import ./selection { ExtraTable }

type Form = fixed(FixedImage) | coded(CodedImage)

fn Form.bytes(self) -> [u8] {
  match self {
    :fixed(image) => image.bytes
    :coded(image) => image.bytes
  }
}

pub type Image {
  pub readonly bits: Bits,
  // These describe the tables for the caller. A run reads them from the bytes.
  pub readonly base_table: List<Code> = [],
  pub readonly extra_tables: List<ExtraTable> = [],
  form: Form,
} where form.bytes().size == bits.total().ceil_div(8)

// The whole of program memory, tables included.
pub fn Image.bytes(self) -> [u8] { @form.bytes() }

// Encodes every instruction in the same number of bits, as a baseline.
pub fn Image.fixed_width(program: Program) -> Image {
  count = program.instruction_count()
  image = fixed.encode(program.operations)
  Image {
    bits: Bits { opcodes: count * opcode_bits, operands: count * image.width },
    form: :fixed(image),
  }
}

// Gives the commonest opcodes the shortest codes, with one table for the whole program.
pub fn Image.single_table(program: Program) -> Image {
  coded_image(Coder.new(program.operations), no_owners)
}

// The densest form. It adds a table for what follows an opcode, wherever that saves more bits than
// the table occupies.
pub fn Image.dense(program: Program) -> Image {
  coder = Coder.new(program.operations)
  coded_image(coder, selection.choose(coder))
}

fn coded_image(coder: Coder, owners: Owners) -> Image {
  chosen = coder.lay_out(owners)
  Image {
    bits: chosen.bits,
    base_table: chosen.codebook.tables[Int(base)],
    extra_tables: selection.describe(coder, chosen),
    form: :coded(coder.encode(chosen)),
  }
}

// Runs from the first instruction to a halt. The stack starts with the arguments, the last on top.
// Data memory starts as `memory`, and has just that many words.
pub fn Image.run(
  self,
  arguments: [i32] = [],
  take memory: List<i32> = [],
  machine: Machine = Machine {},
) -> Outcome fails Stopped {
  // A Buffer is the only way to decode an image, so all decoding is where nothing is allocated.
  claim never uses Buffer.new except [Form.run]

  var core = Core.new(memory, machine)
  stalls = @form.run(edit core, arguments, machine)
  core.finish(stalls, machine)
}

inline fn Form.run(self, edit core: Core, arguments: [i32], machine: Machine) -> Stalls {
  // There's nowhere for an expanded copy of the program to go.
  claim never allocates

  match self {
    :fixed(image) => {
      var decoder = FixedDecoder.new(image, machine)
      core.run(edit decoder, arguments)
      decoder.stalls()
    }
    :coded(image) => {
      header = Header.read(image)
      var decoder = CodedDecoder.new(image, header, machine)
      core.run(edit decoder, arguments)
      decoder.stalls()
    }
  }
}
