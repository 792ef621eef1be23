// A program's encoded bytes, and how to run them.

import ./buffer { Buffer }
import ./code_table { Code }
import ./coded { CodedDecoder }
import ./context { Owners, base, no_owners }
import ./fixed { FixedDecoder, FixedImage }
import ./header { Header }
import ./layout { Bits, CodedImage, Coder }
import ./machine { Machine, Stalls }
import ./meaning { ending_of }
import ./opcode { opcode_bits }
import ./outcome { Fault, Outcome, Results, Stopped }
import ./processor { Core }
import ./program { Operation, Program }
import ./selection { ExtraTable }

type Form = fixed(FixedImage) | coded(CodedImage)

fn Form.bytes(self) -> [u8] {
  match self {
    :fixed(image) => image.bytes
    :coded(image) => image.bytes
  }
}

// The program that was encoded.
spec fn Form.operations(self) -> [Operation] {
  match self {
    :fixed(image) => image.operations
    :coded(image) => image.plan.operations
  }
}

pub type Image {
  pub readonly bits: Bits,
  // These describe the tables for the caller. A run reads them from the bytes.
  pub readonly base_table: List<Code> = [],
  pub readonly extra_tables: List<ExtraTable> = [],
  form: Form,
} where form.bytes().size == bits.total().ceil_div(8)

// The whole of program memory, tables included.
pub fn Image.bytes(self) -> [u8] { @form.bytes() }

// Encodes every instruction in the same number of bits, as a baseline.
pub fn Image.fixed_width(program: Program) -> Image {
  claim result.form.operations() == program.operations

  count = program.instruction_count()
  image = fixed.encode(program.operations)
  Image {
    bits: Bits { opcodes: count * opcode_bits, operands: count * image.width },
    form: :fixed(image),
  }
}

// Gives the commonest opcodes the shortest codes, with one table for the whole program.
pub fn Image.single_table(program: Program) -> Image {
  claim result.form.operations() == program.operations

  coded_image(Coder.new(program.operations), no_owners)
}

// The densest form. It adds a table for what follows an opcode, wherever that saves more bits than
// the table occupies.
pub fn Image.dense(program: Program) -> Image {
  claim result.form.operations() == program.operations

  coder = Coder.new(program.operations)
  coded_image(coder, selection.choose(coder))
}

fn coded_image(coder: Coder, owners: Owners) -> Image {
  chosen = coder.lay_out(owners)
  Image {
    bits: chosen.bits,
    base_table: chosen.codebook.tables[Int(base)],
    extra_tables: selection.describe(coder, chosen),
    form: :coded(coder.encode(chosen)),
  }
}

// Runs from the first instruction to a halt. The stack starts with the arguments, the last on top.
// Data memory starts as `memory`, and has just that many words.
pub fn Image.run(
  self,
  arguments: [i32] = [],
  take memory: List<i32> = [],
  machine: Machine = Machine {},
) -> Outcome fails Stopped {
  spec expected = ending_of(@form.operations(), arguments, old memory, machine)

  // The results and any fault are those of the program that was encoded.
  claim if succeeds { expected.is_reported_as(result.results, none, machine) }
  claim if fails stopped {
    expected.is_reported_as(stopped.outcome.results, stopped.fault, machine)
  }

  // A Buffer is the only way to decode an image, so all decoding is where nothing is allocated.
  claim never uses Buffer.new except [Form.run]

  var core = Core.new(memory, machine)
  (fault, stalls) = @form.run(edit core, arguments)
  core.finish(fault, stalls)
}

inline fn Form.run(self, edit core: Core, arguments: [i32]) -> (Fault?, Stalls) {
  proved require core.is_new()
  claim core.machine == old core.machine
  claim core.ending(result.0) == ending_of(@operations(), arguments, old core.memory, core.machine)

  // There's nowhere for an expanded copy of the program to go.
  claim never allocates

  match self {
    :fixed(image) => {
      var decoder = FixedDecoder.new(image, core.machine)
      fault = core.run(edit decoder, arguments)
      (fault, decoder.stalls())
    }
    :coded(image) => {
      header = Header.read(image)
      var decoder = CodedDecoder.new(image, header, core.machine)
      fault = core.run(edit decoder, arguments)
      (fault, decoder.stalls())
    }
  }
}

// Any two images of a program give the same results, even when it faults.
pub proof fn results_match(a: Image, b: Image, arguments: [i32], memory: [i32], machine: Machine) {
  require a.form.operations() == b.form.operations()
  claim if a.results(arguments, memory, machine) returns first
      and b.results(arguments, memory, machine) returns second {
    first == second
  }
}

fn Image.results(self, arguments: [i32], memory: [i32], machine: Machine) -> (Results, Fault?) {
  outcome = @run(arguments, memory, machine) catch stopped {
    return (stopped.outcome.results, stopped.fault)
  }

  (outcome.results, none)
}
