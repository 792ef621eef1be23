// A program's encoded bytes, and how to run them. The claims cite the rules in NOTES.md by number.

import ./buffer { Buffer }
import ./census { MaxValues }
import ./choice { Choice }
import ./coded { CodedDecoder }
import ./context { base }
import ./encoder
import ./fitter { Fitter, bits_with, is_fitted }
import ./fixed { FixedDecoder, FixedImage }
import ./format { CodedImage }
import ./header { Header }
import ./machine { Machine, Stalls }
import ./meaning { ending_of }
import ./opcode { Opcode, opcode_bits, opcode_count }
import ./operand_table { slot_count }
import ./outcome { Fault, Outcome, Refused, Results, Stopped }
import ./packing
import ./processor { Core }
import ./program { Labels, Operation, Program }
import ./report { Bits, Code, ExtraTable, OperandTable, are_codes_of, are_reported }
import ./savings { extra_tables_pay, operand_tables_pay, values_pay, written }
import ./selection
import ./start { Start }

type Form = fixed(FixedImage) | coded(CodedImage)

fn Form.bytes(self) -> [u8] {
  match self {
    :fixed(image) => image.bytes
    :coded(image) => image.bytes
  }
}

// The program that was encoded.
spec fn Form.operations(self) -> [Operation] {
  match self {
    :fixed(image) => image.operations
    :coded(image) => image.plan.operations
  }
}

spec fn Form.bit_count(self) -> Int {
  match self {
    :fixed(image) => image.operations.size * (opcode_bits + image.width)
    :coded(image) => image.plan.size()
  }
}

pub type Image {
  pub readonly bits: Bits,
  // These describe the tables for the caller. A run reads them from the bytes.
  pub readonly base_table: List<Code> = [],
  pub readonly extra_tables: List<ExtraTable> = [],
  pub readonly operand_tables: List<OperandTable> = [],
  form: Form,
  labels: Labels,
} where form.bytes().size == bits.total().ceil_div(8)
  // Rule 4: the reported size runs from the first bit of the tables to the last bit of the last
  // instruction.
  claim @bits.tables + @bits.opcodes + @bits.operands + @bits.markers == @form.bit_count()
  // Every table in the bytes is reported.
  claim if @form is :coded(image) {
    are_codes_of(@base_table, image.plan.codebook, base) and every owner: Opcode {
      if image.plan.codebook.has_extra_table(Int(owner)) {
        any extra in @extra_tables {
          extra.after == owner and are_codes_of(extra.codes, image.plan.codebook, owner)
        }
      }
    }
  }
  claim if @form is :coded(image) { are_reported(image.plan.operand_tables, @operand_tables) }
  // A run can start at each label.
  claim every _, index in @labels.value { index < @form.operations().size }
  claim if @form is :coded(image) { image.has_entry_points_of(@labels.value.values()) }

// The whole of program memory, tables included.
pub fn Image.bytes(self) -> [u8] { @form.bytes() }

// Encodes every instruction in the same number of bits, to compare the others with.
pub fn Image.fixed_width(program: Program) -> Image {
  claim result.encodes(program)

  count = program.instruction_count()
  image = fixed.encode(program.operations)
  Image {
    bits: Bits { opcodes: count * opcode_bits, operands: count * image.width },
    form: :fixed(image),
    labels: program.labels,
  }
}

// Gives the commonest opcodes the shortest codes, with one table for the whole program.
pub fn Image.single_table(program: Program) -> Image {
  claim result.encodes(program)

  fitter = Fitter.new(program.operations)
  coded_image(fitter, fitter.baseline, program.labels)
}

// Adds a table for what follows an opcode, wherever that saves more bits than the table occupies.
pub fn Image.dense(program: Program) -> Image {
  spec plain = Fitter.new(program.operations)
  spec choice = selection.choose(plain)

  claim result.encodes(program) and result.is_written_with(plain, choice)

  // Rule 3: each table pays.
  claim extra_tables_pay(result.extra_tables, result.bits.total(), plain, choice)

  // No one more table would make it shorter, and nor would having none.
  claim every owner in 0..opcode_count {
    if written(plain, choice.toggled(owner)) returns other {
      other.plan.size() >= result.bits.total()
    }
  }

  claim if Image.single_table(program) returns single { result.bits.total() <= single.bits.total() }

  fitter = Fitter.new(program.operations)
  coded_image(fitter, selection.choose(fitter), program.labels)
}

// The densest form. It codes opcodes as `dense` does, and also gives short codes to the common
// operands of push, get, set and call. Each of those may have a table of up to `max_values` values.
pub fn Image.packed(program: Program, max_values: MaxValues = 32) -> Image {
  spec packed = packing.choose(program.operations, max_values)

  claim result.encodes(program) and result.is_written_with(packed.fitter, packed.choice)

  // Rule 3: each table pays, and so does each listed value.
  claim extra_tables_pay(result.extra_tables, result.bits.total(), packed.fitter, packed.choice)
  claim operand_tables_pay(result.operand_tables, result.bits.total(), packed)
  claim values_pay(result.bits.total(), packed)

  // No one more extra table would make it shorter.
  claim selection.is_settled(packed.fitter, packed.choice)

  // Rule 8: it's shorter than the dense image if it has an operand table, and otherwise the same.
  claim if Image.dense(program) returns dense {
    if result.operand_tables.is_empty() {
      result.bytes() == dense.bytes()
    } else {
      result.bits.total() < dense.bits.total()
    }
  }

  chosen = packing.choose(program.operations, max_values)
  proof savings.pruned_values_pay(chosen)
  coded_image(chosen.fitter, chosen.choice, program.labels, savings.operand_tables(chosen))
}

spec fn Image.encodes(self, program: Program) -> Bool {
  @form.operations() == program.operations and identical(@labels, program.labels)
}

// Whether it has the fitter's operand tables, the choice's owners and orders, and the size that
// those give.
spec fn Image.is_written_with(self, fitter: Fitter, choice: Choice) -> Bool {
  @form is :coded(image)
    and image.plan.operand_tables == fitter.coder.operand_tables
    and image.plan.owners == choice.owners
    and image.plan.orders == fitter.coder.header_orders(choice.distance_orders)
    and @bits.total() == bits_with(fitter.coder, choice)
}

fn coded_image(
  fitter: Fitter,
  choice: Choice,
  labels: Labels,
  take operand_tables: List<OperandTable> = [],
) -> Image {
  proved require are_reported(fitter.coder.operand_tables, operand_tables)
  proved require every _, index in labels.value { index < fitter.coder.operations.size }
  claim result.operand_tables == old operand_tables and identical(result.labels, labels)
  claim result.form.operations() == fitter.coder.operations
  claim result.bits.total() == fitter.image_bits(choice)
  claim result.is_written_with(fitter, fitter.fit(choice).choice)

  // Rule 3: each extra table pays.
  claim extra_tables_pay(result.extra_tables, result.bits.total(), fitter, choice)

  // Rule 11: fitting its number codes again, to the distances that it holds, wouldn't shorten it.
  claim result.form is :coded(image)
    and image.plan.distances == fitter.fit(choice).distances
    and is_fitted(fitter.coder, fitter.fit(choice))

  chosen = fitter.fit(choice)
  Image {
    bits: chosen.bits,
    base_table: report.opcode_codes(chosen.codebook, base),
    extra_tables: savings.extra_tables(fitter, choice, chosen),
    operand_tables,
    form: :coded(encoder.encode(fitter.coder, chosen, labels.value.values())),
    labels,
  }
}

// Runs from the first instruction to a halt. The stack starts with the arguments, the last on top.
// Data memory starts as `memory`, and has just that many words.
pub fn Image.run(
  self,
  arguments: [i32] = [],
  take memory: List<i32> = [],
  machine: Machine = Machine {},
) -> Outcome fails Stopped {
  spec expected = ending_of(@form.operations(), :beginning, arguments, old memory, machine)

  // Rule 1: the results and any fault are those of the program that was encoded.
  claim if succeeds { expected.is_reported_as(result.results, none, machine) }
  claim if fails stopped {
    expected.is_reported_as(stopped.outcome.results, stopped.fault, machine)
  }

  // Rule 5: only a Buffer can decode an image, so all decoding is where nothing is allocated.
  claim never uses Buffer.new except [Form.run]

  var core = Core.new(memory, machine)
  (fault, stalls) = @form.run(edit core, :beginning, arguments)
  core.finish(fault, stalls)
}

// Runs as `run` does, but from the instruction that a label names. No call is in progress, and a
// ret with no call to go back to ends the run as a halt does.
pub fn Image.run_from(
  self,
  label: Str,
  arguments: [i32] = [],
  take memory: List<i32> = [],
  machine: Machine = Machine {},
) -> Outcome fails Refused | Stopped {
  spec index = @labels.value.get(label)
  spec found = Start.at_label(@labels, label) else :beginning
  spec expected = ending_of(@form.operations(), found, arguments, old memory, machine)

  // It's refused just when the label names no instruction, and then nothing runs.
  claim (fails Refused) == (index is none)
  claim if fails Refused(refused) { refused.label == label and Form.run never called }

  // Rules 1 and 9: the results and any fault are those of the program, started at that label.
  claim if succeeds { expected.is_reported_as(result.results, none, machine) }
  claim if fails Stopped(stopped) {
    expected.is_reported_as(stopped.outcome.results, stopped.fault, machine)
  }

  claim never uses Buffer.new except [Form.run]

  start = Start.at_label(@labels, label) else fail Refused { label }
  var core = Core.new(memory, machine)
  (fault, stalls) = @form.run(edit core, start, arguments)
  core.finish(fault, stalls)
}

inline fn Form.run(self, edit core: Core, start: Start, arguments: [i32]) -> (Fault?, Stalls) {
  proved require core.is_new()
  proved require start.index() < @operations().size
  proved require if self is :coded(image) { image.can_start_at(start) }
  claim core.machine == old core.machine
  claim core.ending(result.0)
    == ending_of(@operations(), start, arguments, old core.memory, core.machine)

  // Rule 5: there's nowhere for an expanded copy of the program to go.
  claim never allocates

  machine = core.machine
  match self {
    :fixed(image) => core.run(FixedDecoder.new(image, machine, start), start, arguments)
    :coded(image) => {
      // An image without operand tables runs faster on a decoder that never looks for one.
      header = Header.read(image)
      if header.has_operand_tables() {
        core.run(CodedDecoder<slot_count>.new(image, header, machine, start), start, arguments)
      } else {
        core.run(CodedDecoder<0>.new(image, header, machine, start), start, arguments)
      }
    }
  }
}

// Rule 1: any two images of a program give the same results, even when it faults.
pub proof fn results_match(a: Image, b: Image, arguments: [i32], memory: [i32], machine: Machine) {
  require a.form.operations() == b.form.operations()
  claim if a.results(arguments, memory, machine) returns first
      and b.results(arguments, memory, machine) returns second {
    first == second
  }
}

fn Image.results(self, arguments: [i32], memory: [i32], machine: Machine) -> (Results, Fault?) {
  outcome = @run(arguments, memory, machine) catch stopped {
    return (stopped.outcome.results, stopped.fault)
  }

  (outcome.results, none)
}
