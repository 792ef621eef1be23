// A program's encoded bytes, and how to run them.

import ./buffer { Buffer }
import ./census { MaxValues }
import ./choice { Choice }
import ./coded { CodedDecoder }
import ./context { base }
import ./encoder
import ./fitter { Fitter, is_fitted }
import ./fixed { FixedDecoder, FixedImage }
import ./format { CodedImage }
import ./header { Header }
import ./machine { Machine, Stalls }
import ./meaning { ending_of }
import ./opcode { Opcode, opcode_bits, opcode_count }
import ./operand_table { slot_count, slot_of }
import ./outcome { Fault, Outcome, Refused, Results, Stopped }
import ./packing
import ./processor { Core }
import ./program { Labels, Operation, Program }
import ./report { Bits, Code, ExtraTable, OperandTable, are_codes_of, are_reported }
import ./savings
import ./selection
import ./start { Start }

type Form = fixed(FixedImage) | coded(CodedImage)

fn Form.bytes(self) -> [u8] {
  match self {
    :fixed(image) => image.bytes
    :coded(image) => image.bytes
  }
}

// The program that was encoded.
spec fn Form.operations(self) -> [Operation] {
  match self {
    :fixed(image) => image.operations
    :coded(image) => image.plan.operations
  }
}

spec fn Form.bit_count(self) -> Int {
  match self {
    :fixed(image) => image.operations.size * (opcode_bits + image.width)
    :coded(image) => image.plan.size()
  }
}

pub type Image {
  pub readonly bits: Bits,
  // These describe the tables for the caller. A run reads them from the bytes.
  pub readonly base_table: List<Code> = [],
  pub readonly extra_tables: List<ExtraTable> = [],
  pub readonly operand_tables: List<OperandTable> = [],
  form: Form,
  labels: Labels,
} where form.bytes().size == bits.total().ceil_div(8)
  // The reported size runs from the first bit of the tables to the last bit of the last
  // instruction.
  claim @bits.tables + @bits.opcodes + @bits.operands + @bits.markers == @form.bit_count()
  // Every table in the bytes is reported.
  claim if @form is :coded(image) {
    are_codes_of(@base_table, image.plan.codebook, base) and every owner: Opcode {
      if image.plan.codebook.has_extra_table(Int(owner)) {
        any extra in @extra_tables {
          extra.after == owner and are_codes_of(extra.codes, image.plan.codebook, owner)
        }
      }
    }
  }
  claim if @form is :coded(image) { are_reported(image.plan.operand_tables, @operand_tables) }
  // A run can start at each label.
  claim every _, index in @labels.value { index < @form.operations().size }
  claim if @form is :coded(image) { image.has_entry_points_of(@labels.value.values()) }

// The whole of program memory, tables included.
pub fn Image.bytes(self) -> [u8] { @form.bytes() }

// Encodes every instruction in the same number of bits, as a baseline.
pub fn Image.fixed_width(program: Program) -> Image {
  claim result.form.operations() == program.operations and identical(result.labels, program.labels)

  count = program.instruction_count()
  image = fixed.encode(program.operations)
  Image {
    bits: Bits { opcodes: count * opcode_bits, operands: count * image.width },
    form: :fixed(image),
    labels: program.labels,
  }
}

// Gives the commonest opcodes the shortest codes, with one table for the whole program.
pub fn Image.single_table(program: Program) -> Image {
  claim result.form.operations() == program.operations and identical(result.labels, program.labels)

  fitter = Fitter.new(program.operations)
  coded_image(fitter, fitter.baseline, program.labels)
}

// Adds a table for what follows an opcode, wherever that saves more bits than the table occupies.
pub fn Image.dense(program: Program) -> Image {
  spec choice = selection.choose(Fitter.new(program.operations))

  claim result.form is :coded(image) and has_choice(image, Fitter.new(program.operations), choice)
  claim result.form.operations() == program.operations and identical(result.labels, program.labels)

  // Written without any one of its extra tables, the image is longer, by just what was reported.
  claim every extra in result.extra_tables {
    others = choice.toggled(Int(extra.after))
    if written(Fitter.new(program.operations), others) returns without {
      without.plan.size() > result.bits.total()
        and without.plan.size() == result.bits.total() - extra.occupied_bits + extra.saved_bits
    }
  }

  // No one more table would make it shorter, and nor would having none.
  claim every owner in 0..opcode_count {
    if written(Fitter.new(program.operations), choice.toggled(owner)) returns other {
      other.plan.size() >= result.bits.total()
    }
  }

  claim if Image.single_table(program) returns single { result.bits.total() <= single.bits.total() }

  fitter = Fitter.new(program.operations)
  coded_image(fitter, selection.choose(fitter), program.labels)
}

// The densest form. It codes opcodes as `dense` does, and also gives short codes to the common
// operands of push, get, set and call. Each of those may have a table of up to `max_values` values.
pub fn Image.packed(program: Program, max_values: MaxValues = 32) -> Image {
  claim result.form.operations() == program.operations and identical(result.labels, program.labels)

  // It has the tables that were chosen. Written without any one of them, or with any one value
  // unlisted, it's longer, and for a table by just what was reported.
  claim if packing.choose(program.operations, max_values) returns chosen {
    result.form is :coded(image)
      and image.plan.operand_tables == chosen.fitter.coder.operand_tables
      and has_choice(image, chosen.fitter, chosen.choice)
      and result.bits.total() == chosen.fitter.image_bits(chosen.choice)
  }

  claim if packing.choose(program.operations, max_values) returns chosen {
    every reported in result.operand_tables {
      slot_of(reported.opcode) is some(slot)
        and if written(
          chosen.censuses[slot].list(chosen.fitter, []),
          chosen.choice,
        ) returns without {
          without.plan.size() > result.bits.total()
            and without.plan.size()
              == result.bits.total() - reported.occupied_bits + reported.saved_bits
        }
    }
  }

  claim if packing.choose(program.operations, max_values) returns chosen {
    every slot, census in chosen.censuses {
      every value in chosen.fitter.coder.operand_tables.values(slot) {
        if written(census.unlist(chosen.fitter, value), chosen.choice) returns without {
          without.plan.size() > result.bits.total()
        }
      }
    }
  }

  claim if packing.choose(program.operations, max_values) returns chosen {
    selection.is_settled(chosen.fitter, chosen.choice) and every extra in result.extra_tables {
      if written(chosen.fitter, chosen.choice.toggled(Int(extra.after))) returns without {
        without.plan.size() > result.bits.total()
          and without.plan.size() == result.bits.total() - extra.occupied_bits + extra.saved_bits
      }
    }
  }

  // It's shorter than the dense image if it has an operand table, and otherwise it's the same.
  claim if Image.dense(program) returns dense {
    if result.operand_tables.is_empty() {
      result.bytes() == dense.bytes()
    } else {
      result.bits.total() < dense.bits.total()
    }
  }

  chosen = packing.choose(program.operations, max_values)
  coded_image(chosen.fitter, chosen.choice, program.labels, savings.operand_tables(chosen))
}

spec fn has_choice(image: CodedImage, fitter: Fitter, choice: Choice) -> Bool {
  image.plan.owners == choice.owners
    and image.plan.orders == fitter.coder.header_orders(choice.distance_orders)
}

// The image that another choice of tables would give.
fn written(fitter: Fitter, choice: Choice) -> CodedImage {
  claim result.plan.size() == fitter.image_bits(choice)

  encoder.encode(fitter.coder, fitter.fit(choice))
}

fn coded_image(
  fitter: Fitter,
  choice: Choice,
  labels: Labels,
  take operand_tables: List<OperandTable> = [],
) -> Image {
  proved require are_reported(fitter.coder.operand_tables, operand_tables)
  proved require every _, index in labels.value { index < fitter.coder.operations.size }
  claim result.operand_tables == old operand_tables and identical(result.labels, labels)
  claim result.form is :coded(image)
    and image.plan.operand_tables == fitter.coder.operand_tables
    and image.plan.operations == fitter.coder.operations
    and image.plan.owners == choice.owners
    and has_choice(image, fitter, fitter.fit(choice).choice)

  // Fitting its number codes again, to the distances that it holds, wouldn't make it shorter.
  claim result.form is :coded(image)
    and image.plan.distances == fitter.fit(choice).distances
    and is_fitted(fitter.coder, fitter.fit(choice))

  claim result.bits.total() == fitter.image_bits(choice)
  claim every extra in result.extra_tables {
    fitter.image_bits(choice.toggled(Int(extra.after)))
      == result.bits.total() - extra.occupied_bits + extra.saved_bits
  }

  chosen = fitter.fit(choice)
  Image {
    bits: chosen.bits,
    base_table: report.opcode_codes(chosen.codebook, base),
    extra_tables: savings.extra_tables(fitter, choice, chosen),
    operand_tables,
    form: :coded(encoder.encode(fitter.coder, chosen, labels.value.values())),
    labels,
  }
}

// Runs from the first instruction to a halt. The stack starts with the arguments, the last on top.
// Data memory starts as `memory`, and has just that many words.
pub fn Image.run(
  self,
  arguments: [i32] = [],
  take memory: List<i32> = [],
  machine: Machine = Machine {},
) -> Outcome fails Stopped {
  spec expected = ending_of(@form.operations(), :beginning, arguments, old memory, machine)

  // The results and any fault are those of the program that was encoded.
  claim if succeeds { expected.is_reported_as(result.results, none, machine) }
  claim if fails stopped {
    expected.is_reported_as(stopped.outcome.results, stopped.fault, machine)
  }

  // A Buffer is the only way to decode an image, so all decoding is where nothing is allocated.
  claim never uses Buffer.new except [Form.run]

  var core = Core.new(memory, machine)
  (fault, stalls) = @form.run(edit core, :beginning, arguments)
  core.finish(fault, stalls)
}

// Runs as `run` does, but from the instruction that a label names. No call is in progress, and a
// ret with no call to go back to ends the run as a halt does.
pub fn Image.run_from(
  self,
  label: Str,
  arguments: [i32] = [],
  take memory: List<i32> = [],
  machine: Machine = Machine {},
) -> Outcome fails Refused | Stopped {
  spec index = @labels.value.get(label)
  spec found = Start.at_label(@labels, label) else :beginning
  spec expected = ending_of(@form.operations(), found, arguments, old memory, machine)

  // It's refused just when the label names no instruction, and then nothing runs.
  claim (fails Refused) == (index is none)
  claim if fails Refused(refused) { refused.label == label and Form.run never called }

  // The results and any fault are those of the program that was encoded, started at that label.
  claim if index is some(named) { found is :label(own) and own.index == named }
  claim if succeeds { expected.is_reported_as(result.results, none, machine) }
  claim if fails Stopped(stopped) {
    expected.is_reported_as(stopped.outcome.results, stopped.fault, machine)
  }

  claim never uses Buffer.new except [Form.run]

  start = Start.at_label(@labels, label) else fail Refused { label }
  var core = Core.new(memory, machine)
  (fault, stalls) = @form.run(edit core, start, arguments)
  core.finish(fault, stalls)
}

inline fn Form.run(self, edit core: Core, start: Start, arguments: [i32]) -> (Fault?, Stalls) {
  proved require core.is_new()
  proved require start.index() < @operations().size
  proved require if self is :coded(image) { image.can_start_at(start) }
  claim core.machine == old core.machine
  claim core.ending(result.0)
    == ending_of(@operations(), start, arguments, old core.memory, core.machine)

  // There's nowhere for an expanded copy of the program to go.
  claim never allocates

  machine = core.machine
  match self {
    :fixed(image) => core.run(FixedDecoder.new(image, machine, start), start, arguments)
    :coded(image) => {
      // An image without operand tables runs faster on a decoder that never looks for one.
      header = Header.read(image)
      if header.has_operand_tables() {
        core.run(CodedDecoder<slot_count>.new(image, header, machine, start), start, arguments)
      } else {
        core.run(CodedDecoder<0>.new(image, header, machine, start), start, arguments)
      }
    }
  }
}

// Any two images of a program give the same results, even when it faults.
pub proof fn results_match(a: Image, b: Image, arguments: [i32], memory: [i32], machine: Machine) {
  require a.form.operations() == b.form.operations()
  claim if a.results(arguments, memory, machine) returns first
      and b.results(arguments, memory, machine) returns second {
    first == second
  }
}

fn Image.results(self, arguments: [i32], memory: [i32], machine: Machine) -> (Results, Fault?) {
  outcome = @run(arguments, memory, machine) catch stopped {
    return (stopped.outcome.results, stopped.fault)
  }

  (outcome.results, none)
}
