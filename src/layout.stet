// Chooses a program's codes, and writes its coded image. The image is one bit stream:
//
//   the order of the operands of each opcode that has them, as a number (number.stet)
//   the base table (code_table.stet)
//   the instructions, each an opcode's code and then its operand, if it has one
//
// A branch's operand is its distance (branches.stet).

import ./bit_writer { BitWriter }
import ./branches { Branch }
import ./code_table { Code }
import ./number { Order, Orders }
import ./opcode { Opcode, opcode_count }
import ./program { Operation }

// The order with which the orders themselves are coded.
pub const header_order = 1

pub const opcodes_with_operands: List<Opcode> =
  Opcode.all.filter(each => each.operand is not :absent)

// Distances are first measured with this order, to find better ones. It suits nearby targets.
const trial_order = 6

// How many of an image's bits go to each purpose. `tables` is all that precedes the instructions.
pub data Bits { tables: Int = 0, opcodes: Int = 0, operands: Int = 0, markers: Int = 0 }

pub fn Bits.total(self) -> Int { @tables + @opcodes + @operands + @markers }

// A program, with the parts of its coding that don't depend on its tables.
pub type Coder { operations: [Operation], branches: List<Branch>, orders: Orders }

pub data Layout { codes: List<Code>, distances: List<u32>, bits: Bits }

pub fn Coder.new(operations: [Operation]) -> Coder {
  var orders = [Order(trial_order); opcode_count]
  for opcode in opcodes_with_operands.filter(each => each.operand is not :target) {
    operands = operations.filter(each => each.opcode == opcode).map(each => each.operand)
    orders[Int(opcode)] = number.best_order(operands)
  }

  var coder = Coder { operations, branches: branches.find(operations), orders }
  trial = coder.lay_out()
  for opcode in Opcode.all.filter(each => each.operand is :target) {
    var distances = List<u32>()
    for rank, branch in coder.branches {
      if branch.opcode == opcode { distances.push(trial.distances[rank]) }
    }

    coder.orders[Int(opcode)] = number.best_order(distances)
  }

  coder
}

// Derives the codes and measures the image, without writing it.
pub fn Coder.lay_out(self) -> Layout {
  var counts = [0; opcode_count]
  for operation in @operations { counts[Int(operation.opcode)] += 1 }
  codes = code_table.derive(counts)
  code_of = by_opcode(codes)

  var bits = Bits { tables: @header(codes).bit_count }
  var starts = List.filled(@operations.size + 1, bits.tables)
  for index, operation in @operations {
    bits.opcodes += code_of[Int(operation.opcode)].length
    if operation.opcode.operand is :constant | :address {
      bits.operands += number.size(operation.operand, @orders[Int(operation.opcode)])
    }

    starts[index + 1] = bits.total()
  }

  distances = branches.distances(@branches, starts, @orders)
  for rank, branch in @branches {
    bits.operands += number.size(distances[rank], @orders[Int(branch.opcode)])
  }

  Layout { codes, distances, bits }
}

pub fn Coder.encode(self, layout: Layout) -> List<u8> {
  code_of = by_opcode(layout.codes)
  var writer = @header(layout.codes), rank = 0
  for operation in @operations {
    code = code_of[Int(operation.opcode)]
    writer.write(code.bits, code.length)
    order = @orders[Int(operation.opcode)]
    match operation.opcode.operand {
      :absent => {}
      :constant | :address => number.write(edit writer, operation.operand, order)
      :target => {
        number.write(edit writer, layout.distances[rank], order)
        rank += 1
      }
    }
  }

  if writer.bit_count != layout.bits.total() { panic("an image has the size that was measured") }
  writer.bytes
}

fn Coder.header(self, codes: [Code]) -> BitWriter {
  var writer = BitWriter.new()
  for opcode in opcodes_with_operands {
    number.write(edit writer, u32(@orders[Int(opcode)]), header_order)
  }

  code_table.write(edit writer, codes)
  writer
}

fn by_opcode(codes: [Code]) -> [Code; opcode_count] {
  var code_of = [codes[0]; opcode_count]
  for code in codes { code_of[Int(code.opcode)] = code }
  code_of
}
