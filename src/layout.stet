// Chooses a program's codes, and writes its coded image. The image is one bit stream:
//
//   the order of the operands of each opcode that has them, as a number (number.stet)
//   the base table (code_table.stet)
//   for each extra table, a one, the opcode that owns it, and the table
//   a zero
//   the instructions, each an opcode's code and any operand, with markers among them (context.stet)
//
// A branch's operand is its distance (branches.stet).

import ./bit_writer { BitWriter }
import ./branches { Branch, Extent }
import ./code_table { Code }
import ./context { Context, Owners, base, context_of, no_owners }
import ./number { Order, Orders }
import ./opcode { Opcode, opcode_bits, opcode_count }
import ./program { Operation }

// The order with which the orders themselves are coded.
pub const header_order = 1

pub const opcodes_with_operands: List<Opcode> =
  Opcode.all.filter(each => each.operand is not :absent)

// Distances are first measured with this order, to find better ones. It suits nearby targets.
const trial_order = 6

// How many of an image's bits go to each purpose. `tables` is all that precedes the instructions.
pub data Bits { tables: Int = 0, opcodes: Int = 0, operands: Int = 0, markers: Int = 0 }

pub fn Bits.total(self) -> Int { @tables + @opcodes + @operands + @markers }

// A program, with the parts of its coding that don't depend on its tables.
pub type Coder { operations: [Operation], branches: List<Branch>, orders: Orders }
  claim branches.are_all(@branches, @operations)

// `tables` has the codes that follow each opcode, and is empty for one that owns no table.
pub data Layout { owners: Owners, tables: List<List<Code>>, distances: List<u32>, bits: Bits }

pub fn Coder.new(operations: [Operation]) -> Coder {
  var orders = [Order(trial_order); opcode_count]
  for opcode in opcodes_with_operands.filter(each => each.operand is not :target) {
    operands = operations.filter(each => each.opcode == opcode).map(each => each.operand)
    orders[Int(opcode)] = number.best_order(operands)
  }

  var coder = Coder { operations, branches: branches.find(operations), orders }
  trial = coder.lay_out(no_owners)
  for opcode in Opcode.all.filter(each => each.operand is :target) {
    var distances = List<u32>()
    for rank, branch in coder.branches {
      if branch.opcode == opcode { distances.push(trial.distances[rank]) }
    }

    coder.orders[Int(opcode)] = number.best_order(distances)
  }

  coder
}

// Derives the codes and measures the image, without writing it.
pub fn Coder.lay_out(self, owners: Owners) -> Layout {
  tables = @derive_tables(owners)
  codebook = Codebook.new(tables)
  var bits = Bits { tables: @header(tables).bit_count }
  var extents = List<Extent>()
  extents.reserve(@operations.size)
  for index, operation in @operations {
    Context { table, marker_table } = context_of(@operations, index, owners)
    if marker_table is some(previous) { bits.markers += codebook.code(previous, :rejoin).length }
    start = bits.total()
    bits.opcodes += codebook.code(table, operation.opcode).length
    if operation.opcode.operand is :constant | :address {
      bits.operands += number.size(operation.operand, @orders[Int(operation.opcode)])
    }

    extents.push(Extent { start, end: bits.total() })
  }

  distances = branches.distances(@branches, extents, @orders)
  for rank, branch in @branches {
    bits.operands += number.size(distances[rank], @orders[Int(branch.opcode)])
  }

  Layout { owners, tables, distances, bits }
}

fn Coder.derive_tables(self, owners: Owners) -> List<List<Code>> {
  var counts = [[0; opcode_count]; opcode_count]
  for index, operation in @operations {
    Context { table, marker_table } = context_of(@operations, index, owners)
    if marker_table is some(previous) { counts[Int(previous)][Int(Opcode.rejoin)] += 1 }
    counts[Int(table)][Int(operation.opcode)] += 1
  }

  counts.map(row => if row.any(count => count > 0) { code_table.derive(row) } else { List<Code>() })
}

// Only `encode` can make one, so the decoder never meets a malformed image.
pub type CodedImage { pub readonly bytes: List<u8> }

pub fn Coder.encode(self, layout: Layout) -> CodedImage {
  codebook = Codebook.new(layout.tables)
  var writer = @header(layout.tables), rank = 0
  for index, operation in @operations {
    Context { table, marker_table } = context_of(@operations, index, layout.owners)
    if marker_table is some(previous) { codebook.write(edit writer, previous, :rejoin) }
    codebook.write(edit writer, table, operation.opcode)
    order = @orders[Int(operation.opcode)]
    match operation.opcode.operand {
      :absent => {}
      :constant | :address => number.write(edit writer, operation.operand, order)
      :target => {
        number.write(edit writer, layout.distances[rank], order)
        rank += 1
      }
    }
  }

  if writer.bit_count != layout.bits.total() { panic("an image has the size that was measured") }
  CodedImage { bytes: writer.bytes }
}

fn Coder.header(self, tables: [List<Code>]) -> BitWriter {
  var writer = BitWriter.new()
  for opcode in opcodes_with_operands {
    number.write(edit writer, u32(@orders[Int(opcode)]), header_order)
  }

  code_table.write(edit writer, tables[Int(base)])
  for owner in extra_tables(tables) {
    writer.write(1, 1)
    writer.write(u32(Int(owner)), opcode_bits)
    code_table.write(edit writer, tables[Int(owner)])
  }

  writer.write(0, 1)
  writer
}

fn extra_tables(tables: [List<Code>]) -> List<Opcode> {
  Opcode.all.filter(owner => owner != base and not tables[Int(owner)].is_empty())
}

// Finds a code by its table and opcode.
type Codebook { codes: [[Code?; opcode_count]; opcode_count] }

fn Codebook.new(tables: [List<Code>]) -> Codebook {
  var codebook = Codebook { codes: [[none; opcode_count]; opcode_count] }
  for table, codes in tables {
    for code in codes { codebook.codes[table][Int(code.opcode)] = code }
  }

  codebook
}

fn Codebook.code(self, table: Opcode, opcode: Opcode) -> Code {
  @codes[Int(table)][Int(opcode)] else panic("a table has a code for all that was counted for it")
}

fn Codebook.write(self, edit writer: BitWriter, table: Opcode, opcode: Opcode) {
  code = @code(table, opcode)
  writer.write(code.bits, code.length)
}
