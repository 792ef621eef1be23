// Chooses a program's codes, and writes its coded image. The image is one bit stream:
//
//   the order of the operands of each opcode that has them, as a number (number.stet)
//   the base table (code_table.stet)
//   for each extra table, a one, the opcode that owns it, and the table
//   a zero
//   the instructions, each an opcode's code and any operand, with markers among them (context.stet)
//
// A branch's operand is its distance (branches.stet).

import ./branches { Branch, Extent }
import ./code_table { Code }
import ./codebook { Codebook, are_tables }
import ./context { Context, Owners, base, context_of, no_owners }
import ./header { opcodes_with_operands }
import ./number { Order, Orders }
import ./opcode { Opcode, opcode_count }
import ./program { Operation }

// Distances are first measured with this order, to find better ones. It suits nearby targets.
const trial_order = 6

// How many of an image's bits go to each purpose. `tables` is all that precedes the instructions.
pub data Bits { tables: Int = 0, opcodes: Int = 0, operands: Int = 0, markers: Int = 0 }

pub fn Bits.total(self) -> Int { @tables + @opcodes + @operands + @markers }

// A program, with the parts of its coding that don't depend on its tables.
pub type Coder { operations: [Operation], branches: List<Branch>, orders: Orders }
  claim branches.are_all(@branches, @operations)

pub data Layout { owners: Owners, codebook: Codebook, distances: List<u32>, bits: Bits }

pub fn Coder.new(operations: [Operation]) -> Coder {
  var orders = [Order(trial_order); opcode_count]
  for opcode in opcodes_with_operands.filter(each => each.operand is not :target) {
    operands = operations.filter(each => each.opcode == opcode).map(each => each.operand)
    orders[Int(opcode)] = number.best_order(operands)
  }

  var coder = Coder { operations, branches: branches.find(operations), orders }
  trial = coder.lay_out(no_owners)
  for opcode in Opcode.all.filter(each => each.operand is :target) {
    var distances = List<u32>()
    for rank, branch in coder.branches {
      if branch.opcode == opcode { distances.push(trial.distances[rank]) }
    }

    coder.orders[Int(opcode)] = number.best_order(distances)
  }

  coder
}

// Derives the codes and measures the image, without writing it.
pub fn Coder.lay_out(self, owners: Owners) -> Layout {
  codebook = Codebook.new(@derive_tables(owners))
  var bits = Bits { tables: header.write(@orders, codebook).bit_count }
  var extents = List<Extent>()
  extents.reserve(@operations.size)
  for index, operation in @operations {
    Context { table, marker_table } = context_of(@operations, index, owners)
    if marker_table is some(previous) { bits.markers += codebook.code(previous, :rejoin).length }
    start = bits.total()
    bits.opcodes += codebook.code(table, operation.opcode).length
    if operation.opcode.operand is :constant | :address {
      bits.operands += number.size(operation.operand, @orders[Int(operation.opcode)])
    }

    extents.push(Extent { start, end: bits.total() })
  }

  distances = branches.distances(@branches, extents, @orders)
  for rank, branch in @branches {
    bits.operands += number.size(distances[rank], @orders[Int(branch.opcode)])
  }

  Layout { owners, codebook, distances, bits }
}

fn Coder.derive_tables(self, owners: Owners) -> List<List<Code>> {
  claim are_tables(result)

  var counts = [[0; opcode_count]; opcode_count]
  for index, operation in @operations {
    Context { table, marker_table } = context_of(@operations, index, owners)
    if marker_table is some(previous) { counts[Int(previous)][Int(Opcode.rejoin)] += 1 }
    counts[Int(table)][Int(operation.opcode)] += 1
  }

  counts.map(row => if row.any(count => count > 0) { code_table.derive(row) } else { List<Code>() })
}

// Only `encode` can make one, so the decoder never meets a malformed image.
pub type CodedImage { pub readonly bytes: List<u8> }

pub fn Coder.encode(self, layout: Layout) -> CodedImage {
  codebook = layout.codebook
  var writer = header.write(@orders, codebook), rank = 0
  for index, operation in @operations {
    Context { table, marker_table } = context_of(@operations, index, layout.owners)
    if marker_table is some(previous) { codebook.write(edit writer, previous, :rejoin) }
    codebook.write(edit writer, table, operation.opcode)
    order = @orders[Int(operation.opcode)]
    match operation.opcode.operand {
      :absent => {}
      :constant | :address => number.write(edit writer, operation.operand, order)
      :target => {
        number.write(edit writer, layout.distances[rank], order)
        rank += 1
      }
    }
  }

  if writer.bit_count != layout.bits.total() { panic("an image has the size that was measured") }
  CodedImage { bytes: writer.bytes }
}
