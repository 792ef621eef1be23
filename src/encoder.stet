// Writes a layout's bytes. format.stet gives the format.

import ./bit_writer { BitWriter }
import ./branches { has_distance, rank_of }
import ./coder { Coder }
import ./context { Context, context_of }
import ./format { CodedImage, EntryPoint }
import ./header { Tables }
import ./layout { Layout }
import ./number
import ./orders { Orders }
import ./program { Operation }

// `labeled` has the indexes of the operations that need an entry point, which costs no bits.
pub fn encode(coder: Coder, layout: Layout, labeled: [Size] = []) -> CodedImage {
  spec plan = layout.plan(coder)

  proved require plan.is_sound()
  claim result.plan == plan
  claim result.has_entry_points_of(labeled)

  tables = Tables { codebook: layout.codebook, operands: layout.stored_tables }
  orders = coder.header_orders(layout.choice.distance_orders)
  var writer = header.write(orders, tables), rank = 0
  var sizes_before = List<u32>()
  sizes_before.reserve(coder.operations.size)
  for index, operation in coder.operations {
    // Each operation is written where it was measured to be, so the distances are right.
    invariant writer.bit_count == plan.size_before(index)
      and rank == rank_of(coder.operations, coder.operand_tables.routines(), index)
    invariant sizes_before.size == index
      and every done, size in sizes_before { size == plan.size_before(done) }
    invariant every image: List<u8> {
      if writer.begins(image) {
        header.is_stored(image, orders, tables)
          and every done in 0..index { plan.has_operation(image, done) }
      }
    }

    sizes_before.push(u32(writer.bit_count))
    write_operation(coder, edit writer, layout, orders, index, rank)
    if has_distance(operation, coder.operand_tables.routines()) { rank += 1 }
  }

  if writer.bit_count != layout.bits.total() { panic("an image has the size that was measured") }
  entry_points = labeled.map(index => entry_point(coder, layout, index, sizes_before[index]))
  CodedImage.new(writer.bytes, entry_points, proof_only(plan))
}

// An operation that nothing jumps to may be coded with the previous opcode's table, so a start
// can't just select the base one, as a jump does.
inline fn entry_point(coder: Coder, layout: Layout, index: Size, size_before: Int) -> EntryPoint {
  spec plan = layout.plan(coder)

  claim if size_before == plan.size_before(index) { result.leads_to(plan, index) }

  Context { table, marker_table } = context_of(coder.operations, index, layout.choice.owners)
  var offset = size_before - layout.bits.tables
  if marker_table is some(previous) { offset += layout.codebook.code(previous, :rejoin).length }
  EntryPoint { offset, table }
}

// `rank` is how many branches come before the operation.
inline fn write_operation(
  coder: Coder,
  edit writer: BitWriter,
  layout: Layout,
  orders: Orders,
  index: Size,
  rank: Int,
) {
  spec plan = layout.plan(coder)

  proved require index < coder.operations.size,
    rank == rank_of(coder.operations, coder.operand_tables.routines(), index)
  proved require writer.bit_count == plan.size_before(index), orders == plan.orders
  claim writer.bit_count == plan.size_before(index + 1)
  claim every image: List<u8> {
    if writer.begins(image) {
      (old writer).begins(image) and plan.has_operation(image, index)
    }
  }

  Operation { opcode, operand, .. } = coder.operations[index]
  Context { table, marker_table } = context_of(coder.operations, index, layout.choice.owners)
  if marker_table is some(previous) { layout.codebook.write(edit writer, previous, :rejoin) }
  layout.codebook.write(edit writer, table, opcode)
  if coder.operand_tables.has_table(opcode) {
    code = coder.operand_tables.code(coder.operations[index])
      else panic("a table lists all or has an escape")
    writer.write(code.bits, code.length)
    if code.symbol is :value(_) { return }
  }

  match opcode.operand {
    :absent => {}
    :constant | :address => number.write(edit writer, operand, orders[Int(opcode)])
    :target => number.write(edit writer, layout.distances[rank], orders[Int(opcode)])
  }
}
