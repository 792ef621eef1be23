// Chooses a program's codes, and writes its coded image. The image is one bit stream:
//
//   the order of the operands of each opcode that has them, as a number (number.stet)
//   the base table (code_table.stet)
//   for each extra table, a one, the opcode that owns it, and the table
//   for each operand table, a one, `rejoin` as its owner, its slot and itself (operand_table.stet)
//   a zero
//   the instructions, each an opcode's code and any operand, with markers among them (context.stet)
//
// An operand is a number, unless its opcode has a table. Then it's a code, and a number only
// follows an escape. A branch's number is its distance (branches.stet).

part proofs/layout

import ./bit_writer { BitWriter }
import ./branches { Branch, Extent, distance_bits, has_distance, is_branch, rank_of }
import ./choice { Choice }
import ./code_table { Codeword }
import ./codebook { Codebook, are_tables }
import ./context { Context, Owners, base, context_of }
import ./header { Tables }
import ./number { Order }
import ./opcode { Opcode, opcode_count }
import ./operand_table {
  Operand, OperandCodes, OperandTables, Slot, call_slot, slot_of, slot_opcodes,
}
import ./orders { DistanceOrders, Orders, ValueOrders, by_opcode, kind_count }
import ./plan { Entry, Plan }
import ./program { Operation, is_closed }
import ./report { Bits }

// A program, with the parts of its coding that don't depend on its opcodes' tables.
pub type Coder {
  pub readonly operations: [Operation],
  pub readonly operand_tables: OperandTables,
  pub readonly value_orders: ValueOrders,
  pub readonly branches: List<Branch>,
}
  claim is_closed(@operations)
    and branches.are_all(@branches, @operations, @operand_tables.routines())

pub data Layout {
  choice: Choice,
  codebook: Codebook,
  stored_tables: OperandTables,
  distances: List<u32>,
  bits: Bits,
}

pub spec fn Coder.plan(self, layout: Layout) -> Plan {
  Plan {
    ..@plan_without_distances(layout.choice.owners, layout.codebook),
    orders: @header_orders(layout.choice.distance_orders),
    stored_tables: layout.stored_tables,
    code_start: layout.bits.tables,
    distances: layout.distances,
  }
}

// The plan before the distances, and so the size of the header, are known.
spec fn Coder.plan_without_distances(self, owners: Owners, codebook: Codebook) -> Plan {
  Plan {
    operations: @operations,
    orders: @header_orders([Order(0); kind_count]),
    owners,
    codebook,
    operand_tables: @operand_tables,
    stored_tables: @operand_tables,
    code_start: 0,
    distances: [],
  }
}

pub fn Coder.new(operations: [Operation]) -> Coder {
  proved require is_closed(operations)
  claim result.operations == operations and result.operand_tables.is_empty()

  var value_orders = [Order(0); call_slot]
  for slot in 0..call_slot {
    uses = operations.filter(each => each.opcode == slot_opcodes[slot])
    value_orders[slot] = number.best_order(uses.map(each => each.operand))
  }

  Coder {
    operations,
    operand_tables: OperandTables.empty(),
    value_orders,
    branches: branches.find(operations, []),
  }
}

// Gives push, get or set these codes, and this order for the operands that are still numbers.
pub fn Coder.set_value_table(edit self, slot: Slot, take codes: OperandCodes, order: Order) {
  proved require slot != call_slot, codes.is_empty() or code_table.is_canonical(codes)

  @operand_tables = @operand_tables.with_table(slot, codes)
  @value_orders[slot] = order
}

// A call to a listed routine has no distance, so this changes which operations are branches.
pub fn Coder.set_call_table(edit self, take codes: OperandCodes) {
  proved require codes.is_empty() or code_table.is_canonical(codes)

  @operand_tables = @operand_tables.with_table(call_slot, codes)
  @branches = branches.find(@operations, @operand_tables.routines())
}

// The orders that the header has, if distances are written with these.
pub fn Coder.header_orders(self, distance_orders: DistanceOrders) -> Orders {
  by_opcode(@value_orders, distance_orders)
}

// All of a layout that doesn't depend on its branches' orders.
pub data Outline { owners: Owners, codebook: Codebook, extents: List<Extent>, other_bits: Bits }

pub fn Coder.outline(self, owners: Owners) -> Outline {
  claim result.owners == owners and @has_outline(result)

  codebook = Codebook.new(@derive_tables(owners))
  (extents, other_bits) = @measure(owners, codebook)
  Outline { owners, codebook, extents, other_bits }
}

// Adds the distances and the header, as these orders write them.
pub fn Coder.complete(self, outline: Outline, orders: DistanceOrders) -> Layout {
  proved require @has_outline(outline)
  claim result.choice == Choice { owners: outline.owners, distance_orders: orders }
  claim @plan(result).is_sound() and result.bits.total() == @plan(result).size()

  Outline { owners, codebook, extents, other_bits } = outline
  distances = branches.distances(@branches, extents, orders)
  stored_tables = @stored_tables(extents, distances, orders)
  tables = Tables { codebook, operands: stored_tables }
  header_bits = header.write(@header_orders(orders), tables).bit_count
  var bits = Bits { ..other_bits, tables: header_bits }
  for rank, branch in @branches {
    invariant bits.tables == header_bits
      and bits.total()
        == header_bits + other_bits.total() + distance_bits(@branches, distances, orders, rank)

    bits.operands += number.size(distances[rank], orders[branch.kind])
  }

  choice = Choice { owners, distance_orders: orders }
  layout = Layout { choice, codebook, stored_tables, distances, bits }
  spec plan = @plan(layout)
  proof distances_add_up(self, layout, @operations.size)
  prove every index in 0..@operations.size {
    if is_branch(@operations, @operand_tables.routines(), index) { plan.lands(index) }
  } by {
    branch_lands(self, layout, extents, index)
  }

  prove every row, code in @operand_tables.routines() {
    plan.is_stored_as(call_slot, code, layout.stored_tables.routines()[row])
  } by {
    if code.symbol is :value(routine) { start_adds_up(self, layout, extents, routine) }
  }

  prove plan.has_stored_tables()
  layout
}

// Replaces each listed routine with its address. That counts from the first instruction, so it
// doesn't depend on the size of the table that it's stored in.
fn Coder.stored_tables(
  self,
  extents: [Extent],
  distances: [u32],
  orders: DistanceOrders,
) -> OperandTables {
  spec routines = @operand_tables.routines()

  claim every slot in 0..call_slot { result.slots[slot] == @operand_tables.slots[slot] }
  claim result.routines().size == routines.size and every row, code in routines {
    @is_placed(code, result.routines()[row], extents, distances, orders)
  }

  if not @operand_tables.has_table(:call) { return @operand_tables }
  totals = branches.running_totals(@branches, distances, orders)
  stored = @operand_tables.routines().map(code => @placed(code, extents, totals))
  proof code_table.stays_canonical(routines, stored)
  @operand_tables.with_table(call_slot, stored)
}

fn Coder.placed(
  self,
  code: Codeword<Operand>,
  extents: [Extent],
  totals: [Int],
) -> Codeword<Operand> {
  claim result.length == code.length and result.bits == code.bits
  claim match code.symbol {
    :value(routine) => result.symbol is :value(address)
      and routine < extents.size
      and totals.get(rank_of(@operations, @operand_tables.routines(), routine))
        == address - extents[routine].start
    :escape => result.symbol is :escape
  }

  :value(routine) = code.symbol else return code
  rank = branches.count_before(@branches, routine)
  Codeword { ..code, symbol: :value(u32(extents[routine].start + totals[rank])) }
}

spec fn Coder.is_placed(
  self,
  code: Codeword<Operand>,
  stored: Codeword<Operand>,
  extents: [Extent],
  distances: [u32],
  orders: DistanceOrders,
) -> Bool {
  stored.length == code.length and stored.bits == code.bits and match code.symbol {
    :value(routine) => {
      rank = rank_of(@operations, @operand_tables.routines(), routine)
      stored.symbol is :value(address)
        and routine < extents.size
        and address == extents[routine].start + distance_bits(@branches, distances, orders, rank)
    }
    :escape => stored.symbol is :escape
  }
}

// Measures all but the header and the distances.
fn Coder.measure(self, owners: Owners, codebook: Codebook) -> (List<Extent>, Bits) {
  spec plan = @plan_without_distances(owners, codebook)

  claim result.0.size == @operations.size and has_extents(plan, result.0)
  claim result.1.tables == 0 and result.1.total() == plan.size_before(@operations.size)

  has_operand_tables = not @operand_tables.is_empty()
  var bits = Bits {}
  var extents = List<Extent>()
  extents.reserve(@operations.size)
  for index, operation in @operations {
    invariant bits.total() == plan.size_before(index)

    Context { table, marker_table } = context_of(@operations, index, owners)
    if marker_table is some(previous) { bits.markers += codebook.code(previous, :rejoin).length }
    start = bits.total()
    bits.opcodes += codebook.code(table, operation.opcode).length
    if has_operand_tables and @operand_tables.code(operation) is some(code) {
      bits.operands += code.length
      if code.symbol is :escape { bits.operands += @number_bits(operation) }
    } else {
      bits.operands += @number_bits(operation)
    }

    extents.push(Extent { start, end: bits.total() })
  }

  (extents, bits)
}

// The bits of a constant or an address that's written as a number.
inline fn Coder.number_bits(self, operation: Operation) -> Int {
  slot = slot_of(operation.opcode) else return 0
  if slot == call_slot { 0 } else { number.size(operation.operand, @value_orders[slot]) }
}

fn Coder.derive_tables(self, owners: Owners) -> List<List<Codeword<Opcode>>> {
  claim are_tables(result)
  claim every owner, codes in result { owners[owner] or owner == Int(base) or codes.is_empty() }

  var counts = [[0; opcode_count]; opcode_count]
  for index, operation in @operations {
    Context { table, marker_table } = context_of(@operations, index, owners)
    if marker_table is some(previous) { counts[Int(previous)][Int(Opcode.rejoin)] += 1 }
    counts[Int(table)][Int(operation.opcode)] += 1
  }

  counts.map(row => if row.any(count => count > 0) {
    code_table.derive(Opcode.all, row)
  } else {
    List<Codeword<Opcode>>()
  })
}

// Only `encode` can make one, so the decoder never meets a malformed image.
pub type CodedImage {
  pub readonly bytes: List<u8>,
  // One for each label. They aren't in program memory, and a run is given at most one of them.
  pub readonly entries: List<Entry>,
  pub readonly plan: ProofOnly<Plan>,
}
  claim @plan.is_sound() and @plan.is_stored(@bytes)
  claim @bytes.size == @plan.size().ceil_div(8)

pub spec fn CodedImage.has_entries_of(self, labeled: [Size]) -> Bool {
  @entries.size == labeled.size
    and every position, entry in @entries { @plan.is_entry_of(entry, labeled[position]) }
}

// `labeled` has the indexes of the operations that need an entry, which costs no bits.
pub fn Coder.encode(self, layout: Layout, labeled: [Size] = []) -> CodedImage {
  spec plan = @plan(layout)

  proved require plan.is_sound()
  claim result.plan == plan
  claim result.has_entries_of(labeled)

  tables = Tables { codebook: layout.codebook, operands: layout.stored_tables }
  orders = @header_orders(layout.choice.distance_orders)
  var writer = header.write(orders, tables), rank = 0
  var sizes_before = List<u32>()
  sizes_before.reserve(@operations.size)
  for index, operation in @operations {
    // Each operation is written where it was measured to be, so the distances are right.
    invariant writer.bit_count == plan.size_before(index)
      and rank == rank_of(@operations, @operand_tables.routines(), index)
    invariant sizes_before.size == index
      and every done, size in sizes_before { size == plan.size_before(done) }
    invariant every image: List<u8> {
      if writer.begins(image) {
        header.is_stored(image, orders, tables)
          and every done in 0..index { plan.has_operation(image, done) }
      }
    }

    sizes_before.push(u32(writer.bit_count))
    @write_operation(edit writer, layout, orders, index, rank)
    if has_distance(operation, @operand_tables.routines()) { rank += 1 }
  }

  if writer.bit_count != layout.bits.total() { panic("an image has the size that was measured") }
  entries = labeled.map(index => @entry(layout, index, sizes_before[index]))
  CodedImage { bytes: writer.bytes, entries, plan: proof_only(plan) }
}

// An operation that nothing jumps to may be coded with the previous opcode's table, so a start
// can't just select the base one, as a jump does.
inline fn Coder.entry(self, layout: Layout, index: Size, size_before: Int) -> Entry {
  spec plan = @plan(layout)

  claim if size_before == plan.size_before(index) { plan.is_entry_of(result, index) }

  Context { table, marker_table } = context_of(@operations, index, layout.choice.owners)
  var offset = size_before - layout.bits.tables
  if marker_table is some(previous) { offset += layout.codebook.code(previous, :rejoin).length }
  Entry { offset, table }
}

// `rank` is how many branches come before the operation.
inline fn Coder.write_operation(
  self,
  edit writer: BitWriter,
  layout: Layout,
  orders: Orders,
  index: Size,
  rank: Int,
) {
  spec plan = @plan(layout)

  proved require index < @operations.size,
    rank == rank_of(@operations, @operand_tables.routines(), index)
  proved require writer.bit_count == plan.size_before(index), orders == plan.orders
  claim writer.bit_count == plan.size_before(index + 1)
  claim every image: List<u8> {
    if writer.begins(image) {
      (old writer).begins(image) and plan.has_operation(image, index)
    }
  }

  Operation { opcode, operand, .. } = @operations[index]
  Context { table, marker_table } = context_of(@operations, index, layout.choice.owners)
  if marker_table is some(previous) { layout.codebook.write(edit writer, previous, :rejoin) }
  layout.codebook.write(edit writer, table, opcode)
  if @operand_tables.has_table(opcode) {
    code = @operand_tables.code(@operations[index]) else panic("a table lists all or has an escape")
    writer.write(code.bits, code.length)
    if code.symbol is :value(_) { return }
  }

  match opcode.operand {
    :absent => {}
    :constant | :address => number.write(edit writer, operand, orders[Int(opcode)])
    :target => number.write(edit writer, layout.distances[rank], orders[Int(opcode)])
  }
}
