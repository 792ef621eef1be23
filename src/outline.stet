// Derives the opcodes' codes, and measures all of an image but its header and its distances. None
// of that depends on the distances' orders, so one outline serves for each that a fit tries.

import ./branches { Extent }
import ./code_table { Codeword }
import ./codebook { Codebook, are_tables }
import ./coder { Coder }
import ./context { Context, Owners, base, context_of }
import ./number
import ./opcode { Opcode, opcode_count }
import ./operand_table { call_slot, slot_of }
import ./plan { Plan }
import ./program { Operation }
import ./report { Bits }

pub data Outline { owners: Owners, codebook: Codebook, extents: List<Extent>, other_bits: Bits }

pub fn Outline.new(coder: Coder, owners: Owners) -> Outline {
  claim result.owners == owners and result.is_of(coder)

  codebook = Codebook.new(derive_tables(coder, owners))
  (extents, other_bits) = measure(coder, owners, codebook)
  Outline { owners, codebook, extents, other_bits }
}

// Whether it has the measurements of this coder's program, and tables only for its owners.
pub spec fn Outline.is_of(self, coder: Coder) -> Bool {
  opaque

  plan = coder.plan_without_distances(@owners, @codebook)
  @extents.size == coder.operations.size
    and has_extents(plan, @extents)
    and @other_bits.tables == 0
    and @other_bits.total() == plan.size_before(coder.operations.size)
    and every owner, is_owner in @owners { is_owner or not @codebook.has_extra_table(owner) }
}

pub spec fn has_extents(plan: Plan, extents: [Extent]) -> Bool {
  every index, extent in extents {
    extent.start == plan.start(index) and extent.end == plan.size_before(index + 1)
  }
}

fn measure(coder: Coder, owners: Owners, codebook: Codebook) -> (List<Extent>, Bits) {
  spec plan = coder.plan_without_distances(owners, codebook)

  claim result.0.size == coder.operations.size and has_extents(plan, result.0)
  claim result.1.tables == 0 and result.1.total() == plan.size_before(coder.operations.size)

  has_operand_tables = not coder.operand_tables.is_empty()
  var bits = Bits {}
  var extents = List<Extent>()
  extents.reserve(coder.operations.size)
  for index, operation in coder.operations {
    invariant bits.total() == plan.size_before(index)

    Context { table, marker_table } = context_of(coder.operations, index, owners)
    if marker_table is some(previous) { bits.markers += codebook.code(previous, :rejoin).length }
    start = bits.total()
    bits.opcodes += codebook.code(table, operation.opcode).length
    if has_operand_tables and coder.operand_tables.code(operation) is some(code) {
      bits.operands += code.length
      if code.symbol is :escape { bits.operands += number_bits(coder, operation) }
    } else {
      bits.operands += number_bits(coder, operation)
    }

    extents.push(Extent { start, end: bits.total() })
  }

  (extents, bits)
}

// The bits of a constant or an address that's written as a number.
inline fn number_bits(coder: Coder, operation: Operation) -> Int {
  slot = slot_of(operation.opcode) else return 0
  if slot == call_slot { 0 } else { number.size(operation.operand, coder.value_orders[slot]) }
}

fn derive_tables(coder: Coder, owners: Owners) -> List<List<Codeword<Opcode>>> {
  claim are_tables(result)
  claim every owner, codes in result { owners[owner] or owner == Int(base) or codes.is_empty() }

  var counts = [[0; opcode_count]; opcode_count]
  for index, operation in coder.operations {
    Context { table, marker_table } = context_of(coder.operations, index, owners)
    if marker_table is some(previous) { counts[Int(previous)][Int(Opcode.rejoin)] += 1 }
    counts[Int(table)][Int(operation.opcode)] += 1
  }

  counts.map(row => if row.any(count => count > 0) {
    code_table.derive(Opcode.all, row)
  } else {
    List<Codeword<Opcode>>()
  })
}
