// All of an image's codes and distances, and its size. That's measured without writing the image.

part proofs/layout

import ./branches { Extent, distance_bits, is_branch, rank_of }
import ./choice { Choice }
import ./codebook { Codebook }
import ./coder { Coder }
import ./header { Tables }
import ./number
import ./operand_table { OperandTables, call_slot }
import ./orders { DistanceOrders }
import ./outline { Outline, has_extents }
import ./placement
import ./plan { Plan }
import ./report { Bits }

pub data Layout {
  choice: Choice,
  codebook: Codebook,
  stored_tables: OperandTables,
  distances: List<u32>,
  bits: Bits,
}

pub spec fn Layout.plan(self, coder: Coder) -> Plan {
  Plan {
    ..coder.plan_without_distances(@choice.owners, @codebook),
    orders: coder.header_orders(@choice.distance_orders),
    stored_tables: @stored_tables,
    code_start: @bits.tables,
    distances: @distances,
  }
}

// Adds the distances and the header, as these orders write them.
pub fn Layout.new(coder: Coder, outline: Outline, orders: DistanceOrders) -> Layout {
  proved require outline.is_of(coder)
  claim result.choice == Choice { owners: outline.owners, distance_orders: orders }
  claim result.plan(coder).is_sound() and result.bits.total() == result.plan(coder).size()

  Outline { owners, codebook, extents, other_bits } = outline
  distances = branches.distances(coder.branches, extents, orders)
  stored_tables = placement.stored_tables(coder, extents, distances, orders)
  tables = Tables { codebook, operands: stored_tables }
  header_bits = header.write(coder.header_orders(orders), tables).bit_count
  var bits = Bits { ..other_bits, tables: header_bits }
  for rank, branch in coder.branches {
    invariant bits.tables == header_bits
      and bits.total()
        == header_bits + other_bits.total() + distance_bits(coder.branches, distances, orders, rank)

    bits.operands += number.size(distances[rank], orders[branch.kind])
  }

  choice = Choice { owners, distance_orders: orders }
  layout = Layout { choice, codebook, stored_tables, distances, bits }
  spec plan = layout.plan(coder)
  proof distances_add_up(coder, layout, coder.operations.size)
  prove every index in 0..coder.operations.size {
    if is_branch(coder.operations, coder.operand_tables.routines(), index) { plan.lands(index) }
  } by {
    branch_lands(coder, layout, extents, index)
  }

  prove every row, code in coder.operand_tables.routines() {
    plan.is_stored_as(call_slot, code, layout.stored_tables.routines()[row])
  } by {
    if code.symbol is :value(routine) { start_adds_up(coder, layout, extents, routine) }
  }

  prove plan.has_stored_tables()
  layout
}
