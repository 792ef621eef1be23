// Works out the addresses that the call table stores for its routines.

import ./branches { Extent, distance_bits, rank_of }
import ./code_table { Codeword }
import ./coder { Coder }
import ./operand_table { Operand, OperandTables, call_slot }
import ./orders { DistanceOrders }

// Replaces each listed routine with its address. That counts from the first instruction, so it
// doesn't depend on the size of the table that it's stored in.
pub fn stored_tables(
  coder: Coder,
  extents: [Extent],
  distances: [u32],
  orders: DistanceOrders,
) -> OperandTables {
  spec routines = coder.operand_tables.routines()

  claim every slot in 0..call_slot { result.slots[slot] == coder.operand_tables.slots[slot] }
  claim result.routines().size == routines.size and every row, code in routines {
    is_placed(coder, code, result.routines()[row], extents, distances, orders)
  }

  if not coder.operand_tables.has_table(:call) { return coder.operand_tables }
  totals = branches.running_totals(coder.branches, distances, orders)
  stored = coder.operand_tables.routines().map(code => placed(coder, code, extents, totals))
  proof code_table.stays_canonical(routines, stored)
  coder.operand_tables.with_table(call_slot, stored)
}

fn placed(
  coder: Coder,
  code: Codeword<Operand>,
  extents: [Extent],
  totals: [Int],
) -> Codeword<Operand> {
  claim result.length == code.length and result.bits == code.bits
  claim match code.symbol {
    :value(routine) => result.symbol is :value(address)
      and routine < extents.size
      and totals.get(rank_of(coder.operations, coder.operand_tables.routines(), routine))
        == address - extents[routine].start
    :escape => result.symbol is :escape
  }

  :value(routine) = code.symbol else return code
  rank = branches.count_before(coder.branches, routine)
  Codeword { ..code, symbol: :value(u32(extents[routine].start + totals[rank])) }
}

// This is what `placed` is checked against, so it doesn't call that.
spec fn is_placed(
  coder: Coder,
  code: Codeword<Operand>,
  stored: Codeword<Operand>,
  extents: [Extent],
  distances: [u32],
  orders: DistanceOrders,
) -> Bool {
  stored.length == code.length and stored.bits == code.bits and match code.symbol {
    :value(routine) => {
      rank = rank_of(coder.operations, coder.operand_tables.routines(), routine)
      stored.symbol is :value(address)
        and routine < extents.size
        and address
          == extents[routine].start + distance_bits(coder.branches, distances, orders, rank)
    }
    :escape => stored.symbol is :escape
  }
}
