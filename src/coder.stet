// A program, with the parts of its coding that don't depend on its opcodes' tables.

import ./branches { Branch }
import ./code_table
import ./codebook { Codebook }
import ./context { Owners }
import ./number { Order }
import ./operand_table { OperandCodes, OperandTables, Slot, call_slot, slot_opcodes }
import ./orders { DistanceOrders, Orders, ValueOrders, by_opcode, kind_count }
import ./plan { Plan }
import ./program { Operation, is_closed }

pub type Coder {
  pub readonly operations: [Operation],
  pub readonly operand_tables: OperandTables,
  pub readonly value_orders: ValueOrders,
  pub readonly branches: List<Branch>,
}
  claim is_closed(@operations)
    and branches.are_all(@branches, @operations, @operand_tables.routines())

pub fn Coder.new(operations: [Operation]) -> Coder {
  proved require is_closed(operations)
  claim result.operations == operations and result.operand_tables.is_empty()

  var value_orders = [Order(0); call_slot]
  for slot in 0..call_slot {
    uses = operations.filter(each => each.opcode == slot_opcodes[slot])
    value_orders[slot] = number.best_order(uses.map(each => each.operand))
  }

  Coder {
    operations,
    operand_tables: OperandTables.empty(),
    value_orders,
    branches: branches.find(operations, []),
  }
}

// Gives push, get or set these codes, and this order for the operands that are still numbers.
pub fn Coder.set_value_table(edit self, slot: Slot, take codes: OperandCodes, order: Order) {
  proved require slot != call_slot, codes.is_empty() or code_table.is_canonical(codes)

  @operand_tables = @operand_tables.with_table(slot, codes)
  @value_orders[slot] = order
}

// A call to a listed routine has no distance, so this changes which operations are branches.
pub fn Coder.set_call_table(edit self, take codes: OperandCodes) {
  proved require codes.is_empty() or code_table.is_canonical(codes)

  @operand_tables = @operand_tables.with_table(call_slot, codes)
  @branches = branches.find(@operations, @operand_tables.routines())
}

// The orders that the header has, if distances are written with these.
pub fn Coder.header_orders(self, distance_orders: DistanceOrders) -> Orders {
  by_opcode(@value_orders, distance_orders)
}

// The plan before the distances, and so the size of the header, are known.
pub spec fn Coder.plan_without_distances(self, owners: Owners, codebook: Codebook) -> Plan {
  Plan {
    operations: @operations,
    orders: @header_orders([Order(0); kind_count]),
    owners,
    codebook,
    operand_tables: @operand_tables,
    stored_tables: @operand_tables,
    code_start: 0,
    distances: [],
  }
}
