// The orders of an image's number codes (number.stet), which are of two sorts. Those of constants
// and addresses depend only on the operands, so a Coder has them. Those of distances depend on
// every table, so they're part of a Choice. They only come together for the header.

import ./number { Order }
import ./opcode { Opcode, opcode_count }
import ./operand_table { call_slot, slot_of, slot_opcodes }

// The orders for push, get and set, by their slots.
pub type ValueOrders = [Order; call_slot]

// The opcodes that are written with a distance. A branch's kind is a place in this list.
const branch_opcodes: [Opcode; 4] = [:jump, :jump_if_zero, :jump_if_not_zero, :call]
pub const kind_count = branch_opcodes.size
pub const call_kind = 3

pub type BranchKind = Int where 0 <= it < kind_count

pub inline table kind_of(opcode: Opcode) -> BranchKind? {
  :jump             => 0
  :jump_if_zero     => 1
  :jump_if_not_zero => 2
  :call             => call_kind
  else              => none
}

// The order for each kind of branch.
pub type DistanceOrders = [Order; kind_count]

// The order of each opcode's operands, as the header has them.
pub type Orders = [Order; opcode_count]

pub fn by_opcode(values: ValueOrders, distances: DistanceOrders) -> Orders {
  claim every opcode: Opcode {
    if kind_of(opcode) is some(kind) {
      result[Int(opcode)] == distances[kind]
    } else if slot_of(opcode) is some(slot) {
      result[Int(opcode)] == values[slot]
    }
  }

  var orders = [Order(0); opcode_count]
  for slot, order in values { orders[Int(slot_opcodes[slot])] = order }
  for kind, order in distances { orders[Int(branch_opcodes[kind])] = order }
  orders
}
