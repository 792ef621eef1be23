// What's left to choose of an image, once its operands' tables are known.

import ./context { Owners }
import ./opcode { opcode_count }
import ./orders { DistanceOrders }

// Which opcodes own tables, and how distances are written.
pub data Choice { owners: Owners, distance_orders: DistanceOrders }

// The same choice, but with one opcode's table added or removed.
pub fn Choice.toggled(self, owner: Size) -> Choice {
  require owner < opcode_count
  claim every other in 0..opcode_count {
    (result.owners[other] != @owners[other]) == (other == owner)
  }

  claim result.distance_orders == @distance_orders

  var changed = self
  changed.owners[owner] = not @owners[owner]
  changed
}
