// Why distances that were worked out from extents are right in the finished image.

part of plan

// The plan before the distances, and so the size of the header, are known.
pub spec fn Plan.without_distances(self) -> Plan {
  Plan { ..self, stored_tables: @operand_tables, code_start: 0, distances: [] }
}

pub spec fn Plan.has_extents(self, extents: [branches.Extent]) -> Bool {
  every index, extent in extents {
    extent.start == @start(index) and extent.end == @size_before(index + 1)
  }
}

pub spec fn differ_only_for_branches(a: Orders, b: Orders) -> Bool {
  every opcode: Opcode {
    opcode.operand is :target or a[Int(opcode)] == b[Int(opcode)]
  }
}

pub proof fn extents_ignore_branch_orders(plan: Plan, orders: Orders, count: Int) {
  require plan.distances.is_empty(), differ_only_for_branches(orders, plan.orders)
  decreases count
  claim every index in 0..=count {
    Plan { ..plan, orders }.size_before(index) == plan.size_before(index)
  }

  if count > 0 { extents_ignore_branch_orders(plan, orders, count - 1) }
}

pub proof fn distances_add_up(plan: Plan, all: [branches.Branch], index: Int) {
  require branches.are_all(all, plan.operations, plan.operand_tables.routines()),
    plan.distances.size == all.size
  require 0 <= index <= plan.operations.size
  decreases index
  claim plan.size_before(index)
    == plan.code_start
      + plan.without_distances().size_before(index)
      + distance_bits(
        all,
        plan.distances,
        plan.orders,
        rank_of(plan.operations, plan.operand_tables.routines(), index),
      )

  if index > 0 { distances_add_up(plan, all, index - 1) }
}

pub proof fn start_adds_up(
  plan: Plan,
  all: [branches.Branch],
  extents: [branches.Extent],
  index: Int,
) {
  spec rank = rank_of(plan.operations, plan.operand_tables.routines(), index)

  require branches.are_all(all, plan.operations, plan.operand_tables.routines()),
    plan.distances.size == all.size
  require 0 <= index < extents.size,
    extents.size == plan.operations.size,
    plan.without_distances().has_extents(extents)

  claim plan.start(index)
    == plan.code_start
      + extents[index].start
      + distance_bits(all, plan.distances, plan.orders, rank)

  distances_add_up(plan, all, index)
}

pub proof fn branch_lands(
  plan: Plan,
  all: [branches.Branch],
  extents: [branches.Extent],
  index: Int,
) {
  require branches.are_all(all, plan.operations, plan.operand_tables.routines()),
    is_branch(plan.operations, plan.operand_tables.routines(), index)
  require extents.size == plan.operations.size, plan.without_distances().has_extents(extents)
  require branches.all_land(all, extents, plan.orders, plan.distances)
  claim plan.lands(index)

  unfold branches.all_land(all, extents, plan.orders, plan.distances)
  distances_add_up(plan, all, index + 1)
  distances_add_up(plan, all, plan.operations[index].operand)
}

pub proof fn listed_branch_lands(plan: Plan, index: Int) {
  spec end = plan.size_before(index + 1)

  require plan.is_sound(), is_branch(plan.operations, plan.operand_tables.routines(), index)

  claim plan.listing().ends.get(index) == end
  claim plan.listing().starts.get(plan.operations[index].operand)
    == end + unzigzag(plan.stored_operand(index) else 0)
}

pub spec fn Plan.has_operand_code(
  self,
  image: [u8],
  index: Int,
  stored: Codeword<Operand>,
) -> Bool {
  @operations.get(index) is some(operation)
    and stored.is_at(image, @operand_start(index))
    and @number_start(index) == @operand_start(index) + stored.length
    and @is_coded_as(operation, stored.symbol)
}

pub spec fn Plan.is_coded_as(self, operation: Operation, symbol: Operand) -> Bool {
  match symbol {
    :value(value) => @is_listed_as(operation, value)
    :escape => not @operand_tables.lists(operation)
  }
}

// An operand was written with the encoder's table, and the stored one has the same code.
pub proof fn operand_code_is_stored(plan: Plan, image: [u8], index: Int, slot: Slot) {
  require plan.has_stored_tables(), 0 <= index < plan.operations.size
  require plan.has_operand(image, index), slot_of(plan.operations[index].opcode) == slot
  claim if plan.stored_tables.slots[slot].is_empty() {
    plan.number_start(index) == plan.operand_start(index)
      and not plan.operand_tables.lists(plan.operations[index])
  } else {
    any stored in plan.stored_tables.slots[slot] { plan.has_operand_code(image, index, stored) }
  }

  unfold plan.has_stored_tables()
  unfold plan.has_operand(image, index)
}

pub proof fn routine_is_listed(plan: Plan, index: Int) {
  require plan.is_sound(), plan.operations.get(index)?.opcode == :call
  claim plan.listing().ends.get(index) == plan.size_before(index + 1)
  claim plan.listing().starts.get(plan.operations[index].operand)
    == plan.start(plan.operations[index].operand)
}
