// Why distances that were worked out from extents are right in the finished image.

part of plan

// The plan before the distances, and so the size of the header, are known.
pub spec fn Plan.without_distances(self) -> Plan {
  Plan { ..self, stored_tables: @operand_tables, code_start: 0, distances: [] }
}

pub spec fn Plan.has_extents(self, extents: [branches.Extent]) -> Bool {
  every index, extent in extents {
    extent.start == @start(index) and extent.end == @size_before(index + 1)
  }
}

pub proof fn distances_add_up(plan: Plan, all: [branches.Branch], index: Int) {
  require branches.are_all(all, plan.operations, plan.operand_tables.routines()),
    plan.distances.size == all.size
  require 0 <= index <= plan.operations.size
  decreases index
  claim plan.size_before(index)
    == plan.code_start
      + plan.without_distances().size_before(index)
      + distance_bits(
        all,
        plan.distances,
        plan.orders,
        rank_of(plan.operations, plan.operand_tables.routines(), index),
      )

  if index > 0 { distances_add_up(plan, all, index - 1) }
}

pub proof fn branch_lands(
  plan: Plan,
  all: [branches.Branch],
  extents: [branches.Extent],
  index: Int,
) {
  require branches.are_all(all, plan.operations, plan.operand_tables.routines()),
    is_branch(plan.operations, plan.operand_tables.routines(), index)
  require extents.size == plan.operations.size, plan.without_distances().has_extents(extents)
  require branches.all_land(all, extents, plan.orders, plan.distances)
  claim plan.lands(index)

  unfold branches.are_all(all, plan.operations, plan.operand_tables.routines())
  unfold branches.all_land(all, extents, plan.orders, plan.distances)
  distances_add_up(plan, all, index + 1)
  distances_add_up(plan, all, plan.operations[index].operand)
}

pub proof fn listed_branch_lands(plan: Plan, index: Int) {
  spec end = plan.size_before(index + 1)

  require plan.is_sound(), is_branch(plan.operations, plan.operand_tables.routines(), index)

  claim plan.listing().ends.get(index) == end
  claim plan.listing().starts.get(plan.operations[index].operand)
    == end + unzigzag(plan.stored_operand(index) else 0)
}
