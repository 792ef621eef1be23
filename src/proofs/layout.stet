// Why distances that were worked out from extents are right in the finished image.

part of layout

pub spec fn Coder.has_outline(self, outline: Outline) -> Bool {
  opaque

  Outline { owners, codebook, extents, other_bits } = outline
  plan = @plan_without_distances(owners, codebook)
  extents.size == @operations.size
    and has_extents(plan, extents)
    and other_bits.tables == 0
    and other_bits.total() == plan.size_before(@operations.size)
    and every owner, is_owner in owners { is_owner or not codebook.has_extra_table(owner) }
}

spec fn has_extents(plan: Plan, extents: [Extent]) -> Bool {
  every index, extent in extents {
    extent.start == plan.start(index) and extent.end == plan.size_before(index + 1)
  }
}

proof fn distances_add_up(coder: Coder, layout: Layout, index: Int) {
  spec rank = rank_of(coder.operations, coder.operand_tables.routines(), index)

  require layout.distances.size == coder.branches.size, 0 <= index <= coder.operations.size
  decreases index

  claim coder.plan(layout).size_before(index)
    == layout.bits.tables
      + coder.plan_without_distances(layout.choice.owners, layout.codebook).size_before(index)
      + distance_bits(coder.branches, layout.distances, layout.choice.distance_orders, rank)

  if index > 0 { distances_add_up(coder, layout, index - 1) }
}

proof fn start_adds_up(coder: Coder, layout: Layout, extents: [Extent], index: Int) {
  spec rank = rank_of(coder.operations, coder.operand_tables.routines(), index)

  require layout.distances.size == coder.branches.size
  require 0 <= index < extents.size, extents.size == coder.operations.size
  require has_extents(coder.plan_without_distances(layout.choice.owners, layout.codebook), extents)

  claim coder.plan(layout).start(index)
    == layout.bits.tables
      + extents[index].start
      + distance_bits(coder.branches, layout.distances, layout.choice.distance_orders, rank)

  distances_add_up(coder, layout, index)
}

proof fn branch_lands(coder: Coder, layout: Layout, extents: [Extent], index: Int) {
  spec orders = layout.choice.distance_orders

  require is_branch(coder.operations, coder.operand_tables.routines(), index)
  require extents.size == coder.operations.size
  require has_extents(coder.plan_without_distances(layout.choice.owners, layout.codebook), extents)
  require branches.all_land(coder.branches, extents, orders, layout.distances)

  claim coder.plan(layout).lands(index)

  unfold branches.all_land(coder.branches, extents, orders, layout.distances)
  distances_add_up(coder, layout, index + 1)
  distances_add_up(coder, layout, coder.operations[index].operand)
}
