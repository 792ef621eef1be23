// Why distances that were worked out from extents are right in the finished image.

part of layout

proof fn distances_add_up(coder: Coder, layout: Layout, index: Int) {
  spec rank = rank_of(coder.operations, coder.operand_tables.routines(), index)

  require layout.distances.size == coder.branches.size, 0 <= index <= coder.operations.size
  decreases index

  claim layout.plan(coder).size_before(index)
    == layout.bits.tables
      + coder.plan_without_distances(layout.choice.owners, layout.codebook).size_before(index)
      + distance_bits(coder.branches, layout.distances, layout.choice.distance_orders, rank)

  if index > 0 { distances_add_up(coder, layout, index - 1) }
}

proof fn start_adds_up(coder: Coder, layout: Layout, extents: [Extent], index: Int) {
  spec rank = rank_of(coder.operations, coder.operand_tables.routines(), index)

  require layout.distances.size == coder.branches.size
  require 0 <= index < extents.size, extents.size == coder.operations.size
  require has_extents(coder.plan_without_distances(layout.choice.owners, layout.codebook), extents)

  claim layout.plan(coder).start(index)
    == layout.bits.tables
      + extents[index].start
      + distance_bits(coder.branches, layout.distances, layout.choice.distance_orders, rank)

  distances_add_up(coder, layout, index)
}

proof fn branch_lands(coder: Coder, layout: Layout, extents: [Extent], index: Int) {
  spec orders = layout.choice.distance_orders

  require is_branch(coder.operations, coder.operand_tables.routines(), index)
  require extents.size == coder.operations.size
  require has_extents(coder.plan_without_distances(layout.choice.owners, layout.codebook), extents)
  require branches.all_land(coder.branches, extents, orders, layout.distances)

  claim layout.plan(coder).lands(index)

  unfold branches.all_land(coder.branches, extents, orders, layout.distances)
  distances_add_up(coder, layout, index + 1)
  distances_add_up(coder, layout, coder.operations[index].operand)
}
