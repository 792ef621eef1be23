// What it means for a layout's orders to fit its distances.

part of layout

// The size of the image whose branches have just these orders.
pub spec fn Coder.bits_with(self, owners: Owners, orders: Orders) -> Int {
  opaque

  @complete(@outline(owners), @orders_from(orders)).bits.total()
}

// Whether fitting the branches' orders to a layout's own distances would fail to shorten it.
pub spec fn Coder.is_fitted(self, layout: Layout) -> Bool {
  opaque

  @is_unbeaten_by(@outline(layout.owners), layout, @fitted_orders(layout.distances))
}

// Whether none of these orders would give a shorter layout.
spec fn Coder.is_unbeaten_by(self, outline: Outline, layout: Layout, rivals: [Orders]) -> Bool {
  every orders in rivals {
    differ_only_for_branches(orders, @orders)
      and @complete(outline, orders).bits.total() >= layout.bits.total()
  }
}

spec fn Coder.has_outline(self, outline: Outline) -> Bool {
  opaque

  Outline { owners, codebook, extents, other_bits } = outline
  plan = @first_plan(owners, codebook)
  extents.size == @operations.size
    and plan.has_extents(extents)
    and other_bits.tables == 0
    and other_bits.total() == plan.size_before(@operations.size)
    and every owner, is_owner in owners { is_owner or not codebook.has_extra_table(owner) }
}
