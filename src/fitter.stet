// Fits an image's number codes to its distances.
//
// The distances' orders and the distances themselves affect each other, so they're worked out in
// turn for as long as that shortens the image. Where that ends depends on where it begins.

import ./choice { Choice }
import ./code_table
import ./coder { Coder }
import ./context { no_owners }
import ./header
import ./layout { Layout }
import ./number { Order }
import ./operand_table { OperandCodes, Slot, call_slot }
import ./orders { DistanceOrders, call_kind, kind_count }
import ./outline { Outline }
import ./program { Operation, is_closed }

// Distances are first measured with this order, to find better ones. It suits nearby targets.
const trial_order = 6

pub data Fitter {
  coder: Coder,
  // The choice of the simpler encoding that tables are being added to: the single-table one for a
  // dense image, and the dense one for a packed image. It's never the choice that's being made.
  baseline: Choice,
}

// Its baseline is the single-table image.
pub fn Fitter.new(operations: [Operation]) -> Fitter {
  proved require is_closed(operations)
  claim result.coder.operations == operations and result.coder.operand_tables.is_empty()

  trial = Choice { owners: no_owners, distance_orders: [trial_order; kind_count] }
  var fitter = Fitter { coder: Coder.new(operations), baseline: trial }
  fitter.baseline = fitter.fit(trial).choice
  fitter
}

// The same fitter, but with these codes for one opcode's operands, and this order for those that
// are still written as numbers. For calls those are distances, so it's only an order to try.
pub fn Fitter.with_table(take self, slot: Slot, take codes: OperandCodes, order: Order) -> Fitter {
  proved require codes.is_empty() or code_table.is_canonical(codes)
  claim result.coder.operations == old @coder.operations
  claim result.coder.operand_tables.slots
    == (old @coder).operand_tables.slots.with_item_at(slot, old codes)

  if slot == call_slot {
    @coder.set_call_table(codes)
    @baseline.distance_orders[call_kind] = order
  } else {
    @coder.set_value_table(slot, codes, order)
  }

  self
}

// Returns the shortest layout that it finds with the choice's tables, beginning with its orders.
// The layout's own choice has the orders that it ended with.
pub fn Fitter.fit(self, choice: Choice) -> Layout {
  claim result.choice.owners == choice.owners and result.plan(@coder).is_sound()
  claim result.bits.total() == result.plan(@coder).size()
  claim is_fitted(@coder, result)
  claim result.bits.total() == bits_with(@coder, result.choice)
  claim result.bits.total() <= bits_with(@coder, choice)

  // Fitting a second time changes nothing, so a caller never has to repeat it.
  claim @is_final(result.choice)
  claim if @is_final(choice) { result.choice == choice }

  outline = Outline.new(@coder, choice.owners)
  var best = Layout.new(@coder, outline, choice.distance_orders)
  var tried: List<DistanceOrders> = [choice.distance_orders], rivals = @rivals_of(best)
  loop {
    invariant best.choice.owners == choice.owners
      and best.plan(@coder).is_sound()
      and best.bits.total() == best.plan(@coder).size()
    invariant best == Layout.new(@coder, outline, best.choice.distance_orders)
    invariant best.bits.total() <= bits_with(@coder, choice)
    invariant is_unbeaten_by(@coder, outline, best, tried)
    invariant rivals == @rivals_of(best)
    invariant if @is_final(choice) { best.choice == choice }

    orders = rivals.first_where(rival => not tried.has(rival)) else break
    tried.push(orders)
    other = Layout.new(@coder, outline, orders)
    if other.bits.total() < best.bits.total() { (rivals, best) = (@rivals_of(other), other) }
  }

  prove every rival in rivals { tried.has(rival) }
  prove every fitted in fitted_orders(@coder, best.distances) { tried.has(fitted) }
  best
}

pub fn Fitter.image_bits(self, choice: Choice) -> Int { @fit(choice).bits.total() }

// The orders that might shorten a layout.
fn Fitter.rivals_of(self, layout: Layout) -> List<DistanceOrders> {
  claim every fitted in fitted_orders(@coder, layout.distances) { result.has(fitted) }

  var rivals = fitted_orders(@coder, layout.distances)

  // Without its only table, an image is the baseline again, whose size the user can see. A fit that
  // began elsewhere could end up longer than that, and the table would then be said to save more
  // than it does. So the baseline's own orders are tried too.
  if layout.choice.owners == @baseline.owners { rivals.push(@baseline.distance_orders) }
  rivals
}

// The orders that write these distances in the fewest bits, with and without the bits that store
// the orders themselves. Either may give the shorter image, since a shorter code also shortens the
// branches that pass over it.
fn fitted_orders(coder: Coder, distances: [u32]) -> List<DistanceOrders> {
  var by_kind = List.filled(kind_count, List<u32>())
  for rank, branch in coder.branches { by_kind[branch.kind].push(distances[rank]) }

  var with_header = [Order(0); kind_count], without_header = [Order(0); kind_count]
  for kind in 0..kind_count {
    sizes = number.sizes_by_order(by_kind[kind])
    totals = List.filled_by(sizes.size, order => sizes[order] + header.order_bits(order))
    with_header[kind] = number.cheapest_order(totals)
    without_header[kind] = number.cheapest_order(sizes)
  }

  [with_header, without_header]
}

// The size of the image that has just this choice's orders.
pub spec fn bits_with(coder: Coder, choice: Choice) -> Int {
  opaque

  Layout.new(coder, Outline.new(coder, choice.owners), choice.distance_orders).bits.total()
}

// Whether fitting the orders to a layout's own distances would fail to shorten it.
pub spec fn is_fitted(coder: Coder, layout: Layout) -> Bool {
  opaque

  outline = Outline.new(coder, layout.choice.owners)
  is_unbeaten_by(coder, outline, layout, fitted_orders(coder, layout.distances))
}

// Whether a fit would find nothing better than this choice's orders.
pub spec fn Fitter.is_final(self, choice: Choice) -> Bool {
  opaque

  outline = Outline.new(@coder, choice.owners)
  layout = Layout.new(@coder, outline, choice.distance_orders)
  is_unbeaten_by(@coder, outline, layout, @rivals_of(layout))
}

// Whether none of these orders would give a shorter layout.
spec fn is_unbeaten_by(
  coder: Coder,
  outline: Outline,
  layout: Layout,
  rivals: [DistanceOrders],
) -> Bool {
  every orders in rivals {
    Layout.new(coder, outline, orders).bits.total() >= layout.bits.total()
  }
}
