// Chooses a packed image's operand tables, and the values in them.

import ./census { Census, MaxValues, with_values, without_table, without_value }
import ./choice { Choice }
import ./fitter { Fitter }
import ./operand_table { slot_count }
import ./program { Operation, is_closed }
import ./selection

// What was chosen. The fitter has the operand tables, and there's a census for each slot.
pub data Packing { fitter: Fitter, choice: Choice, censuses: List<Census> }

// Starts from the dense image and the tables that look best, and removes what doesn't pay.
pub fn choose(operations: [Operation], max_values: MaxValues) -> Packing {
  proved require is_closed(operations)
  claim result.fitter.coder.operations == operations
  claim result.censuses.size == slot_count and every slot, census in result.censuses {
    census.slot == slot and pays(census, result.fitter, result.choice)
  }

  claim selection.is_settled(result.fitter, result.choice)
  claim if result.fitter.coder.operand_tables.is_empty() {
    result.fitter == Fitter.new(operations)
      and result.choice == selection.choose(Fitter.new(operations))
  } else {
    result.fitter.image_bits(result.choice)
      < Fitter.new(operations).image_bits(selection.choose(Fitter.new(operations)))
  }

  plain = Fitter.new(operations)
  dense_choice = selection.choose(plain)
  dense = plain.fit(dense_choice)
  var fitter = Fitter { ..plain, baseline: dense_choice }, choice = dense_choice
  censuses = List.filled_by(slot_count, slot => Census.new(plain.coder, dense, slot, max_values))

  for census in censuses { fitter = with_best_proposal(census, fitter, choice) }
  settle(censuses, edit fitter, edit choice)

  // Tables that each pay when the others are there might still not pay together.
  if fitter.coder.operand_tables.is_empty() or fitter.image_bits(choice) >= dense.bits.total() {
    return Packing { fitter: plain, choice: dense_choice, censuses }
  }

  Packing { fitter, choice, censuses }
}

// Lists whichever of the census's proposals gives the shorter image.
fn with_best_proposal(census: Census, take fitter: Fitter, choice: Choice) -> Fitter {
  from fitter
  claim result.coder.operations == (old fitter).coder.operations

  proposals = census.proposals()
  best = proposals.find_min_by(
    values => with_values(copy fitter, census, values).image_bits(choice)
  ) else return fitter
  with_values(fitter, census, proposals[best])
}

// Whether the image would be longer without this table, or with any one of its values unlisted.
pub spec fn pays(census: Census, fitter: Fitter, choice: Choice) -> Bool {
  opaque

  bits = fitter.image_bits(choice)
  fitter.coder.operand_tables.slots[census.slot].is_empty()
    or (without_table(fitter, census).image_bits(choice) > bits
      and every value in fitter.coder.operand_tables.values(census.slot) {
        without_value(fitter, census, value).image_bits(choice) > bits
      })
}

// Pruning the operand tables and choosing the extra ones both move addresses, so each can give the
// other more to do. They take turns until one of them changes nothing, or no operand table is left.
fn settle(censuses: [Census], edit fitter: Fitter, edit choice: Choice) {
  claim fitter.coder.operations == (old fitter).coder.operations
  claim fitter.coder.operand_tables.is_empty()
    or (selection.is_settled(fitter, choice)
      and every census in censuses { pays(census, fitter, choice) })

  choice = fitter.fit(choice).choice
  prune_all(censuses, edit fitter, edit choice)
  while not fitter.coder.operand_tables.is_empty() {
    invariant every census in censuses { pays(census, fitter, choice) }

    improved = selection.improve(fitter, choice)
    if improved == choice { return }
    choice = improved
    if not prune_all(censuses, edit fitter, edit choice) { return }
  }
}

// Prunes the tables until a whole round removes nothing, since one removal can stop another value
// from paying. Returns whether anything was removed.
fn prune_all(censuses: [Census], edit fitter: Fitter, edit choice: Choice) -> ignorable Bool {
  claim fitter.coder.operations == (old fitter).coder.operations
  claim every census in censuses { pays(census, fitter, choice) }
  claim result or (identical(fitter, old fitter) and choice == old choice)

  var has_removed = false
  loop {
    var all_pay = true
    for done, census in censuses {
      invariant has_removed or not all_pay or identical(fitter, old fitter)
      invariant if all_pay {
        every other in censuses[..done] { pays(other, fitter, choice) }
      }

      if prune(census, edit fitter, choice) { all_pay = false }
    }

    if all_pay { return has_removed }
    has_removed = true
    choice = fitter.fit(choice).choice
  }
}

// Removes each of a table's values that doesn't pay, and then the table if that doesn't. Each is
// judged by the exact size of the whole image. Returns whether anything was removed.
fn prune(census: Census, edit fitter: Fitter, choice: Choice) -> Bool {
  claim fitter.coder.operations == (old fitter).coder.operations
  claim result or (identical(fitter, old fitter) and pays(census, fitter, choice))

  if fitter.coder.operand_tables.slots[census.slot].is_empty() { return false }
  var best = fitter.image_bits(choice), has_changed = false
  values = fitter.coder.operand_tables.values(census.slot)
  for done, value in reverse values {
    invariant has_changed
      or (identical(fitter, old fitter)
        and best == fitter.image_bits(choice)
        and every other in values[done..] {
          without_value(fitter, census, other).image_bits(choice) > best
        })

    candidate = without_value(fitter, census, value)
    bits = candidate.image_bits(choice)
    if bits <= best { (fitter, best, has_changed) = (candidate, bits, true) }
  }

  unlisted = without_table(fitter, census)
  if unlisted.image_bits(choice) > best { return has_changed }
  fitter = unlisted
  true
}
