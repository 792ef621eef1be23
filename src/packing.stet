// Chooses a packed image's operand tables, and the values in them.

import ./census { Census, MaxValues }
import ./choice { Choice }
import ./code_table { CodeLength }
import ./header
import ./fitter { Fitter }
import ./number { unzigzag }
import ./opcode { Opcode }
import ./operand_table { OperandCodes, OperandTables, slot_count, slot_of, slot_opcodes }
import ./program { Operation, is_closed }
import ./selection

// What was chosen. The fitter has the operand tables, and there's a census for each slot.
pub data Packing { fitter: Fitter, choice: Choice, censuses: List<Census> }

// Starts from the dense image and the tables that look best, and removes what doesn't pay.
pub fn choose(operations: [Operation], max_values: MaxValues) -> Packing {
  proved require is_closed(operations)
  claim result.fitter.coder.operations == operations
  claim result.censuses.size == slot_count and every slot, census in result.censuses {
    census.slot == slot and pays(census, result.fitter, result.choice)
  }

  claim selection.is_settled(result.fitter, result.choice)
  claim if result.fitter.coder.operand_tables.is_empty() {
    result.fitter == Fitter.new(operations)
      and result.choice == selection.choose(Fitter.new(operations))
  } else {
    result.fitter.image_bits(result.choice)
      < Fitter.new(operations).image_bits(selection.choose(Fitter.new(operations)))
  }

  plain = Fitter.new(operations)
  dense_choice = selection.choose(plain)
  dense = plain.fit(dense_choice)
  var fitter = Fitter { ..plain, baseline: dense_choice }, choice = dense_choice
  censuses = List.filled_by(slot_count, slot => Census.new(plain.coder, dense, slot, max_values))

  for census in censuses { fitter = with_best_proposal(census, fitter, choice) }
  settle(censuses, edit fitter, edit choice)

  // Tables that each pay when the others are there might still not pay together.
  if fitter.coder.operand_tables.is_empty() or fitter.image_bits(choice) >= dense.bits.total() {
    return Packing { fitter: plain, choice: dense_choice, censuses }
  }

  Packing { fitter, choice, censuses }
}

// Lists whichever of the census's proposals gives the shorter image.
fn with_best_proposal(census: Census, take fitter: Fitter, choice: Choice) -> Fitter {
  from fitter
  claim result.coder.operations == (old fitter).coder.operations

  proposals = census.proposals()
  best = proposals.find_min_by(values => census.list(copy fitter, values).image_bits(choice))
    else return fitter
  census.list(fitter, proposals[best])
}

// Whether the image would be longer without this table, or with any one of its values unlisted.
pub spec fn pays(census: Census, fitter: Fitter, choice: Choice) -> Bool {
  opaque

  bits = fitter.image_bits(choice)
  fitter.coder.operand_tables.slots[census.slot].is_empty()
    or (census.list(fitter, []).image_bits(choice) > bits
      and every value in fitter.coder.operand_tables.values(census.slot) {
        census.unlist(fitter, value).image_bits(choice) > bits
      })
}

// Pruning the operand tables and choosing the extra ones both move addresses, so each can give the
// other more to do. They take turns until one of them changes nothing, or no operand table is left.
fn settle(censuses: [Census], edit fitter: Fitter, edit choice: Choice) {
  claim fitter.coder.operations == (old fitter).coder.operations
  claim fitter.coder.operand_tables.is_empty()
    or (selection.is_settled(fitter, choice)
      and every census in censuses { pays(census, fitter, choice) })

  choice = fitter.fit(choice).choice
  prune_all(censuses, edit fitter, edit choice)
  while not fitter.coder.operand_tables.is_empty() {
    invariant every census in censuses { pays(census, fitter, choice) }

    improved = selection.improve(fitter, choice)
    if improved == choice { return }
    choice = improved
    if not prune_all(censuses, edit fitter, edit choice) { return }
  }
}

// Prunes the tables until a whole round removes nothing, since one removal can stop another value
// from paying. Returns whether anything was removed.
fn prune_all(censuses: [Census], edit fitter: Fitter, edit choice: Choice) -> ignorable Bool {
  claim fitter.coder.operations == (old fitter).coder.operations
  claim every census in censuses { pays(census, fitter, choice) }
  claim result or (identical(fitter, old fitter) and choice == old choice)

  var has_removed = false
  loop {
    invariant has_removed or (identical(fitter, old fitter) and choice == old choice)

    var all_pay = true
    for done, census in censuses {
      invariant has_removed or not all_pay or identical(fitter, old fitter)
      invariant if all_pay {
        every other in censuses[..done] { pays(other, fitter, choice) }
      }

      if prune(census, edit fitter, choice) { all_pay = false }
    }

    if all_pay { return has_removed }
    has_removed = true
    choice = fitter.fit(choice).choice
  }
}

// Removes each of a table's values that doesn't pay, and then the table if that doesn't. Each is
// judged by the exact size of the whole image. Returns whether anything was removed.
fn prune(census: Census, edit fitter: Fitter, choice: Choice) -> Bool {
  claim fitter.coder.operations == (old fitter).coder.operations
  claim result or (identical(fitter, old fitter) and pays(census, fitter, choice))

  if fitter.coder.operand_tables.slots[census.slot].is_empty() { return false }
  var best = fitter.image_bits(choice), has_changed = false
  values = fitter.coder.operand_tables.values(census.slot)
  for done, value in reverse values {
    invariant has_changed
      or (identical(fitter, old fitter)
        and best == fitter.image_bits(choice)
        and every other in values[done..] {
          census.unlist(fitter, other).image_bits(choice) > best
        })

    candidate = census.unlist(fitter, value)
    bits = candidate.image_bits(choice)
    if bits <= best { (fitter, best, has_changed) = (candidate, bits, true) }
  }

  without_table = census.list(fitter, [])
  if without_table.image_bits(choice) > best { return has_changed }
  fitter = without_table
  true
}

// A value is a constant, an address, or the number of a routine's first instruction, counting from
// 0. Its code is the low `length` bits of `bits`.
pub data ValueCode { value: Int, length: CodeLength, bits: u8 }

pub data EscapeCode { length: CodeLength, bits: u8 }

// The table for one opcode's operands, with the shortest codes first. Without it, the rest of the
// image would be `saved_bits` longer.
pub data OperandTable {
  opcode: Opcode,
  values: List<ValueCode>,
  escape: EscapeCode?,
  occupied_bits: Int,
  saved_bits: Int,
} where saved_bits > occupied_bits

// Whether just the opcodes that have a table are in the report.
pub spec fn are_reported(tables: OperandTables, report: [OperandTable]) -> Bool {
  every slot, codes in tables.slots {
    codes.is_empty() != report.any(reported => reported.opcode == slot_opcodes[slot])
  }
}

pub fn Packing.describe(self) -> List<OperandTable> {
  claim are_reported(@fitter.coder.operand_tables, result)
  claim every reported in result {
    slot_of(reported.opcode) is some(slot)
      and @censuses[slot].list(@fitter, []).image_bits(@choice)
        == @fitter.image_bits(@choice) - reported.occupied_bits + reported.saved_bits
  }

  chosen = @fitter.fit(@choice)
  var tables = List<OperandTable>()
  for slot, codes in @fitter.coder.operand_tables.slots {
    invariant every other in 0..slot_count {
      (other < slot and not @fitter.coder.operand_tables.slots[other].is_empty())
        == tables.any(reported => reported.opcode == slot_opcodes[other])
    }

    invariant every reported in tables {
      slot_of(reported.opcode) is some(own)
        and @censuses[own].list(@fitter, []).image_bits(@choice)
          == @fitter.image_bits(@choice) - reported.occupied_bits + reported.saved_bits
    }

    if codes.is_empty() { continue }
    opcode = slot_opcodes[slot]
    occupied_bits = header.operand_table_bits(chosen.stored_tables.slots[slot])
    bits_without = @censuses[slot].list(copy @fitter, []).image_bits(@choice)
    tables.push(OperandTable {
      opcode,
      values: value_codes(opcode, codes),
      escape: escape_code(codes),
      occupied_bits,
      saved_bits: bits_without - (chosen.bits.total() - occupied_bits),
    })
  }

  tables
}

fn value_codes(opcode: Opcode, codes: OperandCodes) -> List<ValueCode> {
  codes.filter_map(code => {
    :value(operand) = code.symbol else return none
    value = if opcode.operand is :constant { Int(unzigzag(operand)) } else { Int(operand) }
    ValueCode { value, length: code.length, bits: code.bits }
  })
}

fn escape_code(codes: OperandCodes) -> EscapeCode? {
  code = try codes.first_where(code => code.symbol is :escape)
  EscapeCode { length: code.length, bits: code.bits }
}
