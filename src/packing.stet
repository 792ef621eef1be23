// Chooses a packed image's operand tables, and the values in them.

import ./census { Census, MaxValues }
import ./choice { Choice }
import ./code_table { CodeLength }
import ./header
import ./layout { Coder }
import ./number { unzigzag }
import ./opcode { Opcode }
import ./operand_table { OperandCodes, OperandTables, slot_count, slot_of, slot_opcodes }
import ./program { Operation, is_closed }
import ./selection { image_bits }

// What was chosen. The coder has the operand tables, and there's a census for each slot.
pub data Packing { coder: Coder, choice: Choice, censuses: List<Census> }

// Starts from the dense image and the tables that look best, and removes what doesn't pay.
pub fn choose(operations: [Operation], max_values: MaxValues) -> Packing {
  proved require is_closed(operations)
  claim result.coder.operations == operations
  claim result.censuses.size == slot_count and every slot, census in result.censuses {
    census.slot == slot and pays(census, result.coder, result.choice)
  }

  claim selection.is_settled(result.coder, result.choice)
  claim if result.coder.operand_tables.is_empty() {
    result.coder == Coder.new(operations)
      and result.choice == selection.choose(Coder.new(operations))
  } else {
    image_bits(result.coder, result.choice)
      < image_bits(Coder.new(operations), selection.choose(Coder.new(operations)))
  }

  plain = Coder.new(operations)
  dense_choice = selection.choose(plain)
  dense = plain.lay_out(dense_choice)
  var coder = (copy plain).with_baseline(dense_choice), choice = dense_choice
  censuses = List.filled_by(slot_count, slot => Census.new(coder, dense, slot, max_values))

  for census in censuses { coder = with_best_proposal(census, coder, choice) }
  settle(censuses, edit coder, edit choice)

  // Tables that each pay when the others are there might still not pay together.
  if coder.operand_tables.is_empty() or image_bits(coder, choice) >= dense.bits.total() {
    return Packing { coder: plain, choice: dense_choice, censuses }
  }

  Packing { coder, choice, censuses }
}

// Lists whichever of the census's proposals gives the shorter image.
fn with_best_proposal(census: Census, take coder: Coder, choice: Choice) -> Coder {
  from coder
  claim result.operations == (old coder).operations

  proposals = census.proposals()
  best = proposals.find_min_by(values => image_bits(census.list(copy coder, values), choice))
    else return coder
  census.list(coder, proposals[best])
}

// Whether the image would be longer without this table, or with any one of its values unlisted.
pub spec fn pays(census: Census, coder: Coder, choice: Choice) -> Bool {
  opaque

  bits = image_bits(coder, choice)
  coder.operand_tables.slots[census.slot].is_empty()
    or (image_bits(census.list(coder, []), choice) > bits
      and every value in coder.operand_tables.values(census.slot) {
        image_bits(census.unlist(coder, value), choice) > bits
      })
}

// Each change moves addresses, and so can stop another table or value from paying. So this goes on
// until a whole round changes nothing.
fn settle(censuses: [Census], edit coder: Coder, edit choice: Choice) {
  claim coder.operations == (old coder).operations
  claim coder.operand_tables.is_empty()
    or (selection.is_settled(coder, choice)
      and every census in censuses { pays(census, coder, choice) })

  // Whether the extra tables have been chosen since the operand tables last changed.
  var is_improved = false
  while not coder.operand_tables.is_empty() {
    // This is why they needn't be chosen again.
    invariant if is_improved { selection.is_settled(coder, choice) }

    if not is_improved { selection.update_orders(coder, edit choice) }
    var has_changed = false
    for done, census in censuses {
      invariant has_changed or every other in censuses[..done] { pays(other, coder, choice) }

      if prune(census, edit coder, choice) { has_changed = true }
    }

    if has_changed {
      is_improved = false
      continue
    }

    if is_improved { return }
    improved = selection.improve(coder, choice)
    if improved == choice { return }
    (choice, is_improved) = (improved, true)
  }
}

// Removes each of a table's values that doesn't pay, and then the table if that doesn't. Each is
// judged by the exact size of the whole image. Returns whether anything was removed.
fn prune(census: Census, edit coder: Coder, choice: Choice) -> Bool {
  claim coder.operations == (old coder).operations
  claim result or (identical(coder, old coder) and pays(census, coder, choice))

  if coder.operand_tables.slots[census.slot].is_empty() { return false }
  var best = image_bits(coder, choice), has_changed = false
  values = coder.operand_tables.values(census.slot)
  for done, value in reverse values {
    invariant has_changed
      or (identical(coder, old coder)
        and best == image_bits(coder, choice)
        and every other in values[done..] {
          image_bits(census.unlist(coder, other), choice) > best
        })

    candidate = census.unlist(coder, value)
    bits = image_bits(candidate, choice)
    if bits <= best { (coder, best, has_changed) = (candidate, bits, true) }
  }

  without_table = census.list(coder, [])
  if image_bits(without_table, choice) > best { return has_changed }
  coder = without_table
  true
}

// A value is a constant, an address, or the number of a routine's first instruction, counting from
// 0. Its code is the low `length` bits of `bits`.
pub data ValueCode { value: Int, length: CodeLength, bits: u8 }

pub data EscapeCode { length: CodeLength, bits: u8 }

// The table for one opcode's operands, with the shortest codes first. Without it, the rest of the
// image would be `saved_bits` longer.
pub data OperandTable {
  opcode: Opcode,
  values: List<ValueCode>,
  escape: EscapeCode?,
  occupied_bits: Int,
  saved_bits: Int,
} where saved_bits > occupied_bits

// Whether just the opcodes that have a table are in the report.
pub spec fn are_reported(tables: OperandTables, report: [OperandTable]) -> Bool {
  every slot, codes in tables.slots {
    codes.is_empty() != report.any(reported => reported.opcode == slot_opcodes[slot])
  }
}

pub fn Packing.describe(self) -> List<OperandTable> {
  claim are_reported(@coder.operand_tables, result)
  claim every reported in result {
    slot_of(reported.opcode) is some(slot)
      and image_bits(@censuses[slot].list(@coder, []), @choice)
        == image_bits(@coder, @choice) - reported.occupied_bits + reported.saved_bits
  }

  chosen = @coder.lay_out(@choice)
  var tables = List<OperandTable>()
  for slot, codes in @coder.operand_tables.slots {
    invariant every other in 0..slot_count {
      (other < slot and not @coder.operand_tables.slots[other].is_empty())
        == tables.any(reported => reported.opcode == slot_opcodes[other])
    }

    invariant every reported in tables {
      slot_of(reported.opcode) is some(own)
        and image_bits(@censuses[own].list(@coder, []), @choice)
          == image_bits(@coder, @choice) - reported.occupied_bits + reported.saved_bits
    }

    if codes.is_empty() { continue }
    opcode = slot_opcodes[slot]
    occupied_bits = header.operand_table_bits(chosen.stored_tables.slots[slot])
    bits_without = image_bits(@censuses[slot].list(copy @coder, []), @choice)
    tables.push(OperandTable {
      opcode,
      values: value_codes(opcode, codes),
      escape: escape_code(codes),
      occupied_bits,
      saved_bits: bits_without - (chosen.bits.total() - occupied_bits),
    })
  }

  tables
}

fn value_codes(opcode: Opcode, codes: OperandCodes) -> List<ValueCode> {
  codes.filter_map(code => {
    :value(operand) = code.symbol else return none
    value = if opcode.operand is :constant { Int(unzigzag(operand)) } else { Int(operand) }
    ValueCode { value, length: code.length, bits: code.bits }
  })
}

fn escape_code(codes: OperandCodes) -> EscapeCode? {
  code = try codes.first_where(code => code.symbol is :escape)
  EscapeCode { length: code.length, bits: code.bits }
}
