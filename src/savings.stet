// Reports each of an image's tables, with what it occupies and what it saves. That's measured
// against the image that would be written without it.

import ./census { without_table, without_value }
import ./choice { Choice }
import ./encoder
import ./fitter { Fitter }
import ./format { CodedImage }
import ./header
import ./layout { Layout }
import ./opcode { Opcode }
import ./operand_table { slot_count, slot_of, slot_opcodes }
import ./packing { Packing, pays }
import ./report { ExtraTable, OperandTable, are_codes_of, are_reported }

// The image that these tables would give. Only claims call this.
pub fn written(fitter: Fitter, choice: Choice) -> CodedImage {
  claim result.plan.size() == fitter.image_bits(choice)

  encoder.encode(fitter.coder, fitter.fit(choice))
}

// Whether the image without a table is longer than `bits`, by just what was reported.
spec fn pays_as_reported(
  without: CodedImage,
  bits: Int,
  occupied_bits: Int,
  saved_bits: Int,
) -> Bool {
  without.plan.size() > bits and without.plan.size() == bits - occupied_bits + saved_bits
}

pub spec fn extra_tables_pay(
  tables: [ExtraTable],
  bits: Int,
  fitter: Fitter,
  choice: Choice,
) -> Bool {
  every each in tables {
    if written(fitter, choice.toggled(Int(each.after))) returns without {
      pays_as_reported(without, bits, each.occupied_bits, each.saved_bits)
    }
  }
}

pub spec fn operand_tables_pay(tables: [OperandTable], bits: Int, packing: Packing) -> Bool {
  Packing { fitter, choice, censuses } = packing
  every each in tables {
    slot_of(each.opcode) is some(slot)
      and censuses.get(slot) is some(census)
      and if written(without_table(fitter, census), choice) returns without {
        pays_as_reported(without, bits, each.occupied_bits, each.saved_bits)
      }
  }
}

// Whether the image would be longer than `bits` with any one value unlisted. A proof doesn't
// suppose that a spec function's calls return, so each call here says `returns`.
pub spec fn values_pay(bits: Int, packing: Packing) -> Bool {
  Packing { fitter, choice, censuses } = packing
  every slot, census in censuses {
    every value in fitter.coder.operand_tables.values(slot) {
      if without_value(fitter, census, value) returns others
          and written(others, choice) returns without {
        without.plan.size() > bits
      }
    }
  }
}

// Pruning judges an image by its layout, which has the size that it would be written in.
pub proof fn pruned_values_pay(packing: Packing) {
  require every slot, census in packing.censuses {
    census.slot == slot and pays(census, packing.fitter, packing.choice)
  }

  claim if packing.fitter.image_bits(packing.choice) returns bits { values_pay(bits, packing) }

  Packing { fitter, choice, censuses } = packing
  prove every slot, census in censuses {
    every value in fitter.coder.operand_tables.values(slot) {
      without_value(fitter, census, value).image_bits(choice) > fitter.image_bits(choice)
    }
  } by {
    unfold pays(census, fitter, choice)
  }
}

// `chosen` is the choice's layout, which takes too long to work out again.
pub fn extra_tables(fitter: Fitter, choice: Choice, chosen: Layout) -> List<ExtraTable> {
  claim every owner, is_owner in chosen.choice.owners {
    is_owner == result.any(extra => Int(extra.after) == owner)
  }

  claim every extra in result { are_codes_of(extra.codes, chosen.codebook, extra.after) }
  claim extra_tables_pay(result, chosen.bits.total(), fitter, choice)

  var extras = List<ExtraTable>()
  for owner, after in Opcode.all {
    if not chosen.choice.owners[owner] { continue }
    codes = report.opcode_codes(chosen.codebook, after)
    occupied_bits = header.extra_table_bits(chosen.codebook.tables[owner])
    bits_without = fitter.image_bits(choice.toggled(owner))
    saved_bits = bits_without - (chosen.bits.total() - occupied_bits)
    extras.push(ExtraTable { after, codes, occupied_bits, saved_bits })
  }

  extras
}

pub fn operand_tables(packing: Packing) -> List<OperandTable> {
  claim are_reported(packing.fitter.coder.operand_tables, result)
  claim operand_tables_pay(result, packing.fitter.image_bits(packing.choice), packing)

  Packing { fitter, choice, censuses } = packing
  chosen = fitter.fit(choice)
  var tables = List<OperandTable>()
  for slot, codes in fitter.coder.operand_tables.slots {
    invariant every other in 0..slot_count {
      (other < slot and not fitter.coder.operand_tables.slots[other].is_empty())
        == tables.any(reported => reported.opcode == slot_opcodes[other])
    }

    if codes.is_empty() { continue }
    opcode = slot_opcodes[slot]
    occupied_bits = header.operand_table_bits(chosen.stored_tables.slots[slot])
    bits_without = without_table(copy fitter, censuses[slot]).image_bits(choice)
    tables.push(OperandTable {
      opcode,
      values: report.value_codes(opcode, codes),
      escape: report.escape_code(codes),
      occupied_bits,
      saved_bits: bits_without - (chosen.bits.total() - occupied_bits),
    })
  }

  tables
}
