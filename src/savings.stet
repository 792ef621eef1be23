// Reports each of an image's tables, with what it occupies and what it saves.

import ./choice { Choice }
import ./fitter { Fitter }
import ./header
import ./layout { Layout }
import ./opcode { Opcode }
import ./operand_table { slot_count, slot_of, slot_opcodes }
import ./packing { Packing }
import ./report { ExtraTable, OperandTable, are_codes_of, are_reported }

pub fn extra_tables(fitter: Fitter, choice: Choice, chosen: Layout) -> List<ExtraTable> {
  claim every owner, is_owner in chosen.choice.owners {
    is_owner == result.any(extra => Int(extra.after) == owner)
  }

  claim every extra in result {
    are_codes_of(extra.codes, chosen.codebook, extra.after)
      and fitter.image_bits(choice.toggled(Int(extra.after)))
        == chosen.bits.total() - extra.occupied_bits + extra.saved_bits
  }

  var extras = List<ExtraTable>()
  for owner, after in Opcode.all {
    invariant every other, is_owner in chosen.choice.owners {
      (is_owner and other < owner) == extras.any(extra => Int(extra.after) == other)
    }

    invariant every extra in extras {
      are_codes_of(extra.codes, chosen.codebook, extra.after)
        and fitter.image_bits(choice.toggled(Int(extra.after)))
          == chosen.bits.total() - extra.occupied_bits + extra.saved_bits
    }

    if not chosen.choice.owners[owner] { continue }
    codes = report.opcode_codes(chosen.codebook, after)
    occupied_bits = header.extra_table_bits(chosen.codebook.tables[owner])
    bits_without = fitter.image_bits(choice.toggled(owner))
    saved_bits = bits_without - (chosen.bits.total() - occupied_bits)
    extras.push(ExtraTable { after, codes, occupied_bits, saved_bits })
  }

  extras
}

pub fn operand_tables(packing: Packing) -> List<OperandTable> {
  claim are_reported(packing.fitter.coder.operand_tables, result)
  claim every reported in result {
    slot_of(reported.opcode) is some(slot)
      and packing.censuses[slot].list(packing.fitter, []).image_bits(packing.choice)
        == packing.fitter.image_bits(packing.choice) - reported.occupied_bits + reported.saved_bits
  }

  chosen = packing.fitter.fit(packing.choice)
  var tables = List<OperandTable>()
  for slot, codes in packing.fitter.coder.operand_tables.slots {
    invariant every other in 0..slot_count {
      (other < slot and not packing.fitter.coder.operand_tables.slots[other].is_empty())
        == tables.any(reported => reported.opcode == slot_opcodes[other])
    }

    invariant every reported in tables {
      slot_of(reported.opcode) is some(own)
        and packing.censuses[own].list(packing.fitter, []).image_bits(packing.choice)
          == packing.fitter.image_bits(packing.choice)
            - reported.occupied_bits
            + reported.saved_bits
    }

    if codes.is_empty() { continue }
    opcode = slot_opcodes[slot]
    occupied_bits = header.operand_table_bits(chosen.stored_tables.slots[slot])
    bits_without = packing.censuses[slot].list(copy packing.fitter, []).image_bits(packing.choice)
    tables.push(OperandTable {
      opcode,
      values: report.value_codes(opcode, codes),
      escape: report.escape_code(codes),
      occupied_bits,
      saved_bits: bits_without - (chosen.bits.total() - occupied_bits),
    })
  }

  tables
}
