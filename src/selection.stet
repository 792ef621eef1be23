// Chooses which opcodes get a table of their own.

import ./code_table
import ./codebook { Code }
import ./context { Owners, no_owners }
import ./layout { Coder, Layout }
import ./opcode { Opcode, opcode_bits, opcode_count }

pub fn choose(coder: Coder) -> Owners {
  claim is_settled(coder, result)

  // Asking for extra tables never costs memory.
  claim image_bits(coder, result) <= image_bits(coder, no_owners)

  improve(coder, no_owners)
}

// Without any one of the chosen tables the image would be larger, and no other would shrink it.
pub spec fn is_settled(coder: Coder, owners: Owners) -> Bool {
  every owner in 0..opcode_count {
    if owners[owner] {
      image_bits(coder, toggled(owners, owner)) > image_bits(coder, owners)
    } else {
      image_bits(coder, toggled(owners, owner)) >= image_bits(coder, owners)
    }
  }
}

// Adds and removes tables one at a time, until no such change helps. Tables affect each other
// through the base table, so one that paid when it was added may stop paying. Each choice is judged
// by the exact size of the whole image.
pub fn improve(coder: Coder, first: Owners) -> Owners {
  claim is_settled(coder, result)
  claim image_bits(coder, result) <= image_bits(coder, first)

  var owners = first, best = image_bits(coder, first)
  loop {
    invariant best == image_bits(coder, owners) and best <= image_bits(coder, first)

    var has_changed = false
    for owner in 0..opcode_count {
      invariant has_changed or every tried in 0..owner {
        image_bits(coder, toggled(owners, tried)) >= best + Int(owners[tried])
      }

      candidate = toggled(owners, owner)
      bits = image_bits(coder, candidate)
      if bits < best or (bits == best and owners[owner]) {
        (owners, best) = (candidate, bits)
        has_changed = true
      }
    }

    if not has_changed { return owners }
  }
}

pub fn toggled(owners: Owners, owner: Size) -> Owners {
  require owner < opcode_count
  claim every other in 0..opcode_count { (result[other] != owners[other]) == (other == owner) }

  var changed = owners
  changed[owner] = not owners[owner]
  changed
}

pub fn image_bits(coder: Coder, owners: Owners) -> Int { coder.lay_out(owners).bits.total() }

// The table that decodes whatever follows the opcode `after`. Without it, the rest of the image
// would be `saved_bits` longer.
pub data ExtraTable { after: Opcode, codes: List<Code>, occupied_bits: Int, saved_bits: Int }
  where saved_bits > occupied_bits

pub fn describe(coder: Coder, chosen: Layout) -> List<ExtraTable> {
  claim every owner, is_owner in chosen.owners {
    is_owner == result.any(extra => Int(extra.after) == owner)
  }

  claim every extra in result {
    chosen.codebook.is_reported_as(Int(extra.after), extra.codes)
      and image_bits(coder, toggled(chosen.owners, Int(extra.after)))
        == chosen.bits.total() - extra.occupied_bits + extra.saved_bits
  }

  var extras = List<ExtraTable>()
  for owner, after in Opcode.all {
    invariant every other, is_owner in chosen.owners {
      (is_owner and other < owner) == extras.any(extra => Int(extra.after) == other)
    }

    invariant every extra in extras {
      chosen.codebook.is_reported_as(Int(extra.after), extra.codes)
        and image_bits(coder, toggled(chosen.owners, Int(extra.after)))
          == chosen.bits.total() - extra.occupied_bits + extra.saved_bits
    }

    if not chosen.owners[owner] { continue }
    codes = chosen.codebook.report(after)
    occupied_bits = 1 + opcode_bits + code_table.size(chosen.codebook.tables[owner])
    bits_without = image_bits(coder, toggled(chosen.owners, owner))
    saved_bits = bits_without - (chosen.bits.total() - occupied_bits)
    extras.push(ExtraTable { after, codes, occupied_bits, saved_bits })
  }

  extras
}
