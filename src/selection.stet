// Chooses which opcodes get a table of their own.

import ./choice { Choice }
import ./code_table
import ./codebook { Code }
import ./fitter { Fitter, unfitted_bits }
import ./layout { Layout }
import ./opcode { Opcode, opcode_bits, opcode_count }

pub fn choose(fitter: Fitter) -> Choice {
  claim is_settled(fitter, result)

  // Asking for extra tables never costs memory.
  claim fitter.image_bits(result) <= fitter.image_bits(fitter.baseline)

  improve(fitter, fitter.baseline)
}

// Without any one of the chosen tables the image would be larger, and no other would shrink it.
pub spec fn is_settled(fitter: Fitter, choice: Choice) -> Bool {
  choice == fitter.fit(choice).choice and every owner in 0..opcode_count {
    if choice.owners[owner] {
      fitter.image_bits(choice.toggled(owner)) > fitter.image_bits(choice)
    } else {
      fitter.image_bits(choice.toggled(owner)) >= fitter.image_bits(choice)
    }
  }
}

// Adds and removes tables one at a time, until no such change helps. Tables affect each other
// through the base table, so one that paid when it was added may stop paying. Each choice is judged
// by the exact size of the whole image. Its fit begins with the best one's orders, or a table could
// be kept just because it happened to lead to better ones.
pub fn improve(fitter: Fitter, first: Choice) -> Choice {
  claim is_settled(fitter, result)
  claim fitter.image_bits(result) <= fitter.image_bits(first)

  fitted = fitter.fit(first)
  var choice = fitted.choice, best = fitted.bits.total()
  loop {
    invariant fitter.is_final(choice) and best == unfitted_bits(fitter.coder, choice)
    invariant best <= fitter.image_bits(first)

    var has_changed = false
    for owner in 0..opcode_count {
      invariant fitter.is_final(choice) and best == unfitted_bits(fitter.coder, choice)
      invariant best <= fitter.image_bits(first)
      invariant has_changed or every tried in 0..owner {
        fitter.image_bits(choice.toggled(tried)) >= best + Int(choice.owners[tried])
      }

      candidate = fitter.fit(choice.toggled(owner))
      bits = candidate.bits.total()
      if bits < best or (bits == best and choice.owners[owner]) {
        (choice, best) = (candidate.choice, bits)
        has_changed = true
      }
    }

    if not has_changed { return choice }
  }
}

// The table that decodes whatever follows the opcode `after`. Without it, the rest of the image
// would be `saved_bits` longer.
pub data ExtraTable { after: Opcode, codes: List<Code>, occupied_bits: Int, saved_bits: Int }
  where saved_bits > occupied_bits

pub fn describe(fitter: Fitter, choice: Choice, chosen: Layout) -> List<ExtraTable> {
  claim every owner, is_owner in chosen.choice.owners {
    is_owner == result.any(extra => Int(extra.after) == owner)
  }

  claim every extra in result {
    chosen.codebook.is_reported_as(Int(extra.after), extra.codes)
      and fitter.image_bits(choice.toggled(Int(extra.after)))
        == chosen.bits.total() - extra.occupied_bits + extra.saved_bits
  }

  var extras = List<ExtraTable>()
  for owner, after in Opcode.all {
    invariant every other, is_owner in chosen.choice.owners {
      (is_owner and other < owner) == extras.any(extra => Int(extra.after) == other)
    }

    invariant every extra in extras {
      chosen.codebook.is_reported_as(Int(extra.after), extra.codes)
        and fitter.image_bits(choice.toggled(Int(extra.after)))
          == chosen.bits.total() - extra.occupied_bits + extra.saved_bits
    }

    if not chosen.choice.owners[owner] { continue }
    codes = chosen.codebook.report(after)
    occupied_bits = 1 + opcode_bits + code_table.size(chosen.codebook.tables[owner])
    bits_without = fitter.image_bits(choice.toggled(owner))
    saved_bits = bits_without - (chosen.bits.total() - occupied_bits)
    extras.push(ExtraTable { after, codes, occupied_bits, saved_bits })
  }

  extras
}
