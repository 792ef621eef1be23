// Chooses which opcodes get a table of their own.

import ./choice { Choice }
import ./code_table
import ./codebook { Code }
import ./layout { Coder, Layout }
import ./opcode { Opcode, opcode_bits, opcode_count }

pub fn choose(coder: Coder) -> Choice {
  claim is_settled(coder, result)

  // Asking for extra tables never costs memory.
  claim image_bits(coder, result) <= image_bits(coder, coder.baseline)

  improve(coder, coder.baseline)
}

// Without any one of the chosen tables the image would be larger, and no other would shrink it.
pub spec fn is_settled(coder: Coder, choice: Choice) -> Bool {
  choice == coder.lay_out(choice).choice and every owner in 0..opcode_count {
    if choice.owners[owner] {
      image_bits(coder, choice.toggled(owner)) > image_bits(coder, choice)
    } else {
      image_bits(coder, choice.toggled(owner)) >= image_bits(coder, choice)
    }
  }
}

// Adds and removes tables one at a time, until no such change helps. Tables affect each other
// through the base table, so one that paid when it was added may stop paying. Each choice is judged
// by the exact size of the whole image.
pub fn improve(coder: Coder, first: Choice) -> Choice {
  claim is_settled(coder, result)
  claim image_bits(coder, result) <= image_bits(coder, first)

  var choice = first
  var best = update_orders(coder, edit choice)
  loop {
    invariant is_current(coder, choice, best) and best <= image_bits(coder, first)

    var has_changed = false
    for owner in 0..opcode_count {
      invariant coder.bits_with(choice) == best and best <= image_bits(coder, first)
      invariant has_changed or is_current(coder, choice, best)
      invariant has_changed or every tried in 0..owner {
        image_bits(coder, choice.toggled(tried)) >= best + Int(choice.owners[tried])
      }

      candidate = coder.lay_out(choice.toggled(owner))
      bits = candidate.bits.total()
      if bits < best or (bits == best and choice.owners[owner]) {
        (choice, best) = (candidate.choice, bits)
        has_changed = true
      }
    }

    if not has_changed { return choice }
    best = update_orders(coder, edit choice)
  }
}

// Gives the choice the orders that its image ends up with, and returns that image's bits.
pub fn update_orders(coder: Coder, edit choice: Choice) -> ignorable Int {
  claim is_current(coder, choice, result)
  claim result <= image_bits(coder, old choice) <= coder.bits_with(old choice)

  loop {
    invariant choice == old choice or coder.bits_with(choice) <= image_bits(coder, old choice)

    layout = coder.lay_out(choice)
    bits = layout.bits.total()
    if layout.choice == choice { return bits }
    choice = layout.choice
  }
}

// Whether the choice's image has its orders, and this many bits.
spec fn is_current(coder: Coder, choice: Choice, bits: Int) -> Bool {
  choice == coder.lay_out(choice).choice and bits == image_bits(coder, choice)
}

pub fn image_bits(coder: Coder, choice: Choice) -> Int { coder.lay_out(choice).bits.total() }

// The table that decodes whatever follows the opcode `after`. Without it, the rest of the image
// would be `saved_bits` longer.
pub data ExtraTable { after: Opcode, codes: List<Code>, occupied_bits: Int, saved_bits: Int }
  where saved_bits > occupied_bits

pub fn describe(coder: Coder, choice: Choice, chosen: Layout) -> List<ExtraTable> {
  claim every owner, is_owner in chosen.choice.owners {
    is_owner == result.any(extra => Int(extra.after) == owner)
  }

  claim every extra in result {
    chosen.codebook.is_reported_as(Int(extra.after), extra.codes)
      and image_bits(coder, choice.toggled(Int(extra.after)))
        == chosen.bits.total() - extra.occupied_bits + extra.saved_bits
  }

  var extras = List<ExtraTable>()
  for owner, after in Opcode.all {
    invariant every other, is_owner in chosen.choice.owners {
      (is_owner and other < owner) == extras.any(extra => Int(extra.after) == other)
    }

    invariant every extra in extras {
      chosen.codebook.is_reported_as(Int(extra.after), extra.codes)
        and image_bits(coder, choice.toggled(Int(extra.after)))
          == chosen.bits.total() - extra.occupied_bits + extra.saved_bits
    }

    if not chosen.choice.owners[owner] { continue }
    codes = chosen.codebook.report(after)
    occupied_bits = 1 + opcode_bits + code_table.size(chosen.codebook.tables[owner])
    bits_without = image_bits(coder, choice.toggled(owner))
    saved_bits = bits_without - (chosen.bits.total() - occupied_bits)
    extras.push(ExtraTable { after, codes, occupied_bits, saved_bits })
  }

  extras
}
