// Chooses which opcodes get a table of their own.

import ./choice { Choice }
import ./fitter { Fitter, bits_with }
import ./opcode { opcode_count }

pub fn choose(fitter: Fitter) -> Choice {
  claim is_settled(fitter, result)

  // Asking for extra tables never costs memory.
  claim bits_with(fitter.coder, result) <= fitter.image_bits(fitter.baseline)

  improve(fitter, fitter.baseline)
}

// Without any one of the chosen tables the image would be larger, and no other would shrink it.
pub spec fn is_settled(fitter: Fitter, choice: Choice) -> Bool {
  bits = bits_with(fitter.coder, choice)
  fitter.is_final(choice) and every owner in 0..opcode_count {
    if choice.owners[owner] {
      fitter.image_bits(choice.toggled(owner)) > bits
    } else {
      fitter.image_bits(choice.toggled(owner)) >= bits
    }
  }
}

// Adds and removes tables one at a time, until no such change helps. Tables affect each other
// through the base table, so one that paid when it was added may stop paying. Each choice is judged
// by the exact size of the whole image. Its fit begins with the best one's orders, or a table could
// be kept just because it happened to lead to better ones.
pub fn improve(fitter: Fitter, first: Choice) -> Choice {
  claim is_settled(fitter, result)
  claim bits_with(fitter.coder, result) <= fitter.image_bits(first)

  fitted = fitter.fit(first)
  var choice = fitted.choice, best = fitted.bits.total()
  loop {
    invariant fitter.is_final(choice) and best == bits_with(fitter.coder, choice)
    invariant best <= fitter.image_bits(first)

    var has_changed = false
    for owner in 0..opcode_count {
      invariant fitter.is_final(choice) and best == bits_with(fitter.coder, choice)
      invariant best <= fitter.image_bits(first)
      invariant has_changed or every tried in 0..owner {
        fitter.image_bits(choice.toggled(tried)) >= best + Int(choice.owners[tried])
      }

      candidate = fitter.fit(choice.toggled(owner))
      bits = candidate.bits.total()
      if bits < best or (bits == best and choice.owners[owner]) {
        (choice, best) = (candidate.choice, bits)
        has_changed = true
      }
    }

    if not has_changed { return choice }
  }
}
