// What the execution core asks of an encoding. Each decoder has to prove the claims here, which say
// that it gives the program's own instructions, however they're reached (rule 2 in NOTES.md).

import ./machine { Stalls }
import ./opcode { Opcode }
import ./program { Operation }

// The program that was encoded, and the bit addresses at which each operation starts and ends.
pub spec data Listing { operations: List<Operation>, starts: List<Int>, ends: List<Int> }

// Reads one encoding's instructions from program memory. After `opcode`, the core calls `operand`
// or `target` if that opcode has one, so there's only one dispatch for each instruction.
pub trait Decoder {
  spec listing(self) -> Listing

  // Whether it's ready to decode the operation with this index.
  spec is_at(self, index: Int) -> Bool
  spec is_at_operand(self, index: Int) -> Bool

  opcode(edit self) -> Opcode
    claim @listing() == (old self).listing()
    claim every index, operation in @listing().operations {
      if (old self).is_at(index) {
        result == operation.opcode
          and if result.operand is :absent { @is_at(index + 1) } else { @is_at_operand(index) }
      }
    }

  operand(edit self, opcode: Opcode) -> u32
    claim @listing() == (old self).listing()
    claim every index, operation in @listing().operations {
      if (old self).is_at_operand(index)
          and opcode == operation.opcode
          and opcode.operand is :constant | :address {
        result == operation.operand and @is_at(index + 1)
      }
    }

  // Returns the bit address that a jump or a call leads to.
  target(edit self, opcode: Opcode) -> Size
    claim @listing() == (old self).listing()
    claim every index, operation in @listing().operations {
      if (old self).is_at_operand(index)
          and opcode == operation.opcode
          and opcode.operand is :target {
        @listing().starts.get(operation.operand) == result
          and @listing().ends.get(index) == @position()
          and @is_at(index + 1)
      }
    }

  // The bit address that follows the instruction.
  position(self) -> Size

  jump_to(edit self, address: Size)
    claim @listing() == (old self).listing()
    claim every index, operation in @listing().operations {
      if operation.is_target and @listing().starts.get(index) == address { @is_at(index) }
    }

  return_to(edit self, address: Size)
    claim @listing() == (old self).listing()
    claim every index, operation in @listing().operations {
      if operation.opcode is :call and @listing().ends.get(index) == address { @is_at(index + 1) }
    }

  stalls(self) -> Stalls
}
