// What a code can stand for, and how a table stores that.

import cursor/bits { number_at }
import ./bit_writer { BitWriter }
import ./buffer { Buffer }
import ./opcode { Opcode, opcode_bits }

pub trait Symbol: Plain + Equal {
  // Fills a lookup until its table has been read.
  const filler: Self

  stored_bits(self) -> Size
  spec is_stored(self, image: [u8], start: Int) -> Bool

  store(self, edit writer: BitWriter)
    claim writer.bit_count == old writer.bit_count + @stored_bits()
    claim every image: List<u8> {
      if writer.begins(image) {
        (old writer).begins(image) and @is_stored(image, old writer.bit_count)
      }
    }

  load(edit buffer: Buffer) -> Self
    claim buffer.image == old buffer.image
    claim every symbol: Self {
      if symbol.is_stored(buffer.image, (old buffer).position()) {
        result == symbol and buffer.position() == (old buffer).position() + symbol.stored_bits()
      }
    }
}

// An opcode is stored in five bits.
pub Opcode is Symbol {
  filler = :halt

  fn stored_bits(self) -> Size { opcode_bits }

  spec fn is_stored(self, image: [u8], start: Int) -> Bool {
    number_at(image, start, opcode_bits) == Int(self)
  }

  fn store(self, edit writer: BitWriter) { writer.write(u32(Int(self)), opcode_bits) }
  fn load(edit buffer: Buffer) -> Opcode { Opcode.all[buffer.read(opcode_bits)] }
}
