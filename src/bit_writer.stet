// Writes a bit stream, starting at each byte's highest bit. The last byte is padded with zeros.

import cursor/bits { bit_at, number_at }

pub type FieldWidth = Int where 0 <= it <= 32

pub type BitWriter { pub readonly bytes: List<u8> = [], pub readonly bit_count: Size = 0 }
  claim @bytes.size == (@bit_count + 7) / 8
  claim every at in @bit_count..8 * @bytes.size { bit_at(@bytes, at) == 0 }

pub fn BitWriter.new() -> BitWriter { BitWriter {} }

// Whether the image starts with the bits written so far. Each function that writes says what's in
// every such image, so what it says stays true whatever is written later.
pub spec fn BitWriter.begins(self, image: [u8]) -> Bool {
  opaque

  every at in 0..@bit_count { bit_at(image, at) == bit_at(@bytes, at) }
}

pub fn BitWriter.write(edit self, value: u32, width: FieldWidth) {
  require value.bit_width() <= width
  claim @bit_count == old @bit_count + width
  claim every image: List<u8> {
    if @begins(image) {
      (old self).begins(image) and number_at(image, old @bit_count, width) == value
    }
  }

  var left: Int = width
  while left > 0 {
    invariant 0 <= left <= width and @bit_count == old @bit_count + width - left
    invariant every at in 0..old @bit_count { bit_at(@bytes, at) == bit_at(old @bytes, at) }
    invariant every at in old @bit_count..@bit_count {
      bit_at(@bytes, at) == Int(has_bit(value, old @bit_count + width - 1 - at))
    }

    count = min(left, 8 - @bit_count % 8)
    left -= count
    add_piece(edit @bytes, @bit_count, value, left, count)
    @bit_count += count
  }

  prove every image: List<u8> {
    if @begins(image) { number_at(image, old @bit_count, width) == value }
  } by {
    bits_make_number(image, old @bit_count, width, value)
  }
}

// Puts `count` of the value's bits, those above its lowest `left`, in the byte at a bit address.
inline fn add_piece(edit bytes: List<u8>, address: Size, value: u32, left: Int, count: Int) {
  proved require 1 <= count <= 8 - address % 8, 0 <= left <= 32 - count
  proved require bytes.size == (address + 7) / 8
  proved require every at in address..8 * bytes.size { bit_at(bytes, at) == 0 }
  claim bytes.size == address / 8 + 1
  claim every at in 0..8 * bytes.size {
    bit_at(bytes, at)
      == if address <= at < address + count {
        Int(has_bit(value, left + count - 1 - (at - address)))
      } else {
        bit_at(old bytes, at)
      }
  }

  if address % 8 == 0 { bytes.push(0) }
  bytes[address / 8] = with_piece(bytes[address / 8], address % 8, value, left, count)
}

inline fn with_piece(byte: u8, used: Int, value: u32, left: Int, count: Int) -> u8 {
  proved require 0 <= used < 8, 1 <= count <= 8 - used, 0 <= left <= 32 - count
  claim every i in 0..8 {
    ((result >> (7 - i)) % 2 == 1)
      == ((byte >> (7 - i)) % 2 == 1
        or (used <= i < used + count and has_bit(value, left + count - 1 - (i - used))))
  } by bits

  piece = (Int(value) >> left) & ((1 << count) - 1)
  byte | u8(piece << (8 - used - count))
}

proof fn bits_make_number(image: [u8], start: Int, width: Int, value: u32) {
  require 0 <= width <= 32, value < 1 << width
  require every at in start..start + width {
    bit_at(image, at) == Int(has_bit(value, start + width - 1 - at))
  }

  decreases width
  claim number_at(image, start, width) == value

  if width > 0 { bits_make_number(image, start, width - 1, value >> 1) }
}
