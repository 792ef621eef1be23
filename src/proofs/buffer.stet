// Why the buffer's shifts keep it a window on the image.

part of buffer

spec fn has_bytes(word: u32, image: [u8], start: Int) -> Bool {
  every i in 0..4 {
    u8.wrap(word >> (24 - 8 * i)) == (image.get(start + i) else 0)
  }
}

// What `Buffer.read` and a table's lookup take from a window.
pub proof fn top_of_window(word: u64, image: [u8], start: Int, count: Int, width: Int) {
  require is_window(word, image, start, count), 0 <= width <= count, width <= 32
  claim (word >> 32) >> (32 - width) == number_at(image, start, width)

  top_bits_are_number(word, image, start, width)
}

proof fn window_moves(word: u64, image: [u8], start: Int, count: Int, shift: Int) {
  require is_window(word, image, start, count), 0 <= shift <= count <= 64, shift < 64
  claim is_window(word <<% shift, image, start + shift, count - shift)

  prove every i in 0..64 {
    has_bit(word <<% shift, 63 - i) == has_bit(word, 63 - (i + shift))
  } by bits
}

proof fn window_grows(bits: u64, image: [u8], start: Int, count: Int, word: u32, width: Int) {
  spec arriving = (u64(word & (u32.max_value() <<% (32 - width))) << 32) >> count

  require is_window(bits, image, start, count), 0 <= count < 64, 8 <= width <= 32
  require start >= 0, (start + count) % 8 == 0, has_bytes(word, image, (start + count) / 8)

  claim is_window(bits | arriving, image, start, count + width)

  prove every i in count..count + 32 {
    has_bit(word, 31 - (i - count)) == (bit_at(image, start + i) == 1)
  } by {
    bit_of_word(word, image, (start + count) / 8, i - count)
  }
}

proof fn bit_of_word(word: u32, image: [u8], start: Int, i: Int) {
  require start >= 0, has_bytes(word, image, start), 0 <= i < 32
  claim has_bit(word, 31 - i) == (bit_at(image, 8 * start + i) == 1)

  byte = u8.wrap(word >> (24 - 8 * (i / 8)))
  prove has_bit(word, 31 - i) == ((byte >> (7 - i % 8)) % 2 == 1) by bits
}

// A field is its first bits, followed by the rest.
pub proof fn field_splits(image: [u8], start: Int, first: Int, rest: Int) {
  require first >= 0, 0 <= rest <= 32
  decreases rest
  claim number_at(image, start + first, rest) < 1 << rest
  claim number_at(image, start, first + rest)
    == number_at(image, start, first) * (1 << rest) + number_at(image, start + first, rest)

  if rest > 0 { field_splits(image, start, first, rest - 1) }
}
