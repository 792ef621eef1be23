// Why counting a window's leading zeros finds a number's code.

part of number

proof fn zero_has_only_zeros(image: [u8], start: Int, width: Int) {
  decreases width
  claim (number_at(image, start, width) == 0)
    == every at in start..start + width { bit_at(image, at) == 0 }

  if width > 0 { zero_has_only_zeros(image, start, width - 1) }
}

proof fn zeros_of_window(word: u64, image: [u8], start: Int, count: Int) {
  require is_window(word, image, start, count), word != 0
  claim has_zeros_then_one(image, start, word.leading_zeros())

  zeros = word.leading_zeros()
  prove zeros < 64 and has_bit(word, 63 - zeros) by bits
  prove every at in start..start + zeros {
    not has_bit(word, 63 - (at - start)) and bit_at(image, at) == 0
  }
}

// Read as one field, a code is its number plus 2^order.
proof fn short_code(word: u64, image: [u8], start: Int, count: Int, order: Order) {
  spec zeros = word.leading_zeros()
  spec length = 2 * zeros + order + 1

  require is_window(word, image, start, count), length <= 32

  claim is_code(image, start, zeros, number_at(image, start, length) - (1 << order), order)

  zeros_of_window(word, image, start, count)
  field_splits(image, start, zeros + 1, zeros + order)
}

proof fn code_is_unique(
  image: [u8],
  start: Int,
  zeros: Int,
  found: u32,
  stored: u32,
  order: Order,
) {
  claim if is_code(image, start, zeros, found, order) and is_stored(image, start, stored, order) {
    found == stored and size(stored, order) == 2 * zeros + order + 1
  }

  zero_has_only_zeros(image, start, zeros)
}
