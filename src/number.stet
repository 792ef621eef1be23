// How operands are stored.
//
// A coded image uses exponential-Golomb codes. A code of order k is the number plus 2^k, in binary,
// after one zero for each digit that this has beyond k + 1. A higher order suits larger numbers.

part proofs/number

import cursor/bits { bit_at, number_at }
import ./bit_writer { BitWriter }
import ./buffer { Buffer, field_splits, is_window }

const max_order = 31

pub type Order = Int where 0 <= it <= max_order

// Maps 0, -1, 1, -2… to 0, 1, 2, 3…, so that a small number of either sign needs few bits.
pub fn zigzag(value: i32) -> u32 {
  claim unzigzag(result) == value by bits

  (u32.wrap(value) <<% 1) ^ u32.wrap(value >> 31)
}

pub fn unzigzag(number: u32) -> i32 { i32(number >> 1) ^ -i32(number & 1) }

// The number of bits in a number's code.
pub fn size(number: u32, order: Order) -> Int {
  2 * (Int(number) + (1 << order)).bit_width() - order - 1
}

// How much a number can grow before its code does.
pub fn room(number: u32, order: Order) -> Int {
  biased = Int(number) + (1 << order)
  (1 << biased.bit_width()) - 1 - biased
}

// Returns the order that codes these numbers in the fewest bits.
pub fn best_order(numbers: [u32]) -> Order { cheapest_order(sizes_by_order(numbers)) }

// Returns the bits that the numbers take at each order, in one pass over them.
//
// A number plus 2^order has the number's width, or `order` if that's more. It has a further bit
// once `order` reaches the number's leading ones, or passes them.
pub fn sizes_by_order(numbers: [u32]) -> List<Int> {
  // How many numbers have each width, and how many have each width below their leading ones.
  var by_width = [0; max_order + 2], by_rest = [0; max_order + 2], width_sum = 0
  for number in numbers {
    width = number.bit_width()
    by_width[width] += 1
    by_rest[((1 << width) - 1 - number).bit_width()] += 1
    width_sum += width
  }

  var totals = List.filled(max_order + 1, 0), narrow_count = 0, further_bits = 0
  for order in 0..=max_order {
    further_bits += by_rest[order]
    totals[order] = 2 * (width_sum + further_bits) - (order + 1) * numbers.size
    narrow_count += by_width[order]
    width_sum += narrow_count
  }

  totals
}

pub fn cheapest_order(totals: [Int]) -> Order {
  totals.find_min_by(total => total) else panic("there's a total for each order")
}

// Whether the image has this number's code at a bit address.
pub spec fn is_stored(image: [u8], start: Int, number: u32, order: Order) -> Bool {
  opaque

  is_code(image, start, (Int(number) + (1 << order)).bit_width() - 1 - order, number, order)
}

spec fn is_code(image: [u8], start: Int, zeros: Int, number: Int, order: Order) -> Bool {
  has_zeros_then_one(image, start, zeros)
    and number + (1 << order)
      == (1 << (zeros + order)) + number_at(image, start + zeros + 1, zeros + order)
}

spec fn has_zeros_then_one(image: [u8], start: Int, zeros: Int) -> Bool {
  zeros >= 0 and number_at(image, start, zeros) == 0 and bit_at(image, start + zeros) == 1
}

pub fn write(edit writer: BitWriter, number: u32, order: Order) {
  claim writer.bit_count == old writer.bit_count + size(number, order)
  claim every image: List<u8> {
    if writer.begins(image) {
      (old writer).begins(image) and is_stored(image, old writer.bit_count, number, order)
    }
  }

  biased = Int(number) + (1 << order)
  tail_width = biased.bit_width() - 1
  writer.write(0, tail_width - order)
  writer.write(1, 1)
  writer.write(u32(biased - (1 << tail_width)), tail_width)
}

pub inline fn read(edit buffer: Buffer, order: Order) -> u32 {
  spec start = (old buffer).position()

  claim buffer.image == old buffer.image
  claim every number: u32 {
    if is_stored(buffer.image, start, number, order) {
      result == number and buffer.position() == start + size(number, order)
    }
  } by {
    code_is_unique(
      buffer.image,
      start,
      (buffer.position() - start - order) / 2,
      result,
      number,
      order,
    )
  }

  length = 2 * buffer.peek().leading_zeros() + order + 1
  if length > min(buffer.held, 32) { return read_in_parts(edit buffer, order) }
  proof short_code(buffer.peek(), buffer.image, start, buffer.held, order)
  buffer.read(length) - (u32(1) << order)
}

// Reads a code that's very long, or that hasn't all arrived.
inline fn read_in_parts(edit buffer: Buffer, order: Order) -> u32 {
  spec start = (old buffer).position()

  claim buffer.image == old buffer.image
  claim (buffer.position() - start - order) % 2 == 1
  claim is_code(buffer.image, start, (buffer.position() - start - order) / 2, result, order)

  while buffer.peek() == 0 { buffer.wait() }

  proof zeros_of_window(buffer.peek(), buffer.image, start, buffer.held)
  zeros = buffer.peek().leading_zeros()
  buffer.skip(zeros + 1)
  tail_width = zeros + order
  u32((1 << tail_width) + Int(buffer.read(tail_width)) - (1 << order))
}
