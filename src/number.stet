// How operands are stored.
//
// A coded image uses exponential-Golomb codes. A code of order k is the number plus 2^k, in binary,
// after one zero for each digit that this has beyond k + 1. A higher order suits larger numbers.

import ./bit_writer { BitWriter }
import ./buffer { Buffer }
import ./opcode { opcode_count }

const max_order = 31

pub type Order = Int where 0 <= it <= max_order

// The order of each opcode's operands.
pub type Orders = [Order; opcode_count]

// Maps 0, -1, 1, -2… to 0, 1, 2, 3…, so that a small number of either sign needs few bits.
pub fn zigzag(value: i32) -> u32 {
  claim unzigzag(result) == value by bits

  (u32.wrap(value) <<% 1) ^ u32.wrap(value >> 31)
}

pub fn unzigzag(number: u32) -> i32 { i32(number >> 1) ^ -i32(number & 1) }

// The number of bits in a number's code.
pub fn size(number: u32, order: Order) -> Int {
  2 * (Int(number) + (1 << order)).bit_width() - order - 1
}

// Returns the order that codes these numbers in the fewest bits.
pub fn best_order(numbers: [u32]) -> Order {
  totals = List.filled_by(max_order + 1, order => numbers.sum(number => size(number, order)))
  totals.find_min_by(total => total) else panic("there's a total for each order")
}

pub fn write(edit writer: BitWriter, number: u32, order: Order) {
  biased = Int(number) + (1 << order)
  tail_width = biased.bit_width() - 1
  writer.write(0, tail_width - order)
  writer.write(1, 1)
  writer.write(u32(biased - (1 << tail_width)), tail_width)
}

pub inline fn read(edit buffer: Buffer, order: Order) -> u32 {
  length = 2 * buffer.peek().leading_zeros() + order + 1
  if length > min(buffer.held, 32) { return read_in_parts(edit buffer, order) }
  buffer.read(length) - (u32(1) << order)
}

// Reads a code that's very long, or that hasn't all arrived.
inline fn read_in_parts(edit buffer: Buffer, order: Order) -> u32 {
  while buffer.peek() == 0 { buffer.wait() }
  zeros = buffer.peek().leading_zeros()
  buffer.skip(zeros + 1)
  tail_width = zeros + order
  u32((1 << tail_width) + Int(buffer.read(tail_width)) - (1 << order))
}
