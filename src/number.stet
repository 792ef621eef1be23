// How operands are stored.

// Maps 0, -1, 1, -2… to 0, 1, 2, 3…, so that a small number of either sign needs few bits.
pub fn zigzag(value: i32) -> u32 {
  claim unzigzag(result) == value by bits

  (u32.wrap(value) <<% 1) ^ u32.wrap(value >> 31)
}

pub fn unzigzag(number: u32) -> i32 { i32(number >> 1) ^ -i32(number & 1) }
