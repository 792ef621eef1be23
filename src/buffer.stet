// The refill buffer, which is the processor's only way to read program memory.

part proofs/buffer

import cursor/bits { bit_at, number_at, top_bits_are_number }
import ./bit_writer { FieldWidth }
import ./machine { BusBits, Machine }

pub type Buffer {
  pub readonly image: [u8],
  bus_bits: BusBits,
  // Keeps one bus word at the top of a u32.
  bus_mask: u32,
  // Another word fits if no more than this many bits are held.
  refill_level: Int where 0 <= it <= 56,
  // The next bit is the highest, and all those below the held ones are zero.
  bits: u64 = 0,
  // This is above the machine's capacity only during a wait, when it includes the start of a field
  // that real hardware would already have moved into its decoder.
  pub readonly held: Int where 0 <= it <= 64 = 0,
  next_byte: Size = 0,
  pub readonly refill_stalls: Int = 0,
  pub readonly jump_stalls: Int = 0,
}
  claim @bus_mask == u32.max_value() <<% (32 - @bus_bits), @refill_level + @bus_bits <= 64
  claim @held <= 8 * @next_byte
  // Whatever the machine and its timing, the buffer holds the image's next bits.
  claim is_window(@bits, @image, 8 * @next_byte - @held, @held)
  claim every method { @image == old @image }

// Whether the word has `count` of the image's bits at its top, and zeros below them.
pub spec fn is_window(word: u64, image: [u8], start: Int, count: Int) -> Bool {
  opaque

  every i in 0..64 {
    has_bit(word, 63 - i) == (i < count and bit_at(image, start + i) == 1)
  }
}

pub inline fn Buffer.new(image: [u8], machine: Machine) -> Buffer {
  claim result.image == image and result.position() == 0

  Buffer {
    image,
    bus_bits: machine.bus_bits,
    bus_mask: u32.max_value() <<% (32 - machine.bus_bits),
    refill_level: machine.buffer_bits - machine.bus_bits,
  }
}

// The bit address of the next bit.
pub inline fn Buffer.position(self) -> Int { 8 * @next_byte - @held }

// The held bits at the top of a word, with zeros below them.
pub inline fn Buffer.peek(self) -> u64 {
  claim is_window(result, @image, @position(), @held)

  @bits
}

// Passes one cycle in which the processor is busy. A word arrives if there's room for it.
pub inline fn Buffer.tick(edit self) {
  claim @position() == (old self).position()

  if @held <= @refill_level { @fetch() }
}

// Stalls for one cycle, until another word has arrived.
pub inline fn Buffer.wait(edit self) {
  require @held <= 32
  claim @position() == (old self).position()

  @fetch()
  @refill_stalls += 1
}

pub inline fn Buffer.skip(edit self, count: Int) {
  require 0 <= count <= @held, count < 64
  claim @position() == (old self).position() + count

  proof window_moves(@bits, @image, @position(), @held, count)
  @bits = @bits <<% count
  @held -= count
}

// Takes a field, and first waits for any of it that hasn't arrived.
pub inline fn Buffer.read(edit self, width: FieldWidth) -> u32 {
  claim result == number_at(@image, (old self).position(), width)
  claim @position() == (old self).position() + width

  while @held < width { @wait() }

  proof top_of_window(@bits, @image, @position(), @held, width)
  value = u32((@bits >> 32) >> (32 - width))
  @skip(width)
  value
}

// Empties the buffer, and stalls for one cycle to fetch the word that the bit address is in.
pub inline fn Buffer.jump(edit self, address: Size) {
  claim @position() == address

  offset = address & (@bus_bits - 1)
  @next_byte = (address - offset) >> 3
  @bits = 0
  @held = 0
  @fetch()
  @skip(offset)
  @jump_stalls += 1
}

inline fn Buffer.fetch(edit self) {
  proved require @held + @bus_bits <= 64
  claim @position() == (old self).position() and @held == old @held + @bus_bits

  word = word_at(@image, @next_byte)
  proof window_grows(@bits, @image, @position(), @held, word, @bus_bits)
  @bits |= (u64(word & @bus_mask) << 32) >> @held
  @held += @bus_bits
  @next_byte += @bus_bits >> 3
}

// The buffer reads ahead, so it can pass the end of the image. Memory there holds zeros.
inline fn word_at(image: [u8], start: Size) -> u32 {
  claim has_bytes(result, image, start)

  if image.be32(start) is some(word) { return word }
  var word = u32(0)
  for i in 0..4 { word = (word <<% 8) | u32(image.get(start + i) else 0) }
  word
}
