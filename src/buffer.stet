// The refill buffer, which is the processor's only way to read program memory.

import ./bit_writer { FieldWidth }
import ./machine { Machine }

pub type Buffer {
  image: [u8],
  bus_bits: Int where 8 <= it <= 32,
  // Keeps one bus word at the top of a u32.
  bus_mask: u32,
  // Another word fits if no more than this many bits are held.
  refill_level: Int where 0 <= it <= 56,
  // The next bit is the highest, and all those below the held ones are zero.
  bits: u64 = 0,
  // This is above the machine's capacity only during a wait, when it includes the start of a field
  // that real hardware would already have moved into its decoder.
  pub readonly held: Int where 0 <= it <= 64 = 0,
  next_byte: Size = 0,
  pub readonly refill_stalls: Int = 0,
  pub readonly jump_stalls: Int = 0,
}

pub inline fn Buffer.new(image: [u8], machine: Machine) -> Buffer {
  Buffer {
    image,
    bus_bits: machine.bus_bits,
    bus_mask: u32.max_value() <<% (32 - machine.bus_bits),
    refill_level: machine.buffer_bits - machine.bus_bits,
  }
}

// The bit address of the next bit.
pub inline fn Buffer.position(self) -> Int { 8 * @next_byte - @held }

// The held bits at the top of a word, with zeros below them.
pub inline fn Buffer.peek(self) -> u64 { @bits }

// Passes one cycle in which the processor is busy. A word arrives if there's room for it.
pub inline fn Buffer.tick(edit self) {
  if @held <= @refill_level { @fetch() }
}

// Stalls for one cycle, until another word has arrived.
pub inline fn Buffer.wait(edit self) {
  require @held <= 32

  @fetch()
  @refill_stalls += 1
}

pub inline fn Buffer.skip(edit self, count: Int) {
  require 0 <= count <= @held, count < 64

  @bits = @bits <<% count
  @held -= count
}

// Takes a field, and first waits for any of it that hasn't arrived.
pub inline fn Buffer.read(edit self, width: FieldWidth) -> u32 {
  while @held < width { @wait() }
  value = u32((@bits >> 32) >> (32 - width))
  @skip(width)
  value
}

// Empties the buffer, and stalls for one cycle to fetch the word that the bit address is in.
pub inline fn Buffer.jump(edit self, address: Size) {
  offset = address & (@bus_bits - 1)
  @next_byte = (address - offset) >> 3
  @bits = 0
  @held = 0
  @fetch()
  @skip(offset)
  @jump_stalls += 1
}

inline fn Buffer.fetch(edit self) {
  word = @image.be32(@next_byte) else padded_word(@image, @next_byte)
  @bits |= (u64(word & @bus_mask) << 32) >> @held
  @held += @bus_bits
  @next_byte += @bus_bits >> 3
}

// The buffer reads ahead, so it can pass the end of the image. Memory there holds zeros.
inline fn padded_word(image: [u8], start: Size) -> u32 {
  var word = u32(0)
  for i in 0..4 { word = (word <<% 8) | u32(image.get(start + i) else 0) }
  word
}
