// The hardware that a program runs on, and the cycles that it loses.

pub type BusBits = Int where it == 8 or it == 16 or it == 32
pub type BufferBits = Int where 8 <= it <= 64
pub type DecodeBits = Int where 1 <= it <= 8

pub data Machine {
  // Program memory can deliver one aligned word of this size in each cycle.
  bus_bits: BusBits = 16,
  // The capacity of the refill buffer.
  buffer_bits: BufferBits = 32,
  // How many bits of a code the decoder resolves in a cycle. At 8, no code stalls it.
  decode_bits: DecodeBits = 4,
  // A run allocates both stacks in full before it starts.
  max_stack_depth: Size = 256,
  max_call_depth: Size = 256,
  // A run that hasn't halted after this many instructions is stopped.
  max_instructions: Size = 1_000_000_000,
} where bus_bits <= buffer_bits

// Cycles in which no instruction ran, by their cause.
pub data Stalls {
  // The decoder needed more bits than the buffer held.
  refill: Int = 0,
  // The buffer was restarted, by a taken jump, a call, a return or the start of the run.
  jump: Int = 0,
  // An opcode's code was too long to resolve in one cycle.
  long_code: Int = 0,
  // The decoder read a marker that switched it to the base table.
  rejoin: Int = 0,
  // An operand's code was too long to resolve in one cycle.
  operand_code: Int = 0,
}

pub fn Stalls.total(self) -> Int { @refill + @jump + @long_code + @rejoin + @operand_code }
