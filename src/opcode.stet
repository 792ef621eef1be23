// The opcodes, and what the encodings need to know about each.

pub const opcode_bits = 5
pub const opcode_count = 1 << opcode_bits

pub type OperandKind = absent | constant | address | target

// `continues` says whether the next instruction can follow this one without being jumped to. That's
// true of a call, which is returned from.
pub table Opcode     | operand: OperandKind | continues: Bool {
  push               | :constant            | true
  get                | :address             | true
  set                | :address             | true
  load               | :absent              | true
  store              | :absent              | true
  dup                | :absent              | true
  drop               | :absent              | true
  swap               | :absent              | true
  over               | :absent              | true
  rotate             | :absent              | true
  add                | :absent              | true
  subtract           | :absent              | true
  multiply           | :absent              | true
  divide             | :absent              | true
  remainder          | :absent              | true
  negate             | :absent              | true
  bit_and            | :absent              | true
  bit_or             | :absent              | true
  bit_xor            | :absent              | true
  shift_left         | :absent              | true
  shift_right        | :absent              | true
  shift_right_signed | :absent              | true
  equal              | :absent              | true
  less               | :absent              | true
  less_unsigned      | :absent              | true
  jump               | :target              | false
  jump_if_zero       | :target              | true
  jump_if_not_zero   | :target              | true
  call               | :target              | true
  ret                | :absent              | false
  halt               | :absent              | false
  // This is a marker for the decoder, and not an instruction. It selects the base table.
  rejoin             | :absent              | true
}
