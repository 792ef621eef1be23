// The instructions that a program is written in.

import ./opcode { Opcode }

// The processor is a stack machine with 32-bit words, whose arithmetic wraps. A comment such as
// `a b -> c` shows the top of the stack before and after, with the topmost word on the right.
pub type Instruction =
  | push(i32)  // -> constant
  | get(u32)  // -> memory[operand]
  | set(u32)  // value ->
  | load  // address -> memory[address]
  | store  // value address ->
  | dup  // a -> a a
  | drop  // a ->
  | swap  // a b -> b a
  | over  // a b -> a b a
  | rotate  // a b c -> b c a
  | add  // a b -> a+b
  | subtract  // a b -> a-b
  | multiply  // a b -> a*b
  | divide  // a b -> a/b, rounded toward zero
  | remainder  // a b -> a%b, with the sign of a
  | negate  // a -> -a
  | bit_and  // a b -> a&b
  | bit_or  // a b -> a|b
  | bit_xor  // a b -> a^b
  | shift_left  // a n -> a<<n. Every shift uses only the low five bits of n.
  | shift_right  // a n -> a>>n, filled with zeros
  | shift_right_signed  // a n -> a>>n, filled with the sign
  | equal  // a b -> 1 if a==b, or else 0
  | less  // a b -> 1 if a<b, or else 0
  | less_unsigned  // The same, with both read as unsigned.
  | jump(Text)  // Goes to a label.
  | jump_if_zero(Text)  // a ->
  | jump_if_not_zero(Text)  // a ->
  | call(Text)  // Return addresses have a stack of their own, which a program can't read.
  | ret
  | halt

internal fn Instruction.opcode(self) -> Opcode {
  match self {
    :push(_) => :push
    :get(_) => :get
    :set(_) => :set
    :load => :load
    :store => :store
    :dup => :dup
    :drop => :drop
    :swap => :swap
    :over => :over
    :rotate => :rotate
    :add => :add
    :subtract => :subtract
    :multiply => :multiply
    :divide => :divide
    :remainder => :remainder
    :negate => :negate
    :bit_and => :bit_and
    :bit_or => :bit_or
    :bit_xor => :bit_xor
    :shift_left => :shift_left
    :shift_right => :shift_right
    :shift_right_signed => :shift_right_signed
    :equal => :equal
    :less => :less
    :less_unsigned => :less_unsigned
    :jump(_) => :jump
    :jump_if_zero(_) => :jump_if_zero
    :jump_if_not_zero(_) => :jump_if_not_zero
    :call(_) => :call
    :ret => :ret
    :halt => :halt
  }
}
