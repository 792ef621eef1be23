// Sample programs, from a few bytes to as large as you like.

import bitcore { Builder, Instruction, Program }
import random

// n -> the nth Fibonacci number, by recursion.
pub fn fibonacci() -> Program {
  var code = Builder.new()
  code.emit([:call("fibonacci"), :halt])
  code.label("fibonacci")
  code.emit([:dup, :push(2), :less, :jump_if_not_zero("done")])
  code.emit([:dup, :push(1), :subtract, :call("fibonacci")])
  code.emit([:swap, :push(2), :subtract, :call("fibonacci"), :add])
  code.label("done")
  code.emit([:ret])
  code.finish()
}

// n -> the CRC-32 of the first n words of memory, each of which holds a byte.
pub fn crc32() -> Program {
  var code = Builder.new()
  code.emit([:push(-1), :swap, :push(0)])
  code.label("byte")  // The stack is: crc n index
  code.emit([:over, :over, :equal, :jump_if_not_zero("done")])
  code.emit([:rotate, :over, :load, :bit_xor, :push(8)])
  code.label("bit")  // The stack is: n index crc bits_left
  code.emit([:swap, :dup, :push(1), :bit_and, :negate, :push(i32.wrap(0xedb8_8320)), :bit_and])
  code.emit([:swap, :push(1), :shift_right, :bit_xor])
  code.emit([:swap, :push(1), :subtract, :dup, :jump_if_not_zero("bit")])
  code.emit([:drop, :rotate, :rotate, :push(1), :add, :jump("byte")])
  code.label("done")
  code.emit([:drop, :drop, :push(-1), :bit_xor])
  code.finish()
}

pub const controller_signals = 32

// n -> nothing. Makes n scans, at least one, of random rules over the signals in memory, as a
// compiler for an industrial controller might write them.
pub fn controller(rule_count: Size) -> Program {
  var code = Builder.new(), rng = random.new(1)
  code.label("scan")
  for rule in 0..rule_count {
    end = "after rule {rule}"
    code.emit(random_rule(edit rng, end))
    code.label(end)
  }

  code.emit([:push(1), :subtract, :dup, :jump_if_not_zero("scan"), :drop, :halt])
  code.label("minimum")
  code.emit([:over, :over, :less, :jump_if_not_zero("keep the first"), :swap])
  code.label("keep the first")
  code.emit([:drop, :ret])
  code.finish()
}

fn random_rule(edit rng: random.Rng, end: Str) -> List<Instruction> {
  input = u32(rng.below(controller_signals))
  output = u32(rng.below(controller_signals))
  limit = i32(rng.below(100))
  match rng.below(5) {
    // Count the scans in which a signal is low.
    0 => [
      :get(input),
      :push(limit),
      :less,
      :jump_if_zero(end),
      :get(output),
      :push(1),
      :add,
      :set(output),
    ]
    // Smooth a signal.
    1 => [:get(input), :get(output), :add, :push(1), :shift_right_signed, :set(output)]
    // Amplify it, up to a limit.
    2 => [:get(input), :push(3), :multiply, :push(limit), :call("minimum"), :set(output)]
    // Find how far it is from a set point.
    3 => [:push(limit), :get(input), :subtract, :set(output)]
    // Switch an output off while an interlock is open.
    else => [:get(input), :jump_if_not_zero(end), :push(0), :set(output)]
  }
}
