// Packs and runs a program of nearly the largest size, in which all four operand tables are full
// and have escapes. It takes minutes, so the gate doesn't run it.

import bitcore { Builder, Image }

const largest_size = 1 << 24
const value_count = 40
const phrase_count = (largest_size - 2 * value_count - 1) / 5

fn main() {
  var code = Builder.new(), expected = List.filled(value_count, i32(0))
  for index in 0..phrase_count {
    // The lower choices are the commoner ones.
    choice = min(index % value_count, index / value_count % value_count)
    constant = i32.wrap(choice * 0x9e37_79b9)
    code.emit([:get(u32(choice)), :push(constant), :add, :call("{choice}"), :set(u32(choice))])
    expected[choice] = i32(0) -% (expected[choice] +% constant)
  }

  code.emit([:halt])
  for choice in 0..value_count {
    code.label("{choice}")
    code.emit([:negate, :ret])
  }

  program = code.finish()
  start = Clock.monotonic()
  image = Image.packed(program)
  Console.print("{image.bytes().size.with_commas()} bytes in {Clock.monotonic() - start}")
  if image.operand_tables.size != 4 { panic("a table is missing") }
  if image.run(memory: List.filled(value_count, i32(0))).results.memory != expected {
    panic("the results are wrong")
  }
}
