// Runs a program of the largest size in each encoding, with a jump over all of it in each
// direction. It also starts at a label near each end.

import bitcore { BuildError, Builder, Image }

const largest_size = 1 << 24
const pair_count = (largest_size - 4) / 2

fn main() {
  var code = Builder.new(), expected = i32(0)
  code.emit([:jump("end")])
  code.label("sum")
  for index in 0..pair_count {
    constant = i32.wrap(index * 0x9e37_79b9)
    code.emit([:push(constant), :add])
    expected = expected +% constant
  }

  code.emit([:ret])
  code.label("end")
  code.emit([:call("sum")])
  program = code.finish()
  if program.instruction_count() != largest_size { panic("the program isn't of the largest size") }

  for image in [
    Image.fixed_width(program),
    Image.single_table(program),
    Image.dense(program),
    Image.packed(program),
  ] {
    if image.run([0]).results.stack != [expected] { panic("the sum is wrong") }
    for label in ["sum", "end"] {
      if image.run_from(label, [0]).results.stack != [expected] {
        panic("the sum from a label is wrong")
      }
    }
  }

  // The first of these leaves no room for the final halt, and the second doesn't fit itself.
  for _ in 0..2 {
    code.emit([:dup])
    if error_of(code) != :too_long { panic("a longer program wasn't refused") }
  }
}

fn error_of(code: Builder) -> BuildError? {
  _ = code.finish() catch error { return error }
  none
}
