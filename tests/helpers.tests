// What the worked cases share. sources.tests and large_sources.tests generate programs.

import bitcore { Builder, Image, Program }

// A constant that's costly to write as a number.
pub const wide_word: i32 = 1_073_876_992

// The fixed-width, single-table, dense and packed images, in that order.
pub fn images_of(program: Program) -> List<Image> {
  [
    Image.fixed_width(program),
    Image.single_table(program),
    Image.dense(program),
    Image.packed(program),
  ]
}

pub fn repeated<T: Copy + Owned>(items: [T], count: Size) -> List<T> {
  List.filled_by(count * items.size, i => items[i % items.size])
}

// Calls one routine, which adds 1, by each of its labels a and b in turn.
pub fn five_hundred_calls() -> Program {
  var code = Builder.new()
  code.emit([:push(0)])
  for _ in 0..250 { code.emit([:call("a"), :call("b")]) }
  code.emit([:halt])
  code.label("a")
  code.label("b")
  code.emit([:push(1), :add, :ret])
  code.finish()
}
