// Encoding has to take time in proportion to the program. These fail by the tests' own limits if it
// doesn't.

import bitcore { Image, Instruction }
import ./sources

// Each state tests four inputs, and then stays or moves to a neighbor.
fn ring_of_states(state_count: Size) -> List<Instruction> {
  var source = List<Instruction>()
  for state in 0..state_count {
    for input, move in [0, 1, -1, 1] {
      source.extend([
        :get(u32(input)),
        :jump_if_zero("{8 * (state + move).floor_mod(state_count)}"),
      ])
    }
  }

  source + [:halt]
}

test "a long ring of states, in which branches of both directions lengthen each other" {
  image = Image.single_table(sources.build(ring_of_states(40_000)))
  expect image.bits.total() == 2_160_141
  expect image.run(memory: [1, 1, 1, 1]).results.instructions == 320_001
}
