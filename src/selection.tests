import random
import /tests/sources
import ./context { no_owners }
import ./encoder
import ./image { Image }
import ./instruction { Instruction }
import ./report { Code, ExtraTable }

fn pairs_then_halt(count: Size) -> Image {
  source = List.filled_by(2 * count, i => if i % 2 == 0 { Instruction.dup } else { :add })
  Image.dense(sources.build(source))
}

test "a table that only breaks even isn't kept, and one that saves a bit more is" {
  // With one table, n pairs and a halt take 3n + 2 bits, and the table takes 20. A 12-bit table for
  // what follows `dup` leaves n + 1 bits and a base table of 13, so it saves 2n + 8.
  expect pairs_then_halt(2).extra_tables == []
  expect pairs_then_halt(3).extra_tables == [
    ExtraTable {
      after: :dup,
      codes: [Code { opcode: :add, length: 0, bits: 0 }],
      occupied_bits: 12,
      saved_bits: 14,
    },
  ]
}

test "an image written without a kept table is larger by what was reported" (seed: u64) {
  var rng = random.new(seed)
  size = 1 + rng.below(200)
  program = sources.build(sources.generate(edit rng, size))
  dense = Image.dense(program)
  expect dense.bytes().size <= Image.single_table(program).bytes().size

  fitter = Fitter.new(program.operations)
  chosen = choose(fitter)
  for left_out in dense.extra_tables {
    var owners = no_owners
    for other in dense.extra_tables { owners[Int(other.after)] = other != left_out }
    bits = dense.bits.total() - left_out.occupied_bits + left_out.saved_bits
    expect bits > dense.bits.total()
    expect encoder.encode(fitter.coder, fitter.fit(Choice { ..chosen, owners })).bytes.size
      == bits.ceil_div(8)
  }
}
