// What's proved of a table is about the counts that it was derived from. These count a program's
// opcodes again from its source, by README.md's rules, and check the tables that an image reports.

import bitcore { Code, Image, Instruction, Opcode }
import random
import ./firmware
import ./sources

// How often each opcode is coded with each table, which is named by the opcode that it follows.
type Counts = Map<(Opcode, Opcode), Int>

const base = Opcode.rejoin

fn counts_of(source: [Instruction], owners: [Opcode]) -> Counts {
  targets = Set.of(source.filter_map(instruction => match instruction {
    :jump(label) | :jump_if_zero(label) | :jump_if_not_zero(label) | :call(label) => label.to_int()
    else => none
  }))

  var counts: Counts = Map(), table = base
  for index, instruction in source {
    if targets.has(index) and table != base {
      counts.increment((table, :rejoin))
      table = base
    }

    opcode = sources.opcode_of(instruction)
    counts.increment((table, opcode))
    table = if owners.has(opcode) { opcode } else { base }
  }

  counts
}

fn expect_fitting_tables(source: [Instruction], image: Image) {
  counts = counts_of(source, image.extra_tables.map(extra => extra.after))
  var tables: List<(Opcode, List<Code>)> = [(base, image.base_table)]
  for extra in image.extra_tables { tables.push((extra.after, extra.codes)) }
  expect tables.sum(((_, codes)) => codes.size) == counts.size

  var opcode_bits = 0, marker_bits = 0
  for (table, codes) in tables {
    for code in codes {
      count = counts[(table, code.opcode)]
      expect codes.all(
        other => counts[(table, other.opcode)] >= count or other.length >= code.length
      )
      if code.opcode is :rejoin {
        marker_bits += count * code.length
      } else {
        opcode_bits += count * code.length
      }
    }
  }

  expect image.bits.opcodes == opcode_bits and image.bits.markers == marker_bits
}

test "an image's tables favor the opcodes that are written most" (seed: u64) {
  var rng = random.new(seed)
  size = 1 + rng.below(400)
  small = sources.generate(edit rng, size)
  for source in [small, firmware.generate(edit rng).source] {
    program = sources.build(source)
    expect_fitting_tables(source, Image.single_table(program))
    expect_fitting_tables(source, Image.dense(program))
  }
}
