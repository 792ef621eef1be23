// What's proved of a table is about the counts that it was derived from. These count a program's
// opcodes and operands again from its source, by README.md's rules, and check the tables that an
// image reports.

import bitcore { Code, Image, Instruction, MaxValues, Opcode, OperandTable }
import random
import ./large_sources
import ./sources

// How often each opcode is coded with each table, which is named by the opcode that it follows.
type Counts = Map<(Opcode, Opcode), Int>

const base = Opcode.rejoin

fn counts_of(source: [Instruction], owners: [Opcode]) -> Counts {
  targets = Set.of(source.filter_map(instruction => match instruction {
    :jump(label) | :jump_if_zero(label) | :jump_if_not_zero(label) | :call(label) => label.to_int()
    else => none
  }))

  var counts: Counts = Map(), table = base
  for index, instruction in source {
    if targets.has(index) and table != base {
      counts.increment((table, :rejoin))
      table = base
    }

    opcode = sources.opcode_of(instruction)
    counts.increment((table, opcode))
    table = if owners.has(opcode) { opcode } else { base }
  }

  counts
}

fn expect_fitting_tables(source: [Instruction], image: Image) {
  counts = counts_of(source, image.extra_tables.map(extra => extra.after))
  var tables: List<(Opcode, List<Code>)> = [(base, image.base_table)]
  for extra in image.extra_tables { tables.push((extra.after, extra.codes)) }
  expect tables.sum(((_, codes)) => codes.size) == counts.size

  var opcode_bits = 0, marker_bits = 0
  for (table, codes) in tables {
    for code in codes {
      count = counts[(table, code.opcode)]
      expect codes.all(
        other => counts[(table, other.opcode)] >= count or other.length >= code.length
      )
      if code.opcode is :rejoin {
        marker_bits += count * code.length
      } else {
        opcode_bits += count * code.length
      }
    }
  }

  expect image.bits.opcodes == opcode_bits and image.bits.markers == marker_bits
}

test "an image's tables favor the opcodes that are written most" (seed: u64) {
  var rng = random.new(seed)
  size = 1 + rng.below(400)
  small = sources.generate(edit rng, size)
  for source in [small, large_sources.generate(edit rng).source] {
    program = sources.build(source)
    expect_fitting_tables(source, Image.single_table(program))
    expect_fitting_tables(source, Image.dense(program))
    expect_fitting_tables(source, Image.packed(program))
  }
}

fn value_of(instruction: Instruction) -> Int? {
  match instruction {
    :push(value) => Int(value)
    :get(address) | :set(address) => Int(address)
    :call(label) => label.to_int()
    else => none
  }
}

fn expect_fitting_operands(source: [Instruction], reported: OperandTable) {
  values = source.filter(each => sources.opcode_of(each) == reported.opcode).filter_map(value_of)

  // Each is how often a code is written, and its length.
  var codes = reported.values.map(code => (values.count(value => value == code.value), code.length))
  escaped = values.count(value => reported.values.all(code => code.value != value))
  expect (reported.escape is none) == (escaped == 0)
  if reported.escape is some(code) { codes.push((escaped, code.length)) }

  expect codes.sum(((count, _)) => count) == values.size
  expect codes.sum(((_, length)) => 256 >> length) == 256
  for (count, length) in codes {
    expect count > 0 and codes.all(other => other.0 >= count or other.1 >= length)
  }
}

test "operand tables favor the values that are written most" (seed: u64, max_values: MaxValues) {
  var rng = random.new(seed)
  size = 1 + rng.below(600)
  source = sources.generate_repetitive(edit rng, size)
  for reported in Image.packed(sources.build(source), max_values).operand_tables {
    expect 1 <= reported.values.size <= max_values
    expect_fitting_operands(source, reported)
  }
}

test "operands that are too skewed for plain Huffman codes still take at most 8 bits" {
  var source = List<Instruction>()
  for rank in 0..12 { source.grow_by(3 << rank, :push(i32(1_000_000_000 + rank))) }
  source.push(:halt)
  [pushes] = Image.packed(sources.build(source)).operand_tables else panic("there's one table")
  expect pushes.values.size == 12 and pushes.values[11].length == 8
  expect_fitting_operands(source, pushes)
}
