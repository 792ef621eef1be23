import random
import ./machine { Machine }
import ./opcode { Opcode, opcode_count }

type Counts = [Int; opcode_count]

fn counts_of(first: [Int]) -> Counts {
  var counts = [0; opcode_count]
  counts[..first.size].copy_from(first)
  counts
}

test "a table, worked by hand" {
  codes = derive(Opcode.all, counts_of([1, 0, 5, 2]))
  expect codes == [
    Codeword { symbol: :set, length: 1, bits: 0b0 },
    Codeword { symbol: :push, length: 2, bits: 0b10 },
    Codeword { symbol: :load, length: 2, bits: 0b11 },
  ]

  var writer = BitWriter.new()
  write(edit writer, codes)
  expect writer.bytes == [0b10_00010_1, 0b0_00000_0_0, 0b0011_0000]
}

test "a lone opcode takes no bits" {
  expect derive(Opcode.all, counts_of([0, 9])) == [Codeword { symbol: :get, length: 0, bits: 0 }]
}

// Tries every number of leaves at each depth of the tree. The counts are largest first.
fn fewest_bits(
  counts: [Int],
  nodes: Int,
  depth: Int,
  edit known: Map<(Int, Int, Int), Int?>,
) -> Int? {
  if counts.size <= nodes { return 0 }
  if depth == 8 { return none }
  if known.get((counts.size, nodes, depth)) is some(bits) { return bits }

  var totals = List<Int>()
  for leaves in 0..nodes {
    deeper =
      fewest_bits(counts[leaves..], 2 * (nodes - leaves), depth + 1, edit known) else continue
    totals.push(counts[leaves..].sum() + deeper)
  }

  known[(counts.size, nodes, depth)] = totals.min()
  totals.min()
}

fn check_table(counts: Counts) {
  codes = derive(Opcode.all, counts)
  var known = Map<(Int, Int, Int), Int?>()
  best = fewest_bits(counts.filter(count => count > 0).sorted().reversed(), 1, 0, edit known)
  expect best == codes.sum(code => counts[Int(code.symbol)] * code.length)
  expect Opcode.all.all(
    opcode => codes.any(code => code.symbol == opcode) == (counts[Int(opcode)] > 0)
  )

  var writer = BitWriter.new()
  write(edit writer, codes)
  expect writer.bit_count == size(codes)
  for code in codes { writer.write(code.bits, code.length) }

  var buffer = Buffer.new(writer.bytes, Machine { bus_bits: 8 })
  lookup = read<Opcode>(edit buffer)
  for code in codes { expect decode(edit buffer, lookup).symbol == code.symbol }
  expect buffer.position() == writer.bit_count
}

test "a table is as short as any within the limit, and reads back" (seed: u64) {
  var rng = random.new(seed)
  var counts =
    counts_of(List.filled_by(1 + rng.below(opcode_count), _ => 1 + rng.below(1 << rng.below(16))))
  rng.shuffle(edit counts)
  check_table(counts)
}

test "counts that are all tied, or too skewed for plain Huffman codes" {
  check_table([1; opcode_count])
  check_table(counts_of(List.filled_by(opcode_count, i => 1 << i)))
}
