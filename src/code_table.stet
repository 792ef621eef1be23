// A prefix code for opcodes: how it's derived, stored and looked up.
//
// The code is canonical, so an image stores only its opcodes, from the shortest code to the
// longest. Each is a one for each bit that its code is longer than the last one's, a zero, and then
// the opcode in five bits. The table ends when no codes are left. If it has one opcode, that takes
// no bits.

import ./bit_writer { BitWriter }
import ./buffer { Buffer }
import ./opcode { Opcode, opcode_bits, opcode_count }

// With this limit, one lookup by the buffer's top byte decodes any opcode.
pub const max_code_length = 8
const lookup_size = 1 << max_code_length

pub type CodeLength = u8 where it <= max_code_length

// How often each opcode is written.
pub type Counts = [Int; opcode_count]

// An opcode's code is the low `length` bits of `bits`.
pub data Code { opcode: Opcode, length: CodeLength, bits: u8 }

// Returns the codes that take the fewest bits for these counts, shortest first. An opcode that's
// never written gets none.
pub fn derive(counts: Counts) -> List<Code> {
  require counts.any(count => count > 0)

  // A commoner opcode never has a longer code.
  claim every a in result {
    every b in result {
      if counts[Int(a.opcode)] > counts[Int(b.opcode)] { a.length <= b.length }
    }
  }

  used = Opcode.all.filter(opcode => counts[Int(opcode)] > 0)
  lengths = best_lengths(used, counts)
  var codes = List<Code>(), filled = 0
  for opcode in used.sorted_by(opcode => lengths[Int(opcode)]) {
    invariant every code in codes {
      counts[Int(code.opcode)] > 0 and code.length == lengths[Int(code.opcode)]
    }

    length = lengths[Int(opcode)]
    codes.push(Code { opcode, length, bits: u8(filled / span(length)) })
    filled += span(length)
  }

  codes
}

// How many of a lookup's entries begin with a code of this length.
fn span(length: CodeLength) -> Int { lookup_size >> length }

// One opcode, or a pair of packages from the level below. Choosing it adds a bit to the code of
// each opcode in it, and so `cost` bits to the program.
type Package { cost: Int, is_pair: Bool }

// This is the package-merge algorithm, which is Huffman coding with a limit on length.
fn best_lengths(used: [Opcode], counts: Counts) -> [u8; opcode_count] {
  claim favors_common(used, counts, result)

  rarest_first = used.sorted_by(opcode => counts[Int(opcode)])
  singles = rarest_first.map(opcode => Package { cost: counts[Int(opcode)], is_pair: false })
  var levels: List<List<Package>> = [singles]
  for level in 1..max_code_length {
    levels.push((singles + paired(levels[level - 1])).sorted_by(package => package.cost))
  }

  // The cheapest packages of each level are chosen, so its opcodes are always the rarest ones.
  var lengths = [u8(0); opcode_count], chosen = 2 * used.size - 2
  for packages in reverse levels {
    invariant favors_common(used, counts, lengths)

    pair_count = packages[..chosen].count(package => package.is_pair)
    lengths = lengthened(lengths, rarest_first[..chosen - pair_count])
    chosen = 2 * pair_count
  }

  lengths
}

spec fn favors_common(used: [Opcode], counts: Counts, lengths: [u8; opcode_count]) -> Bool {
  every a in used {
    every b in used {
      if counts[Int(a)] > counts[Int(b)] { lengths[Int(a)] <= lengths[Int(b)] }
    }
  }
}

fn paired(packages: [Package]) -> List<Package> {
  List.filled_by(packages.size / 2, i => {
    Package { cost: packages[2 * i].cost + packages[2 * i + 1].cost, is_pair: true }
  })
}

fn lengthened(lengths: [u8; opcode_count], opcodes: [Opcode]) -> [u8; opcode_count] {
  claim every opcode: Opcode {
    result[Int(opcode)] == lengths[Int(opcode)] + Int(opcodes.has(opcode))
  }

  var longer = lengths
  for opcode in opcodes { longer[Int(opcode)] = lengths[Int(opcode)] + 1 }
  longer
}

// The number of bits that `write` takes.
pub fn size(codes: [Code]) -> Int {
  codes.size * (1 + opcode_bits) + Int(codes[codes.size - 1].length)
}

pub fn write(edit writer: BitWriter, codes: [Code]) {
  var length = 0
  for code in codes {
    for _ in length..Int(code.length) { writer.write(1, 1) }
    length = code.length
    writer.write(0, 1)
    writer.write(u32(Int(code.opcode)), opcode_bits)
  }
}

pub data Entry { opcode: Opcode, length: CodeLength }

// For each value of the next eight bits, the code that they begin with.
pub type Lookup = [Entry; lookup_size]

pub fn read(edit buffer: Buffer) -> Lookup {
  var lookup = [Entry { opcode: :halt, length: 0 }; lookup_size]
  var length: CodeLength = 0, filled = 0
  while filled < lookup_size {
    while buffer.read(1) == 1 { length += 1 }
    opcode = Opcode.all[buffer.read(opcode_bits)]
    lookup[filled..filled + span(length)].fill(Entry { opcode, length })
    filled += span(length)
  }

  lookup
}

// Takes one code from the buffer. Bits that haven't arrived look like zeros, so an entry is only
// trusted once all of its code is held.
pub inline fn decode(edit buffer: Buffer, lookup: Lookup) -> Entry {
  loop {
    entry = lookup[Int(buffer.peek() >> (64 - max_code_length))]
    if entry.length <= buffer.held {
      buffer.skip(entry.length)
      return entry
    }

    buffer.wait()
  }
}
