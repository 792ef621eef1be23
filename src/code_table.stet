// A prefix code for opcodes: how it's derived, stored and looked up.
//
// The code is canonical, so an image stores only its opcodes, from the shortest code to the
// longest. Each is a one for each bit that its code is longer than the last one's, a zero, and then
// the opcode in five bits. The table ends when no codes are left. If it has one opcode, that takes
// no bits.

part proofs/code_table

import cursor/bits { bit_at, number_at }
import ./bit_writer { BitWriter }
import ./buffer { Buffer, top_of_window }
import ./opcode { Opcode, opcode_bits, opcode_count }

// With this limit, one lookup by the buffer's top byte decodes any opcode.
pub const max_code_length = 8
const lookup_size = 1 << max_code_length

pub type CodeLength = u8 where it <= max_code_length

type Lengths = [CodeLength; opcode_count]

// How often each opcode is written.
pub type Counts = [Int; opcode_count]

// An opcode's code is the low `length` bits of `bits`.
pub data Code { opcode: Opcode, length: CodeLength, bits: u8 }

// Whether these are a whole canonical code: in order of length, they share out all of a lookup.
pub spec fn is_canonical(codes: [Code]) -> Bool {
  opaque

  fills(codes, lookup_size)
}

spec fn fills(codes: [Code], filled: Int) -> Bool {
  filled_before(codes, codes.size) == filled and every i, code in codes {
    code.length >= length_before(codes, i) and code.first_entry() == filled_before(codes, i)
  }
}

spec fn Code.first_entry(self) -> Int { @bits * span(@length) }

spec fn filled_before(codes: [Code], index: Int) -> Int {
  if codes.get(index - 1) is some(code) { code.first_entry() + span(code.length) } else { 0 }
}

spec fn length_before(codes: [Code], index: Int) -> Int {
  if codes.get(index - 1) is some(code) { code.length } else { 0 }
}

// Returns the codes that take the fewest bits for these counts, shortest first. An opcode that's
// never written gets none.
pub fn derive(counts: Counts) -> List<Code> {
  require counts.any(count => count > 0)
  claim is_canonical(result) and not result.is_empty()

  // A commoner opcode never has a longer code.
  claim every a in result {
    every b in result {
      if counts[Int(a.opcode)] > counts[Int(b.opcode)] { a.length <= b.length }
    }
  }

  used = Opcode.all.filter(opcode => counts[Int(opcode)] > 0)
  lengths = best_lengths(used, counts)
  var codes = List<Code>(), filled = 0
  shortest_first = used.sorted_by(opcode => lengths[Int(opcode)])
  for index, opcode in shortest_first {
    invariant codes.size == index and fills(codes, filled)
    invariant index == 0 or codes[index - 1].opcode == shortest_first[index - 1]
    invariant every code in codes {
      counts[Int(code.opcode)] > 0 and code.length == lengths[Int(code.opcode)]
    }

    length = lengths[Int(opcode)]
    proof if index > 0 { next_code_is_aligned(codes[index - 1], length) }
    codes.push(Code { opcode, length, bits: u8(filled / span(length)) })
    filled += span(length)
  }

  if filled != lookup_size { panic("the best lengths leave no code unused") }
  codes
}

// How many of a lookup's entries begin with a code of this length.
fn span(length: CodeLength) -> Int { lookup_size >> length }

// One opcode, or a pair of packages from the level below. Choosing it adds a bit to the code of
// each opcode in it, and so `cost` bits to the program.
type Package { cost: Int, is_pair: Bool }

// This is the package-merge algorithm, which is Huffman coding with a limit on length.
fn best_lengths(used: [Opcode], counts: Counts) -> Lengths {
  claim favors_common(used, counts, result)

  rarest_first = used.sorted_by(opcode => counts[Int(opcode)])
  singles = rarest_first.map(opcode => Package { cost: counts[Int(opcode)], is_pair: false })
  var levels: List<List<Package>> = [singles]
  for level in 1..max_code_length {
    levels.push((singles + paired(levels[level - 1])).sorted_by(package => package.cost))
  }

  // The cheapest packages of each level are chosen, so its opcodes are always the rarest ones.
  var lengths = [CodeLength(0); opcode_count], chosen = 2 * used.size - 2
  for packages in reverse levels {
    // A level that lengthens an opcode's code lengthens every rarer one's too.
    invariant favors_common(used, counts, lengths)

    pair_count = packages[..chosen].count(package => package.is_pair)
    lengths = lengthened(lengths, rarest_first[..chosen - pair_count])
    chosen = 2 * pair_count
  }

  lengths
}

spec fn favors_common(used: [Opcode], counts: Counts, lengths: Lengths) -> Bool {
  every a in used {
    every b in used {
      if counts[Int(a)] > counts[Int(b)] { lengths[Int(a)] <= lengths[Int(b)] }
    }
  }
}

fn paired(packages: [Package]) -> List<Package> {
  List.filled_by(packages.size / 2, i => {
    Package { cost: packages[2 * i].cost + packages[2 * i + 1].cost, is_pair: true }
  })
}

fn lengthened(lengths: Lengths, opcodes: [Opcode]) -> Lengths {
  claim every opcode: Opcode {
    result[Int(opcode)] == lengths[Int(opcode)] + Int(opcodes.has(opcode))
  }

  var longer = lengths
  for opcode in opcodes { longer[Int(opcode)] = lengths[Int(opcode)] + 1 }
  longer
}

// The number of bits that `write` takes.
pub fn size(codes: [Code]) -> Int {
  codes.size * (1 + opcode_bits) + Int(codes[codes.size - 1].length)
}

// Whether the image has this table at a bit address.
pub spec fn is_stored(image: [u8], start: Int, codes: [Code]) -> Bool {
  opaque

  every i in 0..codes.size { has_row(image, start, codes, i) }
}

spec fn has_row(image: [u8], start: Int, codes: [Code], index: Int) -> Bool {
  require 0 <= index < codes.size

  growth = codes[index].length - length_before(codes, index)
  is_row(image, start + size_before(codes, index), growth, codes[index].opcode)
}

spec fn is_row(image: [u8], start: Int, growth: Int, opcode: Opcode) -> Bool {
  opaque

  growth >= 0
    and (every at in start..start + growth { bit_at(image, at) == 1 })
    and bit_at(image, start + growth) == 0
    and number_at(image, start + growth + 1, opcode_bits) == Int(opcode)
}

// The bits that the first `index` codes take in a stored table.
pub spec fn size_before(codes: [Code], index: Int) -> Int {
  index * (1 + opcode_bits) + length_before(codes, index)
}

pub fn write(edit writer: BitWriter, codes: [Code]) {
  require not codes.is_empty()
  claim writer.bit_count == old writer.bit_count + size(codes)
  claim every image: List<u8> {
    if writer.begins(image) {
      (old writer).begins(image) and is_stored(image, old writer.bit_count, codes)
    }
  }

  var length = 0
  for index, code in codes {
    invariant length == length_before(codes, index)
    invariant writer.bit_count == old writer.bit_count + size_before(codes, index)

    write_row(edit writer, code.length - length, code.opcode)
    length = code.length
  }
}

// Writes an opcode whose code is `growth` bits longer than the last one's.
fn write_row(edit writer: BitWriter, growth: Size, opcode: Opcode) {
  claim writer.bit_count == old writer.bit_count + growth + 1 + opcode_bits
  claim every image: List<u8> {
    if writer.begins(image) {
      (old writer).begins(image) and is_row(image, old writer.bit_count, growth, opcode)
    }
  }

  for written in 0..growth {
    invariant writer.bit_count == old writer.bit_count + written
    invariant every image: List<u8> {
      if writer.begins(image) {
        (old writer).begins(image)
          and every at in old writer.bit_count..writer.bit_count { bit_at(image, at) == 1 }
      }
    }

    writer.write(1, 1)
  }

  writer.write(0, 1)
  writer.write(u32(Int(opcode)), opcode_bits)
}

pub data Entry { opcode: Opcode, length: CodeLength }

// For each value of the next eight bits, the code that they begin with.
pub type Lookup = [Entry; lookup_size]

// Whether the lookup has each of these codes wherever it belongs, and nothing else.
pub spec fn is_lookup_of(lookup: Lookup, codes: [Code]) -> Bool {
  opaque

  is_filled_with(lookup, codes, codes.size) and filled_before(codes, codes.size) == lookup_size
}

spec fn is_filled_with(lookup: Lookup, codes: [Code], count: Int) -> Bool {
  0 <= count <= codes.size
    and (every i in 0..count { filled_before(codes, i + 1) <= filled_before(codes, count) })
    and every byte in 0..lookup_size {
      (byte >= filled_before(codes, count) or any i in 0..count { codes[i].begins(byte) })
        and every i in 0..count {
          if codes[i].begins(byte) { lookup[byte] == codes[i].entry() }
        }
    }
}

spec fn Code.begins(self, byte: Int) -> Bool {
  @first_entry() <= byte < @first_entry() + span(@length)
}

internal spec fn Code.entry(self) -> Entry { Entry { opcode: @opcode, length: @length } }

pub fn read(edit buffer: Buffer) -> Lookup {
  spec start = (old buffer).position()

  claim buffer.image == old buffer.image
  claim every codes: List<Code> {
    if is_canonical(codes) and is_stored(buffer.image, start, codes) {
      is_lookup_of(result, codes) and buffer.position() == start + size(codes)
    }
  }

  var lookup = [Entry { opcode: :halt, length: 0 }; lookup_size]
  var length: CodeLength = 0, filled = 0
  spec var count = 0
  while filled < lookup_size {
    invariant every codes: List<Code> {
      if is_canonical(codes) and is_stored(buffer.image, start, codes) {
        is_filled_with(lookup, codes, count)
          and filled == filled_before(codes, count)
          and length == length_before(codes, count)
          and buffer.position() == start + size_before(codes, count)
      }
    }

    (growth, opcode) = read_row(edit buffer)
    length += u8(growth)
    prove every codes: List<Code> {
      if is_canonical(codes) and is_stored(buffer.image, start, codes) {
        count < codes.size
          and has_row(buffer.image, start, codes, count)
          and codes[count].first_entry() == filled
          and codes[count].entry() == Entry { opcode, length }
      }
    }

    lookup[filled..filled + span(length)].fill(Entry { opcode, length })
    filled += span(length)
    spec count += 1
  }

  prove every codes: List<Code> {
    if is_canonical(codes) and is_stored(buffer.image, start, codes) { count == codes.size }
  } by {
    only_the_last_fills(codes, count)
  }

  lookup
}

fn read_row(edit buffer: Buffer) -> (Size, Opcode) {
  spec start = (old buffer).position()

  claim buffer.image == old buffer.image
  claim buffer.position() == start + result.0 + 1 + opcode_bits
  claim every growth: Size {
    every opcode: Opcode {
      if is_row(buffer.image, start, growth, opcode) { result == (growth, opcode) }
    }
  }

  var ones: Size = 0
  while buffer.read(1) == 1 {
    invariant buffer.image == old buffer.image and buffer.position() == start + ones
    invariant every at in start..start + ones { bit_at(buffer.image, at) == 1 }

    ones += 1
  }

  (ones, Opcode.all[buffer.read(opcode_bits)])
}

// Whether the image has this code at a bit address.
internal spec fn Code.is_at(self, image: [u8], start: Int) -> Bool {
  number_at(image, start, @length) == @bits
}

// Takes one code from the buffer. Bits that haven't arrived look like zeros, so an entry is only
// trusted once all of its code is held.
pub inline fn decode(edit buffer: Buffer, lookup: Lookup) -> Entry {
  spec start = (old buffer).position()

  claim buffer.image == old buffer.image and buffer.position() == start + result.length
  claim every codes: List<Code> {
    every code in codes {
      if is_lookup_of(lookup, codes) and code.is_at(buffer.image, start) { result == code.entry() }
    }
  }

  loop {
    entry = lookup[Int(buffer.peek() >> (64 - max_code_length))]
    if entry.length <= buffer.held {
      prove every codes: List<Code> {
        every code in codes {
          if is_lookup_of(lookup, codes) and code.is_at(buffer.image, start) {
            entry == code.entry()
          }
        }
      } by {
        held_entry_is_right(buffer, lookup, codes)
      }

      buffer.skip(entry.length)
      return entry
    }

    buffer.wait()
  }
}
