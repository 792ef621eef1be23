// A prefix code: how it's derived, stored and looked up.
//
// The code is canonical, so an image stores only its symbols, from the shortest code to the
// longest. Each is a one for each bit that its code is longer than the last one's, a zero, and then
// the symbol (symbol.stet). The table ends when no codes are left. If it has one symbol, that takes
// no bits.

part proofs/code_table

import cursor/bits { bit_at, number_at }
import ./bit_writer { BitWriter }
import ./buffer { Buffer, top_of_window }
import ./symbol { Symbol }

// With this limit, one lookup by the buffer's top byte decodes any symbol.
pub const max_code_length = 8
const lookup_size = 1 << max_code_length

pub type CodeLength = u8 where it <= max_code_length

type Lengths<n> = [CodeLength; n]

// A symbol's code is the low `length` bits of `bits`.
pub data Codeword<S: Symbol> { symbol: S, length: CodeLength, bits: u8 }

// Whether these are a whole canonical code: in order of length, they share out all of a lookup.
pub spec fn is_canonical<S: Symbol>(codes: [Codeword<S>]) -> Bool {
  opaque

  fills(codes, lookup_size)
}

spec fn fills<S: Symbol>(codes: [Codeword<S>], filled: Int) -> Bool {
  filled_before(codes, codes.size) == filled and every i, code in codes {
    code.length >= length_before(codes, i) and code.first_entry() == filled_before(codes, i)
  }
}

spec fn Codeword.first_entry(self) -> Int { @bits * span(@length) }

spec fn filled_before<S: Symbol>(codes: [Codeword<S>], index: Int) -> Int {
  if codes.get(index - 1) is some(code) { code.first_entry() + span(code.length) } else { 0 }
}

spec fn length_before<S: Symbol>(codes: [Codeword<S>], index: Int) -> Int {
  if codes.get(index - 1) is some(code) { code.length } else { 0 }
}

// Returns the codes that take the fewest bits, shortest first, where `counts` says how often each
// of the symbols is written. One that's never written gets none.
pub fn derive<S: Symbol, n>(symbols: [S], counts: [Int; n]) -> List<Codeword<S>> {
  require counts.any(count => count > 0)
  proved require are_distinct(symbols)
  claim is_canonical(result) and not result.is_empty()
  claim every code in result { symbols.has(code.symbol) }

  // Rule 6 in NOTES.md: a commoner symbol never has a longer code.
  claim every a in result {
    every b in result {
      if count_of(a.symbol, symbols, counts) > count_of(b.symbol, symbols, counts) {
        a.length <= b.length
      }
    }
  }

  used = List.filled_by(n, index => index).filter(index => counts[index] > 0)
  lengths = best_lengths(used, counts)
  var codes = List<Codeword<S>>(), filled = 0
  shortest_first = used.sorted_by(index => lengths[index])
  for rank, index in shortest_first {
    invariant codes.size == rank and fills(codes, filled)
    invariant every done, code in codes {
      symbols.get(shortest_first[done]) == code.symbol
        and code.length == lengths[shortest_first[done]]
    }

    length = lengths[index]
    proof if rank > 0 { next_code_is_aligned(codes[rank - 1], length) }
    codes.push(Codeword { symbol: symbols[index], length, bits: u8(filled / span(length)) })
    filled += span(length)
  }

  if filled != lookup_size { panic("the best lengths leave no code unused") }
  codes
}

pub spec fn are_distinct<S: Symbol>(symbols: [S]) -> Bool {
  every i in 0..symbols.size {
    every j in 0..i { symbols[i] != symbols[j] }
  }
}

spec fn count_of<S: Symbol>(symbol: S, symbols: [S], counts: [Int]) -> Int {
  counts.get(symbols.find(symbol) else -1) else 0
}

// How many of a lookup's entries begin with a code of this length.
fn span(length: CodeLength) -> Int { lookup_size >> length }

// One symbol, or a pair of packages from the level below. Choosing it adds a bit to the code of
// each symbol in it, and so `cost` bits to the program.
type Package { cost: Int, is_pair: Bool }

// This is the package-merge algorithm, which is Huffman coding with a limit on length.
fn best_lengths<n>(used: [Int], counts: [Int; n]) -> Lengths<n> {
  claim favors_common(used, counts, result)

  if used.size == 1 { return [CodeLength(0); n] }
  rarest_first = used.sorted_by(index => counts[index])
  singles = rarest_first.map(index => Package { cost: counts[index], is_pair: false })
  var levels: List<List<Package>> = [singles]
  for level in 1..max_code_length {
    levels.push((singles + paired(levels[level - 1])).sorted_by(package => package.cost))
  }

  // The cheapest packages of each level are chosen, so its symbols are always the rarest ones.
  var lengths = [CodeLength(0); n], chosen = 2 * used.size - 2
  for packages in reverse levels {
    // A level that lengthens a symbol's code lengthens every rarer one's too.
    invariant favors_common(used, counts, lengths)

    pair_count = packages[..chosen].count(package => package.is_pair)
    lengths = lengthened(lengths, rarest_first[..chosen - pair_count])
    chosen = 2 * pair_count
  }

  lengths
}

spec fn favors_common<n>(used: [Int], counts: [Int; n], lengths: Lengths<n>) -> Bool {
  every a in used {
    every b in used {
      if 0 <= a < n and 0 <= b < n and counts[a] > counts[b] { lengths[a] <= lengths[b] }
    }
  }
}

fn paired(packages: [Package]) -> List<Package> {
  List.filled_by(packages.size / 2, i => {
    Package { cost: packages[2 * i].cost + packages[2 * i + 1].cost, is_pair: true }
  })
}

fn lengthened<n>(lengths: Lengths<n>, indexes: [Int]) -> Lengths<n> {
  claim every index in 0..n { result[index] == lengths[index] + Int(indexes.has(index)) }

  var longer = lengths
  for index in indexes { longer[index] = lengths[index] + 1 }
  longer
}

// The number of bits that `write` takes.
pub fn size<S: Symbol>(codes: [Codeword<S>]) -> Int {
  codes.sum(code => 1 + code.symbol.stored_bits()) + Int(codes[codes.size - 1].length)
}

// Whether the image has this table at a bit address.
pub spec fn is_stored<S: Symbol>(image: [u8], start: Int, codes: [Codeword<S>]) -> Bool {
  opaque

  every i in 0..codes.size { has_row(image, start, codes, i) }
}

spec fn has_row<S: Symbol>(image: [u8], start: Int, codes: [Codeword<S>], index: Int) -> Bool {
  require 0 <= index < codes.size

  growth = codes[index].length - length_before(codes, index)
  is_row(image, start + size_before(codes, index), growth, codes[index].symbol)
}

spec fn is_row<S: Symbol>(image: [u8], start: Int, growth: Int, symbol: S) -> Bool {
  opaque

  growth >= 0
    and (every at in start..start + growth { bit_at(image, at) == 1 })
    and bit_at(image, start + growth) == 0
    and symbol.is_stored(image, start + growth + 1)
}

// The bits that the first `index` codes take in a stored table.
pub spec fn size_before<S: Symbol>(codes: [Codeword<S>], index: Int) -> Int {
  if not 0 < index <= codes.size { return 0 }
  growth = codes[index - 1].length - length_before(codes, index - 1)
  size_before(codes, index - 1) + growth + 1 + codes[index - 1].symbol.stored_bits()
}

pub fn write<S: Symbol>(edit writer: BitWriter, codes: [Codeword<S>]) {
  require not codes.is_empty()
  claim writer.bit_count == old writer.bit_count + size_before(codes, codes.size)
  claim every image: List<u8> {
    if writer.begins(image) {
      (old writer).begins(image) and is_stored(image, old writer.bit_count, codes)
    }
  }

  var length = 0
  for index, code in codes {
    invariant length == length_before(codes, index)
    invariant writer.bit_count == old writer.bit_count + size_before(codes, index)

    write_row(edit writer, code.length - length, code.symbol)
    length = code.length
  }
}

// Writes a symbol whose code is `growth` bits longer than the last one's.
fn write_row<S: Symbol>(edit writer: BitWriter, growth: Size, symbol: S) {
  claim writer.bit_count == old writer.bit_count + growth + 1 + symbol.stored_bits()
  claim every image: List<u8> {
    if writer.begins(image) {
      (old writer).begins(image) and is_row(image, old writer.bit_count, growth, symbol)
    }
  }

  for written in 0..growth {
    invariant writer.bit_count == old writer.bit_count + written
    invariant every image: List<u8> {
      if writer.begins(image) {
        (old writer).begins(image)
          and every at in old writer.bit_count..writer.bit_count { bit_at(image, at) == 1 }
      }
    }

    writer.write(1, 1)
  }

  writer.write(0, 1)
  symbol.store(edit writer)
}

pub data Entry<S: Symbol> { symbol: S, length: CodeLength }

// For each value of the next eight bits, the code that they begin with.
pub type Lookup<S: Symbol> = [Entry<S>; lookup_size]

// Whether the lookup has each of these codes wherever it belongs, and nothing else.
pub spec fn is_lookup_of<S: Symbol>(lookup: Lookup<S>, codes: [Codeword<S>]) -> Bool {
  opaque

  is_filled_with(lookup, codes, codes.size) and filled_before(codes, codes.size) == lookup_size
}

spec fn is_filled_with<S: Symbol>(lookup: Lookup<S>, codes: [Codeword<S>], count: Int) -> Bool {
  0 <= count <= codes.size
    and (every i in 0..count { filled_before(codes, i + 1) <= filled_before(codes, count) })
    and every byte in 0..lookup_size {
      (byte >= filled_before(codes, count) or any i in 0..count { codes[i].begins(byte) })
        and every i in 0..count {
          if codes[i].begins(byte) { lookup[byte] == codes[i].entry() }
        }
    }
}

spec fn Codeword.begins(self, byte: Int) -> Bool {
  @first_entry() <= byte < @first_entry() + span(@length)
}

internal spec fn Codeword.entry(self) -> Entry<S> { Entry { symbol: @symbol, length: @length } }

pub fn read<S: Symbol>(edit buffer: Buffer) -> Lookup<S> {
  spec start = (old buffer).position()

  claim buffer.image == old buffer.image
  claim every codes: List<Codeword<S>> {
    if is_canonical(codes) and is_stored(buffer.image, start, codes) {
      is_lookup_of(result, codes) and buffer.position() == start + size_before(codes, codes.size)
    }
  }

  var lookup = [Entry { symbol: S.filler, length: 0 }; lookup_size]
  var length: CodeLength = 0, filled = 0
  spec var count = 0
  while filled < lookup_size {
    invariant every codes: List<Codeword<S>> {
      if is_canonical(codes) and is_stored(buffer.image, start, codes) {
        is_filled_with(lookup, codes, count)
          and filled == filled_before(codes, count)
          and length == length_before(codes, count)
          and buffer.position() == start + size_before(codes, count)
      }
    }

    (growth, symbol) = read_row<S>(edit buffer)
    length += u8(growth)

    lookup[filled..filled + span(length)].fill(Entry { symbol, length })
    filled += span(length)
    spec count += 1
  }

  prove every codes: List<Codeword<S>> {
    if is_canonical(codes) and is_stored(buffer.image, start, codes) { count == codes.size }
  } by {
    only_the_last_fills(codes, count)
  }

  lookup
}

fn read_row<S: Symbol>(edit buffer: Buffer) -> (Size, S) {
  spec start = (old buffer).position()

  claim buffer.image == old buffer.image
  claim every growth: Size {
    every symbol: S {
      if is_row(buffer.image, start, growth, symbol) {
        result == (growth, symbol)
          and buffer.position() == start + growth + 1 + symbol.stored_bits()
      }
    }
  }

  var ones: Size = 0
  while buffer.read(1) == 1 {
    invariant buffer.image == old buffer.image and buffer.position() == start + ones
    invariant every at in start..start + ones { bit_at(buffer.image, at) == 1 }

    ones += 1
  }

  (ones, S.load(edit buffer))
}

// Whether the image has this code at a bit address.
internal spec fn Codeword.is_at(self, image: [u8], start: Int) -> Bool {
  number_at(image, start, @length) == @bits
}

// Takes one code from the buffer. Bits that haven't arrived look like zeros, so an entry is only
// trusted once all of its code is held.
pub inline fn decode<S: Symbol>(edit buffer: Buffer, lookup: Lookup<S>) -> Entry<S> {
  spec start = (old buffer).position()

  claim buffer.image == old buffer.image and buffer.position() == start + result.length
  claim every codes: List<Codeword<S>> {
    every code in codes {
      if is_lookup_of(lookup, codes) and code.is_at(buffer.image, start) { result == code.entry() }
    }
  }

  loop {
    entry = lookup[Int(buffer.peek() >> (64 - max_code_length))]
    if entry.length <= buffer.held {
      prove every codes: List<Codeword<S>> {
        every code in codes {
          if is_lookup_of(lookup, codes) and code.is_at(buffer.image, start) {
            entry == code.entry()
          }
        }
      } by {
        held_entry_is_right(buffer, lookup, codes)
      }

      buffer.skip(entry.length)
      return entry
    }

    buffer.wait()
  }
}
