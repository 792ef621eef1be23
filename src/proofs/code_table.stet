// Why a canonical code's lookup finds each symbol.

part of code_table

proof fn next_code_is_aligned<S: Symbol>(previous: Codeword<S>, length: CodeLength) {
  spec filled = previous.first_entry() + span(previous.length)

  require previous.length <= length

  claim filled / span(length) * span(length) == filled

  cases length, previous.length
}

pub proof fn stays_canonical<S: Symbol>(codes: [Codeword<S>], others: [Codeword<S>]) {
  require is_canonical(codes), others.size == codes.size
  require every i, code in codes {
    others[i].length == code.length and others[i].bits == code.bits
  }

  claim is_canonical(others)
}

proof fn only_the_last_fills<S: Symbol>(codes: [Codeword<S>], count: Int) {
  require is_canonical(codes), 0 <= count <= codes.size
  decreases codes.size - count
  claim filled_before(codes, count) + codes.size - count <= lookup_size

  if count < codes.size { only_the_last_fills(codes, count + 1) }
}

proof fn held_entry_is_right<S: Symbol>(buffer: Buffer, lookup: Lookup<S>, codes: [Codeword<S>]) {
  spec byte = Int(buffer.peek() >> (64 - max_code_length))

  require lookup[byte].length <= buffer.held

  claim every code in codes {
    if is_lookup_of(lookup, codes) and code.is_at(buffer.image, buffer.position()) {
      lookup[byte] == code.entry()
    }
  }

  if is_lookup_of(lookup, codes) and codes.first_where(code => code.begins(byte)) is some(found) {
    prove lookup[byte] == found.entry()
    top_of_window(buffer.peek(), buffer.image, buffer.position(), buffer.held, found.length)

    begins_next_byte(found, buffer.image, buffer.position())
  }
}

proof fn begins_next_byte<S: Symbol>(code: Codeword<S>, image: [u8], start: Int) {
  require code.is_at(image, start)
  claim code.begins(number_at(image, start, 8)) and number_at(image, start, 8) < lookup_size
}
