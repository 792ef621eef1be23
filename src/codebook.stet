// All of a program's opcode tables.

import ./bit_writer { BitWriter }
import ./code_table { Codeword }
import ./context { base }
import ./opcode { Opcode, opcode_count }

pub type Codebook {
  // The codes that follow each opcode. There are none for one that owns no table.
  pub readonly tables: List<List<Codeword<Opcode>>>,
  // The same codes, by their table and opcode.
  codes: [[Codeword<Opcode>?; opcode_count]; opcode_count],
}
  claim are_tables(@tables)
  claim is_index_of(@codes, @tables)

pub spec fn are_tables(tables: [List<Codeword<Opcode>>]) -> Bool {
  tables.size == opcode_count
    and every codes in tables { codes.is_empty() or code_table.is_canonical(codes) }
}

spec fn is_index_of(
  codes: [[Codeword<Opcode>?; opcode_count]; opcode_count],
  tables: [List<Codeword<Opcode>>],
) -> Bool {
  tables.size == opcode_count and every table in 0..tables.size {
    every opcode in 0..tables.size {
      if codes[table][opcode] is some(code) {
        Int(code.symbol) == opcode and tables[table].has(code)
      }
    }
  }
}

pub fn Codebook.new(take tables: List<List<Codeword<Opcode>>>) -> Codebook {
  proved require are_tables(tables)
  claim result.tables == tables

  var codes: [[Codeword<Opcode>?; opcode_count]; opcode_count] =
    [[none; opcode_count]; opcode_count]
  for table, table_codes in tables {
    for code in table_codes { codes[table][Int(code.symbol)] = code }
  }

  Codebook { tables, codes }
}

pub fn Codebook.has_extra_table(self, owner: Int) -> Bool {
  owner != Int(base) and @tables.get(owner) is some(codes) and not codes.is_empty()
}

pub spec fn Codebook.find(self, table: Opcode, opcode: Opcode) -> Codeword<Opcode>? {
  claim if result is some(code) { code.symbol == opcode and @tables[Int(table)].has(code) }

  @codes[Int(table)][Int(opcode)]
}

pub fn Codebook.code(self, table: Opcode, opcode: Opcode) -> Codeword<Opcode> {
  @codes[Int(table)][Int(opcode)] else panic("a table has a code for all that was counted for it")
}

pub spec fn Codebook.length(self, table: Opcode, opcode: Opcode) -> Int {
  if @find(table, opcode) is some(code) { code.length } else { 0 }
}

// Whether the image has this table's code for the opcode at a bit address.
pub spec fn Codebook.is_stored(
  self,
  image: [u8],
  start: Int,
  table: Opcode,
  opcode: Opcode,
) -> Bool {
  opaque

  @find(table, opcode) is some(code) and code.is_at(image, start)
}

pub fn Codebook.write(self, edit writer: BitWriter, table: Opcode, opcode: Opcode) {
  claim writer.bit_count == old writer.bit_count + @length(table, opcode)
  claim every image: List<u8> {
    if writer.begins(image) {
      (old writer).begins(image) and @is_stored(image, old writer.bit_count, table, opcode)
    }
  }

  code = @code(table, opcode)
  writer.write(code.bits, code.length)
}
