// Writes and reads all that precedes a coded image's instructions. layout.stet gives the format.

import cursor/bits { bit_at, number_at }
import ./bit_writer { BitWriter }
import ./buffer { Buffer }
import ./code_table { Lookup }
import ./codebook { Codebook }
import ./context { base }
import ./layout { CodedImage }
import ./machine { Machine }
import ./number { Order, Orders }
import ./opcode { Opcode, opcode_bits, opcode_count }

// The order with which the orders themselves are coded.
const header_order = 1

pub const opcodes_with_operands: List<Opcode> =
  Opcode.all.filter(each => each.operand is not :absent)

// Whether the image starts with these orders and tables.
pub spec fn is_stored(image: [u8], orders: Orders, codebook: Codebook) -> Bool {
  opaque

  has_orders(image, orders, opcodes_with_operands.size)
    and has_tables(image, tables_start(orders), codebook)
}

pub spec fn size(orders: Orders, codebook: Codebook) -> Int {
  opaque

  table_address(tables_start(orders), codebook, opcode_count) + 1
}

spec fn has_orders(image: [u8], orders: Orders, count: Int) -> Bool {
  every rank in 0..count {
    number.is_stored(image, order_address(orders, rank), stored_order(orders, rank), header_order)
  }
}

spec fn stored_order(orders: Orders, rank: Int) -> u32 {
  if opcodes_with_operands.get(rank) is some(opcode) { u32(orders[Int(opcode)]) } else { 0 }
}

spec fn order_address(orders: Orders, rank: Int) -> Int {
  if rank <= 0 { return 0 }
  order_address(orders, rank - 1) + number.size(stored_order(orders, rank - 1), header_order)
}

spec fn tables_start(orders: Orders) -> Int { order_address(orders, opcodes_with_operands.size) }

spec fn has_tables(image: [u8], start: Int, codebook: Codebook) -> Bool {
  has_first_tables(image, start, codebook, codebook.tables.size)
    and bit_at(image, table_address(start, codebook, opcode_count)) == 0
}

spec fn has_first_tables(image: [u8], start: Int, codebook: Codebook, count: Int) -> Bool {
  not codebook.tables[Int(base)].is_empty()
    and code_table.is_stored(image, start, codebook.tables[Int(base)])
    and every owner in 0..count {
      address = table_address(start, codebook, owner)
      if codebook.has_extra_table(owner) {
        bit_at(image, address) == 1
          and number_at(image, address + 1, opcode_bits) == owner
          and code_table.is_stored(image, address + 1 + opcode_bits, codebook.tables[owner])
      }
    }
}

// Where an opcode's extra table is, or would be.
spec fn table_address(start: Int, codebook: Codebook, owner: Int) -> Int {
  if owner <= 0 { return start + table_size(codebook, Int(base)) }
  table_address(start, codebook, owner - 1)
    + if codebook.has_extra_table(owner - 1) {
      1 + opcode_bits + table_size(codebook, owner - 1)
    } else {
      0
    }
}

spec fn table_size(codebook: Codebook, owner: Int) -> Int {
  if codebook.tables.get(owner) is some(codes) {
    code_table.size_before(codes, codes.size)
  } else {
    0
  }
}

pub fn write(orders: Orders, codebook: Codebook) -> BitWriter {
  claim result.bit_count == size(orders, codebook)
  claim every image: List<u8> {
    if result.begins(image) { is_stored(image, orders, codebook) }
  }

  var writer = BitWriter.new()
  for rank, opcode in opcodes_with_operands {
    invariant writer.bit_count == order_address(orders, rank)
    invariant every image: List<u8> {
      if writer.begins(image) { has_orders(image, orders, rank) }
    }

    number.write(edit writer, u32(orders[Int(opcode)]), header_order)
  }

  write_tables(edit writer, codebook)
  writer
}

fn write_tables(edit writer: BitWriter, codebook: Codebook) {
  spec start = old writer.bit_count

  claim writer.bit_count == table_address(start, codebook, opcode_count) + 1
  claim every image: List<u8> {
    if writer.begins(image) {
      (old writer).begins(image) and has_tables(image, start, codebook)
    }
  }

  code_table.write(edit writer, codebook.tables[Int(base)])
  for owner, codes in codebook.tables {
    invariant writer.bit_count == table_address(start, codebook, owner)
    invariant every image: List<u8> {
      if writer.begins(image) {
        (old writer).begins(image) and has_first_tables(image, start, codebook, owner)
      }
    }

    if codebook.has_extra_table(owner) {
      writer.write(1, 1)
      writer.write(u32(owner), opcode_bits)
      code_table.write(edit writer, codes)
    }
  }

  writer.write(0, 1)
}

// The lookup to use after each opcode. One that owns no table has a copy of the base table's.
pub type Lookups = [Lookup<Opcode>; opcode_count]

// What the decoder loads before a run. It has the same size for every program.
pub type Header {
  pub readonly orders: Orders,
  pub readonly lookups: Lookups,
  pub readonly code_start: Size,
}

// Whether these orders and tables are the ones that were loaded.
pub spec fn Header.has(self, orders: Orders, codebook: Codebook) -> Bool {
  opaque

  @code_start == size(orders, codebook)
    and (every opcode: Opcode {
      opcode.operand is :absent or @orders[Int(opcode)] == orders[Int(opcode)]
    })
    and has_lookups(@lookups, codebook, opcode_count)
}

// Whether the base table is loaded, and the extra tables of the first `count` opcodes.
spec fn has_lookups(lookups: Lookups, codebook: Codebook, count: Int) -> Bool {
  every owner in 0..codebook.tables.size {
    table = if owner < count and codebook.has_extra_table(owner) { owner } else { Int(base) }
    code_table.is_lookup_of(lookups[owner], codebook.tables[table])
  }
}

pub fn Header.read(image: CodedImage) -> Header {
  claim never allocates
  claim every written: Orders {
    every codebook: Codebook {
      if is_stored(image.bytes, written, codebook) { result.has(written, codebook) }
    }
  }

  var buffer = Buffer.new(image.bytes, Machine {})
  var orders = [Order(0); opcode_count]
  for rank, opcode in opcodes_with_operands {
    invariant every written: Orders {
      if has_orders(image.bytes, written, opcodes_with_operands.size) {
        buffer.position() == order_address(written, rank)
          and every done in opcodes_with_operands[..rank] {
            orders[Int(done)] == written[Int(done)]
          }
      }
    }

    orders[Int(opcode)] = number.read(edit buffer, header_order)
  }

  lookups = read_tables(edit buffer)
  Header { orders, lookups, code_start: buffer.position() }
}

inline fn read_tables(edit buffer: Buffer) -> Lookups {
  spec start = (old buffer).position()
  spec image = old buffer.image

  claim every codebook: Codebook {
    if has_tables(image, start, codebook) {
      has_lookups(result, codebook, opcode_count)
        and buffer.position() == table_address(start, codebook, opcode_count) + 1
    }
  }

  base_lookup = code_table.read<Opcode>(edit buffer)
  var lookups = [base_lookup; opcode_count]
  spec var done = 0
  while buffer.read(1) == 1 {
    invariant buffer.image == image and 0 <= done <= opcode_count
    invariant every codebook: Codebook {
      if has_tables(image, start, codebook) {
        has_lookups(lookups, codebook, done)
          and buffer.position() == table_address(start, codebook, next_owner(start, codebook, done))
      }
    }

    owner = buffer.read(opcode_bits)
    prove every codebook: Codebook {
      if has_tables(image, start, codebook) {
        owner == next_owner(start, codebook, done) and codebook.has_extra_table(owner)
      }
    }

    lookups[owner] = code_table.read<Opcode>(edit buffer)
    spec done = owner + 1
  }

  lookups
}

// The first opcode from this one on that has an extra table.
spec fn next_owner(start: Int, codebook: Codebook, first: Int) -> Int {
  require 0 <= first <= opcode_count
  decreases opcode_count - first
  claim first <= result <= opcode_count
    and (result == opcode_count or codebook.has_extra_table(result))
  claim every skipped in first..result { not codebook.has_extra_table(skipped) }
  claim table_address(start, codebook, result) == table_address(start, codebook, first)

  if first == opcode_count or codebook.has_extra_table(first) { return first }
  next_owner(start, codebook, first + 1)
}
