// Writes and reads all that precedes a coded image's instructions. format.stet gives the format.

import cursor/bits { bit_at, number_at }
import ./bit_writer { BitWriter }
import ./buffer { Buffer }
import ./code_table { Codeword, Lookup }
import ./codebook { Codebook }
import ./context { base }
import ./format { CodedImage }
import ./machine { Machine }
import ./number { Order }
import ./opcode { Opcode, opcode_bits, opcode_count }
import ./operand_table { Operand, OperandCodes, OperandTables, slot_bits, slot_count }
import ./orders { Orders }

// The order with which the orders themselves are coded.
const header_order = 1

pub fn order_bits(order: Order) -> Int { number.size(u32(order), header_order) }

pub const opcodes_with_operands: List<Opcode> =
  Opcode.all.filter(each => each.operand is not :absent)

// The tables after the base one are numbered by the opcodes that own them, and then by their slots.
const table_count = opcode_count + slot_count

// An extra table starts with a one and its owner. An operand table has the marker as its owner, and
// then its slot.
const extra_table_prefix_bits = 1 + opcode_bits
const operand_table_prefix_bits = extra_table_prefix_bits + slot_bits

pub fn extra_table_bits(codes: [Codeword<Opcode>]) -> Int {
  extra_table_prefix_bits + code_table.size(codes)
}

pub fn operand_table_bits(codes: OperandCodes) -> Int {
  operand_table_prefix_bits + code_table.size(codes)
}

pub data Tables { codebook: Codebook, operands: OperandTables }

// Whether the image starts with these orders and tables.
pub spec fn is_stored(image: [u8], orders: Orders, tables: Tables) -> Bool {
  opaque

  has_orders(image, orders, opcodes_with_operands.size)
    and has_tables(image, tables_start(orders), tables)
}

pub spec fn size(orders: Orders, tables: Tables) -> Int {
  opaque

  table_address(tables_start(orders), tables, table_count) + 1
}

spec fn has_orders(image: [u8], orders: Orders, count: Int) -> Bool {
  every rank in 0..count {
    number.is_stored(image, order_address(orders, rank), stored_order(orders, rank), header_order)
  }
}

spec fn stored_order(orders: Orders, rank: Int) -> u32 {
  if opcodes_with_operands.get(rank) is some(opcode) { u32(orders[Int(opcode)]) } else { 0 }
}

spec fn order_address(orders: Orders, rank: Int) -> Int {
  if rank <= 0 { return 0 }
  order_address(orders, rank - 1) + number.size(stored_order(orders, rank - 1), header_order)
}

spec fn tables_start(orders: Orders) -> Int { order_address(orders, opcodes_with_operands.size) }

spec fn has_tables(image: [u8], start: Int, tables: Tables) -> Bool {
  has_first_tables(image, start, tables, table_count)
    and bit_at(image, table_address(start, tables, table_count)) == 0
}

spec fn has_first_tables(image: [u8], start: Int, tables: Tables, count: Int) -> Bool {
  not tables.codebook.tables[Int(base)].is_empty()
    and code_table.is_stored(image, start, tables.codebook.tables[Int(base)])
    and every index in 0..count {
      if tables.has(index) {
        has_table(image, table_address(start, tables, index), tables, index)
      }
    }
}

// A proof's index may be too large to pass to code, so its range is tested first.
spec fn Tables.has(self, index: Int) -> Bool {
  (0 <= index < opcode_count and @codebook.has_extra_table(index))
    or (@operands.slots.get(index - opcode_count) is some(codes) and not codes.is_empty())
}

spec fn has_table(image: [u8], address: Int, tables: Tables, index: Int) -> Bool {
  bit_at(image, address) == 1
    and number_at(image, address + 1, opcode_bits) == min(index, Int(base))
    and (if tables.codebook.tables.get(index) is some(codes) {
      code_table.is_stored(image, address + 1 + opcode_bits, codes)
    })
    and if tables.operands.slots.get(index - opcode_count) is some(codes) {
      number_at(image, address + 1 + opcode_bits, slot_bits) == index - opcode_count
        and code_table.is_stored(image, address + operand_table_prefix_bits, codes)
    }
}

// Where the table with this number is, or would be.
spec fn table_address(start: Int, tables: Tables, index: Int) -> Int {
  if index <= 0 { return start + table_size(tables, Int(base)) }
  table_address(start, tables, index - 1)
    + if tables.has(index - 1) { 1 + opcode_bits + table_size(tables, index - 1) } else { 0 }
}

spec fn table_size(tables: Tables, index: Int) -> Int {
  if tables.codebook.tables.get(index) is some(codes) {
    code_table.size_before(codes, codes.size)
  } else if tables.operands.slots.get(index - opcode_count) is some(codes) {
    slot_bits + code_table.size_before(codes, codes.size)
  } else {
    0
  }
}

pub fn write(orders: Orders, tables: Tables) -> BitWriter {
  claim result.bit_count == size(orders, tables)
  claim every image: List<u8> {
    if result.begins(image) { is_stored(image, orders, tables) }
  }

  var writer = BitWriter.new()
  for rank, opcode in opcodes_with_operands {
    invariant writer.bit_count == order_address(orders, rank)
    invariant every image: List<u8> {
      if writer.begins(image) { has_orders(image, orders, rank) }
    }

    number.write(edit writer, u32(orders[Int(opcode)]), header_order)
  }

  write_tables(edit writer, tables)
  writer
}

fn write_tables(edit writer: BitWriter, tables: Tables) {
  spec start = old writer.bit_count

  claim writer.bit_count == table_address(start, tables, table_count) + 1
  claim every image: List<u8> {
    if writer.begins(image) {
      (old writer).begins(image) and has_tables(image, start, tables)
    }
  }

  code_table.write(edit writer, tables.codebook.tables[Int(base)])
  for owner, codes in tables.codebook.tables {
    invariant writer.bit_count == table_address(start, tables, owner)
    invariant every image: List<u8> {
      if writer.begins(image) {
        (old writer).begins(image) and has_first_tables(image, start, tables, owner)
      }
    }

    if tables.codebook.has_extra_table(owner) {
      writer.write(1, 1)
      writer.write(u32(owner), opcode_bits)
      code_table.write(edit writer, codes)
    }
  }

  for slot, codes in tables.operands.slots {
    invariant writer.bit_count == table_address(start, tables, opcode_count + slot)
    invariant every image: List<u8> {
      if writer.begins(image) {
        (old writer).begins(image) and has_first_tables(image, start, tables, opcode_count + slot)
      }
    }

    if not codes.is_empty() {
      writer.write(1, 1)
      writer.write(u32(Int(base)), opcode_bits)
      writer.write(u32(slot), slot_bits)
      code_table.write(edit writer, codes)
    }
  }

  writer.write(0, 1)
}

// The lookup to use after each opcode. One that owns no table has a copy of the base table's.
pub type Lookups = [Lookup<Opcode>; opcode_count]

pub type OperandLookups = [Lookup<Operand>?; slot_count]

// What the decoder loads before a run. It has the same size for every program.
pub type Header {
  pub readonly orders: Orders,
  pub readonly lookups: Lookups,
  pub readonly operand_lookups: OperandLookups,
  pub readonly code_start: Size,
}

pub fn Header.has_operand_tables(self) -> Bool {
  @operand_lookups.any(lookup => lookup is not none)
}

// Whether these orders and tables are the ones that were loaded.
pub spec fn Header.has(self, orders: Orders, tables: Tables) -> Bool {
  opaque

  @code_start == size(orders, tables)
    and (every opcode: Opcode {
      opcode.operand is :absent or @orders[Int(opcode)] == orders[Int(opcode)]
    })
    and has_lookups(@lookups, tables, table_count)
    and has_operand_lookups(@operand_lookups, tables, table_count)
}

// Whether the base table is loaded, and the extra tables of the first `count` opcodes.
spec fn has_lookups(lookups: Lookups, tables: Tables, count: Int) -> Bool {
  every owner in 0..tables.codebook.tables.size {
    table = if owner < count and tables.codebook.has_extra_table(owner) { owner } else { Int(base) }
    code_table.is_lookup_of(lookups[owner], tables.codebook.tables[table])
  }
}

// Whether just the operand tables that are numbered below `count` are loaded.
spec fn has_operand_lookups(lookups: OperandLookups, tables: Tables, count: Int) -> Bool {
  every slot, codes in tables.operands.slots {
    is_loaded = opcode_count + slot < count and not codes.is_empty()
    match lookups[slot] {
      some(lookup) => is_loaded and code_table.is_lookup_of(lookup, codes)
      none => not is_loaded
    }
  }
}

pub fn Header.read(image: CodedImage) -> Header {
  claim never allocates
  claim every written: Orders {
    every tables: Tables {
      if is_stored(image.bytes, written, tables) { result.has(written, tables) }
    }
  }

  var buffer = Buffer.new(image.bytes, Machine {})
  var orders = [Order(0); opcode_count]
  for rank, opcode in opcodes_with_operands {
    invariant every written: Orders {
      if has_orders(image.bytes, written, opcodes_with_operands.size) {
        buffer.position() == order_address(written, rank)
          and every done in opcodes_with_operands[..rank] {
            orders[Int(done)] == written[Int(done)]
          }
      }
    }

    orders[Int(opcode)] = number.read(edit buffer, header_order)
  }

  (lookups, operand_lookups) = read_tables(edit buffer)
  Header { orders, lookups, operand_lookups, code_start: buffer.position() }
}

inline fn read_tables(edit buffer: Buffer) -> (Lookups, OperandLookups) {
  spec start = (old buffer).position()
  spec image = old buffer.image

  claim every tables: Tables {
    if has_tables(image, start, tables) {
      has_lookups(result.0, tables, table_count)
        and has_operand_lookups(result.1, tables, table_count)
        and buffer.position() == table_address(start, tables, table_count) + 1
    }
  }

  base_lookup = code_table.read<Opcode>(edit buffer)
  var lookups = [base_lookup; opcode_count]
  var operand_lookups: OperandLookups = [none; slot_count]
  spec var done = 0
  while buffer.read(1) == 1 {
    invariant buffer.image == image and 0 <= done <= table_count
    invariant every tables: Tables {
      if has_tables(image, start, tables) {
        has_lookups(lookups, tables, done)
          and has_operand_lookups(operand_lookups, tables, done)
          and buffer.position() == table_address(start, tables, next_table(start, tables, done))
      }
    }

    owner = Int(buffer.read(opcode_bits))
    index = if owner == Int(base) { opcode_count + buffer.read(slot_bits) } else { owner }
    prove every tables: Tables {
      if has_tables(image, start, tables) {
        index == next_table(start, tables, done) and tables.has(index)
      }
    }

    if index < opcode_count {
      lookups[index] = code_table.read<Opcode>(edit buffer)
    } else {
      operand_lookups[index - opcode_count] = code_table.read<Operand>(edit buffer)
    }

    spec done = index + 1
  }

  (lookups, operand_lookups)
}

// The number of the first table from this one on that the image has.
spec fn next_table(start: Int, tables: Tables, first: Int) -> Int {
  require 0 <= first <= table_count
  decreases table_count - first
  claim first <= result <= table_count and (result == table_count or tables.has(result))
  claim every skipped in first..result { not tables.has(skipped) }
  claim table_address(start, tables, result) == table_address(start, tables, first)

  if first == table_count or tables.has(first) { return first }
  next_table(start, tables, first + 1)
}
