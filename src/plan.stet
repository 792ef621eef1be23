// Says, for proofs, what it means for a coded image to hold a program. The encoder is proved to
// write such an image, and the decoder to read one.

part proofs/plan

import ./branches { is_branch, rank_of }
import ./code_table { Codeword }
import ./codebook { Codebook }
import ./context { Context, Owners, context_of }
import ./decoder { Listing }
import ./header { Tables }
import ./number { unzigzag }
import ./operand_table { Operand, OperandTables, Slot, call_slot, slot_of }
import ./orders { Orders }
import ./program { Operation, is_closed }

// A program, and all that the encoder chose for it. `distances` has one for each branch.
// `stored_tables` are the operand tables with addresses in place of routines.
pub data Plan {
  operations: List<Operation>,
  orders: Orders,
  owners: Owners,
  codebook: Codebook,
  operand_tables: OperandTables,
  stored_tables: OperandTables,
  code_start: Int,
  distances: List<u32>,
}

pub spec fn Plan.tables(self) -> Tables { Tables { codebook: @codebook, operands: @stored_tables } }

pub spec fn Plan.listing(self) -> Listing {
  indexes = range_list(0, @operations.size)
  Listing {
    operations: @operations,
    starts: indexes.map(index => @start(index)),
    ends: indexes.map(index => @size_before(index + 1)),
  }
}

pub spec fn Plan.is_stored(self, image: [u8]) -> Bool {
  header.is_stored(image, @orders, @tables())
    and every index in 0..@operations.size { @has_operation(image, index) }
}

// Whether a decoder can follow it: only an owner has a table, and every branch and listed routine
// leads to the first bit of its target.
pub spec fn Plan.is_sound(self) -> Bool {
  is_closed(@operations)
    and @code_start == header.size(@orders, @tables())
    and @has_stored_tables()
    and (every owner, is_owner in @owners { is_owner or not @codebook.has_extra_table(owner) })
    and every index in 0..@operations.size {
      if is_branch(@operations, @operand_tables.routines(), index) { @lands(index) }
    }
}

pub spec fn Plan.has_stored_tables(self) -> Bool {
  opaque

  every slot, codes in @operand_tables.slots {
    codes.size == @stored_tables.slots[slot].size
      and every row, code in codes { @is_stored_as(slot, code, @stored_tables.slots[slot][row]) }
  }
}

pub spec fn Plan.is_stored_as(
  self,
  slot: Int,
  code: Codeword<Operand>,
  stored: Codeword<Operand>,
) -> Bool {
  code.length == stored.length and code.bits == stored.bits and match code.symbol {
    :value(routine) if slot == call_slot => {
      stored.symbol is :value(address) and @code_start + address == @start(routine)
    }
    else => stored.symbol == code.symbol
  }
}

pub spec fn Plan.lands(self, index: Int) -> Bool {
  opaque

  @operations.get(index) is some(branch)
    and @size_before(index + 1) + unzigzag(@stored_operand(index) else 0) == @start(branch.operand)
}

// Whether the image has an operation's marker, opcode and operand, each in its place.
pub spec fn Plan.has_operation(self, image: [u8], index: Int) -> Bool {
  opaque

  require 0 <= index < @operations.size

  Context { table, marker_table } = context_of(@operations, index, @owners)
  opcode = @operations[index].opcode
  (if marker_table is some(previous) {
    @codebook.is_stored(image, @size_before(index), previous, :rejoin)
  })
    and @codebook.is_stored(image, @start(index), table, opcode)
    and @has_operand(image, index)
}

pub spec fn Plan.has_operand(self, image: [u8], index: Int) -> Bool {
  opaque

  require 0 <= index < @operations.size

  opcode = @operations[index].opcode
  (if @operand_tables.has_table(opcode) {
    @operand_tables.code(@operations[index]) is some(code)
      and code.is_at(image, @operand_start(index))
  })
    and if opcode.operand is not :absent and not @operand_tables.lists(@operations[index]) {
      @stored_operand(index) is some(operand)
        and number.is_stored(image, @number_start(index), operand, @orders[Int(opcode)])
    }
}

// Whether a table's value stands for this operation's operand.
pub spec fn Plan.is_listed_as(self, operation: Operation, value: u32) -> Bool {
  @operand_tables.lists(operation)
    and if operation.opcode is :call {
      @code_start + value == @start(operation.operand)
    } else {
      value == operation.operand
    }
}

// The bits in the whole image, tables included.
pub spec fn Plan.size(self) -> Int { @size_before(@operations.size) }

// The bits that precede an operation and any marker of its own. Falling through arrives here.
pub spec fn Plan.size_before(self, index: Int) -> Int {
  if index <= 0 { return @code_start }
  @size_before(index - 1)
    + @marker_size(index - 1)
    + @opcode_size(index - 1)
    + @operand_code_size(index - 1)
    + @number_size(index - 1)
}

// The address of an operation's first bit. A jump arrives here.
pub spec fn Plan.start(self, index: Int) -> Int { @size_before(index) + @marker_size(index) }

pub spec fn Plan.operand_start(self, index: Int) -> Int { @start(index) + @opcode_size(index) }

pub spec fn Plan.number_start(self, index: Int) -> Int {
  @operand_start(index) + @operand_code_size(index)
}

// The number that's written for an operand, unless a table lists it.
pub spec fn Plan.stored_operand(self, index: Int) -> u32? {
  operation = try @operations.get(index)
  if @operand_tables.lists(operation) { return none }
  match operation.opcode.operand {
    :absent => none
    :constant | :address => operation.operand
    :target => @distances.get(rank_of(@operations, @operand_tables.routines(), index))
  }
}

spec fn Plan.marker_size(self, index: Int) -> Int {
  if not 0 <= index < @operations.size { return 0 }
  previous = context_of(@operations, index, @owners).marker_table else return 0
  @codebook.length(previous, :rejoin)
}

spec fn Plan.opcode_size(self, index: Int) -> Int {
  if not 0 <= index < @operations.size { return 0 }
  @codebook.length(context_of(@operations, index, @owners).table, @operations[index].opcode)
}

spec fn Plan.operand_code_size(self, index: Int) -> Int {
  operation = @operations.get(index) else return 0
  if @operand_tables.code(operation) is some(code) { code.length } else { 0 }
}

spec fn Plan.number_size(self, index: Int) -> Int {
  operand = @stored_operand(index) else return 0
  number.size(operand, @orders[Int(@operations[index].opcode)])
}
