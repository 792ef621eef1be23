// Decodes the image that encoder.stet writes. It's given nothing but the image's bytes.

import ./buffer { Buffer }
import ./code_table { CodeLength }
import ./context { Context, base, context_of }
import ./decoder { Decoder, Listing }
import ./format { CodedImage }
import ./header { Header }
import ./machine { DecodeBits, Machine, Stalls }
import ./number { unzigzag }
import ./opcode { Opcode }
import ./operand_table { slot_of }
import ./plan { Plan, listed_branch_lands, operand_code_is_stored, routine_is_listed }
import ./start { Start }

// `slots` is how many operand tables it can use. With 0, it doesn't spend time looking for any.
pub type CodedDecoder<slots> {
  header: read Header,
  buffer: Buffer,
  decode_bits: DecodeBits,
  previous: Opcode = base,
  long_code_stalls: Int = 0,
  rejoin_stalls: Int = 0,
  operand_code_stalls: Int = 0,
  plan: ProofOnly<Plan>,
}
  claim @plan.is_sound() and @plan.is_stored(@buffer.image)
  claim @header.has(@plan.orders, @plan.tables())
  claim slots > 0 or not @header.has_operand_tables()

pub inline fn CodedDecoder.new(
  image: CodedImage,
  header: Header,
  machine: Machine,
  start: Start,
) -> CodedDecoder<slots> {
  proved require slots > 0 or not header.has_operand_tables()
  proved require header.has(image.plan.orders, image.plan.tables())
  claim result.listing().operations == image.plan.operations
  claim if image.can_start_at(start) { result.is_at(start.index()) }

  point = image.entry_point(start)
  var buffer = Buffer.new(image.bytes, machine)
  buffer.jump(header.code_start + point.offset)
  CodedDecoder {
    header,
    buffer,
    decode_bits: machine.decode_bits,
    previous: point.table,
    plan: image.plan,
  }
}

// Whether the next code will be read from this address, with this table.
spec fn CodedDecoder.reads(self, address: Int, table: Opcode) -> Bool {
  @buffer.position() == address
    and (table == @previous
      or (table == base and not @plan.codebook.has_extra_table(Int(@previous))))
}

// Whether the next bits are an operand that's written as a number.
spec fn CodedDecoder.is_at_number(self, index: Int) -> Bool {
  @buffer.position() == @plan.number_start(index)
    and @plan.operations.get(index) is some(operation)
    and operation.opcode == @previous
    and not @plan.operand_tables.lists(operation)
}

// Decodes an opcode or a marker, which selects the table for the next one.
inline fn CodedDecoder.next_code(edit self) -> Opcode {
  spec start = (old @buffer).position()

  claim @plan == old @plan and @previous == result
  claim every table: Opcode {
    every opcode: Opcode {
      if (old self).reads(start, table)
          and @plan.codebook.is_stored(old @buffer.image, start, table, opcode) {
        result == opcode and @buffer.position() == start + @plan.codebook.length(table, opcode)
      }
    }
  }

  @buffer.tick()
  entry = code_table.decode(edit @buffer, @header.lookups[Int(@previous)])
  resolve(edit @buffer, entry.length, @decode_bits, edit @long_code_stalls)
  @previous = entry.symbol
  entry.symbol
}

// Passes the further cycles that a code of this length needs, and counts them as stalls.
inline fn resolve(
  edit buffer: Buffer,
  length: CodeLength,
  decode_bits: DecodeBits,
  edit stalls: Int,
) {
  claim buffer.position() == (old buffer).position() and buffer.image == old buffer.image

  var unresolved = Int(length) - decode_bits
  while unresolved > 0 {
    buffer.tick()
    stalls += 1
    unresolved -= decode_bits
  }
}

// Decodes an operand's code, if its opcode has a table. If this returns none, a number follows.
inline fn CodedDecoder.next_listed(edit self, opcode: Opcode) -> u32? {
  claim @plan == old @plan
  claim every index, operation in @plan.operations {
    if (old self).is_at_operand(index) and opcode == operation.opcode {
      match result {
        some(value) => @plan.is_listed_as(operation, value)
          and @buffer.position() == @plan.size_before(index + 1)
          and @is_at(index + 1)
        none => @is_at_number(index)
      }
    }
  } by {
    unfold @header.has(@plan.orders, @plan.tables())
    if slot_of(opcode) is some(own) { operand_code_is_stored(@plan, @buffer.image, index, own) }
  }

  if slots == 0 { return none }
  slot = try slot_of(opcode)
  some(lookup) = @header.operand_lookups[slot] else return none
  prove code_table.is_lookup_of(lookup, @plan.stored_tables.slots[slot])
  entry = code_table.decode(edit @buffer, lookup)
  prove every index, operation in @plan.operations {
    if (old self).is_at_operand(index) and opcode == operation.opcode {
      @buffer.position() == @plan.number_start(index) and @plan.is_coded_as(operation, entry.symbol)
    }
  } by {
    unfold @plan.has_operation(@buffer.image, index)
    operand_code_is_stored(@plan, @buffer.image, index, slot)
  }

  resolve(edit @buffer, entry.length, @decode_bits, edit @operand_code_stalls)
  if entry.symbol is :value(value) { value } else { none }
}

// Reads an operand as it's stored.
inline fn CodedDecoder.next_number(edit self, opcode: Opcode) -> u32 {
  claim @plan == old @plan
  claim every index, operation in @plan.operations {
    if (old self).is_at_number(index)
        and opcode == operation.opcode
        and opcode.operand is not :absent {
      @plan.stored_operand(index) == result
        and @buffer.position() == @plan.size_before(index + 1)
        and @is_at(index + 1)
    }
  } by {
    unfold @plan.has_operation(@buffer.image, index)
    unfold @plan.has_operand(@buffer.image, index)
  }

  number.read(edit @buffer, @header.orders[Int(opcode)])
}

pub CodedDecoder<slots> is Decoder {
  spec fn listing(self) -> Listing { @plan.listing() }

  // It may be at the operation itself, or at the marker before it.
  spec fn is_at(self, index: Int) -> Bool {
    if not 0 <= index < @plan.operations.size { return index == @plan.operations.size }
    Context { table, marker_table } = context_of(@plan.operations, index, @plan.owners)
    @reads(@plan.start(index), table)
      or (marker_table is some(previous) and @reads(@plan.size_before(index), previous))
  }

  spec fn is_at_operand(self, index: Int) -> Bool {
    @buffer.position() == @plan.operand_start(index)
      and @plan.operations.get(index)?.opcode == @previous
  }

  inline fn opcode(edit self) -> Opcode {
    loop {
      invariant @plan == old @plan
      invariant every index in 0..@plan.operations.size {
        if (old self).is_at(index) { @is_at(index) }
      }

      spec before = self
      opcode = @next_code()
      prove every index, operation in @plan.operations {
        if before.is_at(index) {
          if opcode is :rejoin {
            @is_at(index)
          } else {
            opcode == operation.opcode and @is_at_operand(index)
          }
        }
      } by {
        unfold @plan.has_operation(@buffer.image, index)
      }

      if opcode is not :rejoin { return opcode }
      @rejoin_stalls += 1
    }
  }

  inline fn operand(edit self, opcode: Opcode) -> u32 {
    @next_listed(opcode) else @next_number(opcode)
  }

  inline fn target(edit self, opcode: Opcode) -> Size {
    if @next_listed(opcode) is some(address) {
      prove every index, operation in @plan.operations {
        if (old self).is_at_operand(index)
            and opcode == operation.opcode
            and opcode.operand is :target {
          @listing().ends.get(index) == @buffer.position()
            and @listing().starts.get(operation.operand) == @header.code_start + address
        }
      } by {
        routine_is_listed(@plan, index)
      }

      return @header.code_start + address
    }

    distance = unzigzag(@next_number(opcode))
    prove every index, operation in @plan.operations {
      if (old self).is_at_operand(index)
          and opcode == operation.opcode
          and opcode.operand is :target {
        @listing().ends.get(index) == @buffer.position()
          and @listing().starts.get(operation.operand) == @buffer.position() + distance
      }
    } by {
      listed_branch_lands(@plan, index)
    }

    @buffer.position() + distance
  }

  inline fn position(self) -> Size { @buffer.position() }

  inline fn jump_to(edit self, address: Size) {
    @buffer.jump(address)
    @previous = base
  }

  inline fn return_to(edit self, address: Size) {
    @buffer.jump(address)
    @previous = :call
  }

  inline fn stalls(self) -> Stalls {
    Stalls {
      refill: @buffer.refill_stalls,
      jump: @buffer.jump_stalls,
      long_code: @long_code_stalls,
      rejoin: @rejoin_stalls,
      operand_code: @operand_code_stalls,
    }
  }
}
