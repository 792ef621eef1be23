// Decodes the image that layout.stet writes. It's given nothing but the image's bytes.

import ./buffer { Buffer }
import ./code_table { Lookup }
import ./context { base }
import ./layout { CodedImage, header_order, opcodes_with_operands }
import ./machine { DecodeBits, Machine, Stalls }
import ./number { Order, Orders, unzigzag }
import ./opcode { Opcode, opcode_bits, opcode_count }
import ./processor { Decoder }

// What the decoder loads before a run. It has the same size for every program.
pub type Header {
  orders: Orders,
  // The lookup to use after each opcode. One that owns no table has a copy of the base table's.
  lookups: [Lookup; opcode_count],
  code_start: Size,
}

pub fn Header.read(image: CodedImage) -> Header {
  claim never allocates

  var buffer = Buffer.new(image.bytes, Machine {})
  var orders = [Order(0); opcode_count]
  for opcode in opcodes_with_operands {
    orders[Int(opcode)] = number.read(edit buffer, header_order)
  }

  base_lookup = code_table.read(edit buffer)
  var lookups = [base_lookup; opcode_count]
  while buffer.read(1) == 1 {
    owner = buffer.read(opcode_bits)
    lookups[owner] = code_table.read(edit buffer)
  }

  Header { orders, lookups, code_start: buffer.position() }
}

pub type CodedDecoder {
  header: read Header,
  buffer: Buffer,
  decode_bits: DecodeBits,
  previous: Opcode = base,
  long_code_stalls: Int = 0,
  rejoin_stalls: Int = 0,
}

pub inline fn CodedDecoder.new(
  image: CodedImage,
  header: Header,
  machine: Machine,
) -> CodedDecoder {
  var buffer = Buffer.new(image.bytes, machine)
  buffer.jump(header.code_start)
  CodedDecoder { header, buffer, decode_bits: machine.decode_bits }
}

// Decodes an opcode or a marker, which selects the table for the next one.
inline fn CodedDecoder.next_code(edit self) -> Opcode {
  @buffer.tick()
  entry = code_table.decode(edit @buffer, @header.lookups[Int(@previous)])
  var unresolved = Int(entry.length) - @decode_bits
  while unresolved > 0 {
    @buffer.tick()
    @long_code_stalls += 1
    unresolved -= @decode_bits
  }

  @previous = entry.opcode
  entry.opcode
}

pub CodedDecoder is Decoder {
  inline fn opcode(edit self) -> Opcode {
    loop {
      opcode = @next_code()
      if opcode is not :rejoin { return opcode }
      @rejoin_stalls += 1
    }
  }

  inline fn operand(edit self, opcode: Opcode) -> u32 {
    number.read(edit @buffer, @header.orders[Int(opcode)])
  }

  inline fn target(edit self, opcode: Opcode) -> Size {
    distance = unzigzag(@operand(opcode))
    @buffer.position() + distance
  }

  inline fn position(self) -> Size { @buffer.position() }

  inline fn jump_to(edit self, address: Size) {
    @buffer.jump(address)
    @previous = base
  }

  inline fn return_to(edit self, address: Size) {
    @buffer.jump(address)
    @previous = :call
  }

  inline fn stalls(self) -> Stalls {
    Stalls {
      refill: @buffer.refill_stalls,
      jump: @buffer.jump_stalls,
      long_code: @long_code_stalls,
      rejoin: @rejoin_stalls,
    }
  }
}
