// Decodes the image that layout.stet writes. It's given nothing but the image's bytes.

import ./buffer { Buffer }
import ./code_table { Lookup }
import ./layout { header_order, opcodes_with_operands }
import ./machine { DecodeBits, Machine, Stalls }
import ./number { Order, Orders, unzigzag }
import ./opcode { Opcode, opcode_count }
import ./processor { Decoder }

// What the decoder loads before a run. It has the same size for every program.
pub type Header { orders: Orders, lookup: Lookup, code_start: Size }

pub fn Header.read(image: [u8]) -> Header {
  claim never allocates

  var buffer = Buffer.new(image, Machine {})
  var orders = [Order(0); opcode_count]
  for opcode in opcodes_with_operands {
    orders[Int(opcode)] = number.read(edit buffer, header_order)
  }

  lookup = code_table.read(edit buffer)
  Header { orders, lookup, code_start: buffer.position() }
}

pub type CodedDecoder {
  header: read Header,
  buffer: Buffer,
  decode_bits: DecodeBits,
  long_code_stalls: Int = 0,
}

pub inline fn CodedDecoder.new(image: [u8], header: Header, machine: Machine) -> CodedDecoder {
  var buffer = Buffer.new(image, machine)
  buffer.jump(header.code_start)
  CodedDecoder { header, buffer, decode_bits: machine.decode_bits }
}

pub CodedDecoder is Decoder {
  inline fn opcode(edit self) -> Opcode {
    @buffer.tick()
    entry = code_table.decode(edit @buffer, @header.lookup)
    var unresolved = Int(entry.length) - @decode_bits
    while unresolved > 0 {
      @buffer.tick()
      @long_code_stalls += 1
      unresolved -= @decode_bits
    }

    entry.opcode
  }

  inline fn operand(edit self, opcode: Opcode) -> u32 {
    number.read(edit @buffer, @header.orders[Int(opcode)])
  }

  inline fn target(edit self, opcode: Opcode) -> Size {
    distance = unzigzag(@operand(opcode))
    @buffer.position() + distance
  }

  inline fn position(self) -> Size { @buffer.position() }
  inline fn jump_to(edit self, address: Size) { @buffer.jump(address) }
  inline fn return_to(edit self, address: Size) { @buffer.jump(address) }

  inline fn stalls(self) -> Stalls {
    Stalls {
      refill: @buffer.refill_stalls,
      jump: @buffer.jump_stalls,
      long_code: @long_code_stalls,
    }
  }
}
