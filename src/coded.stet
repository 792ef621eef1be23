// Decodes the image that layout.stet writes. It's given nothing but the image's bytes.

import ./buffer { Buffer }
import ./code_table
import ./context { base }
import ./header { Header }
import ./layout { CodedImage }
import ./machine { DecodeBits, Machine, Stalls }
import ./number { unzigzag }
import ./opcode { Opcode }
import ./processor { Decoder }

pub type CodedDecoder {
  header: read Header,
  buffer: Buffer,
  decode_bits: DecodeBits,
  previous: Opcode = base,
  long_code_stalls: Int = 0,
  rejoin_stalls: Int = 0,
}

pub inline fn CodedDecoder.new(
  image: CodedImage,
  header: Header,
  machine: Machine,
) -> CodedDecoder {
  var buffer = Buffer.new(image.bytes, machine)
  buffer.jump(header.code_start)
  CodedDecoder { header, buffer, decode_bits: machine.decode_bits }
}

// Decodes an opcode or a marker, which selects the table for the next one.
inline fn CodedDecoder.next_code(edit self) -> Opcode {
  @buffer.tick()
  entry = code_table.decode(edit @buffer, @header.lookups[Int(@previous)])
  var unresolved = Int(entry.length) - @decode_bits
  while unresolved > 0 {
    @buffer.tick()
    @long_code_stalls += 1
    unresolved -= @decode_bits
  }

  @previous = entry.opcode
  entry.opcode
}

pub CodedDecoder is Decoder {
  inline fn opcode(edit self) -> Opcode {
    loop {
      opcode = @next_code()
      if opcode is not :rejoin { return opcode }
      @rejoin_stalls += 1
    }
  }

  inline fn operand(edit self, opcode: Opcode) -> u32 {
    number.read(edit @buffer, @header.orders[Int(opcode)])
  }

  inline fn target(edit self, opcode: Opcode) -> Size {
    distance = unzigzag(@operand(opcode))
    @buffer.position() + distance
  }

  inline fn position(self) -> Size { @buffer.position() }

  inline fn jump_to(edit self, address: Size) {
    @buffer.jump(address)
    @previous = base
  }

  inline fn return_to(edit self, address: Size) {
    @buffer.jump(address)
    @previous = :call
  }

  inline fn stalls(self) -> Stalls {
    Stalls {
      refill: @buffer.refill_stalls,
      jump: @buffer.jump_stalls,
      long_code: @long_code_stalls,
      rejoin: @rejoin_stalls,
    }
  }
}
