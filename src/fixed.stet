// The fixed-width form. Every instruction is a five-bit opcode and then an operand field, which is
// just wide enough for the program's largest operand. A target is an instruction's index.

import cursor/bits { number_at }
import ./bit_writer { BitWriter, FieldWidth }
import ./buffer { Buffer }
import ./decoder { Decoder, Listing }
import ./machine { Machine, Stalls }
import ./opcode { Opcode, opcode_bits }
import ./program { Operation, is_closed }
import ./start { Start }

fn operand_width(operations: [Operation]) -> FieldWidth {
  var largest = u32(0)
  for operation in operations { largest = max(largest, operation.operand) }
  largest.bit_width()
}

pub type FixedImage {
  pub readonly bytes: List<u8>,
  // A fixed-width core has the width of its operands wired in, so the bytes don't store that.
  pub readonly width: FieldWidth,
  pub readonly operations: ProofOnly<List<Operation>>,
}
  claim is_closed(@operations) and is_stored(@bytes, @width, @operations)

spec fn address_of(index: Int, width: FieldWidth) -> Int { index * (opcode_bits + width) }

spec fn is_stored(image: [u8], width: FieldWidth, operations: [Operation]) -> Bool {
  every index, operation in operations {
    number_at(image, address_of(index, width), opcode_bits) == Int(operation.opcode)
      and number_at(image, address_of(index, width) + opcode_bits, width) == operation.operand
  }
}

pub fn encode(operations: [Operation]) -> FixedImage {
  proved require is_closed(operations)
  claim result.operations == operations

  width = operand_width(operations)
  var writer = BitWriter.new()
  for index, operation in operations {
    invariant writer.bit_count == address_of(index, width)
    invariant every image: List<u8> {
      if writer.begins(image) { is_stored(image, width, operations[..index]) }
    }

    writer.write(u32(Int(operation.opcode)), opcode_bits)
    writer.write(operation.operand, width)
  }

  FixedImage { bytes: writer.bytes, width, operations: proof_only(operations) }
}

pub type FixedDecoder {
  buffer: Buffer,
  width: FieldWidth,
  field: u32 = 0,
  operations: ProofOnly<List<Operation>>,
}
  claim is_closed(@operations) and is_stored(@buffer.image, @width, @operations)

pub inline fn FixedDecoder.new(image: FixedImage, machine: Machine, start: Start) -> FixedDecoder {
  claim result.listing().operations == image.operations and result.is_at(start.index())

  var buffer = Buffer.new(image.bytes, machine)
  buffer.jump(start.index() * (opcode_bits + image.width))
  FixedDecoder { buffer, width: image.width, operations: image.operations }
}

pub FixedDecoder is Decoder {
  spec fn listing(self) -> Listing {
    indexes = range_list(0, @operations.size)
    width = @width
    Listing {
      operations: @operations,
      starts: indexes.map(index => address_of(index, width)),
      ends: indexes.map(index => address_of(index + 1, width)),
    }
  }

  spec fn is_at(self, index: Int) -> Bool { @buffer.position() == address_of(index, @width) }

  spec fn is_at_operand(self, index: Int) -> Bool {
    @is_at(index + 1) and @operations.get(index)?.operand == @field
  }

  inline fn opcode(edit self) -> Opcode {
    @buffer.tick()
    opcode = Opcode.all[@buffer.read(opcode_bits)]
    @field = @buffer.read(@width)
    opcode
  }

  inline fn operand(edit self, _opcode: Opcode) -> u32 { @field }
  inline fn target(edit self, _opcode: Opcode) -> Size { Int(@field) * (opcode_bits + @width) }
  inline fn position(self) -> Size { @buffer.position() }
  inline fn jump_to(edit self, address: Size) { @buffer.jump(address) }
  inline fn return_to(edit self, address: Size) { @buffer.jump(address) }

  inline fn stalls(self) -> Stalls {
    Stalls { refill: @buffer.refill_stalls, jump: @buffer.jump_stalls }
  }
}
