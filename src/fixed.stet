// The fixed-width form. Every instruction is a five-bit opcode and then an operand field, which is
// just wide enough for the program's largest operand. A target is an instruction's index.

import ./bit_writer { BitWriter, FieldWidth }
import ./buffer { Buffer }
import ./machine { Machine, Stalls }
import ./opcode { Opcode, opcode_bits }
import ./processor { Decoder }
import ./program { Operation }

pub fn operand_width(operations: [Operation]) -> FieldWidth {
  var largest = u32(0)
  for operation in operations { largest = max(largest, operation.operand) }
  largest.bit_width()
}

pub fn encode(operations: [Operation], width: FieldWidth) -> List<u8> {
  var writer = BitWriter.new()
  for operation in operations {
    writer.write(u32(Int(operation.opcode)), opcode_bits)
    writer.write(operation.operand, width)
  }

  writer.bytes
}

pub type FixedDecoder { buffer: Buffer, width: FieldWidth, field: u32 = 0 }

pub inline fn FixedDecoder.new(image: [u8], width: FieldWidth, machine: Machine) -> FixedDecoder {
  var buffer = Buffer.new(image, machine)
  buffer.jump(0)
  FixedDecoder { buffer, width }
}

pub FixedDecoder is Decoder {
  inline fn opcode(edit self) -> Opcode {
    @buffer.tick()
    opcode = Opcode.all[@buffer.read(opcode_bits)]
    @field = @buffer.read(@width)
    opcode
  }

  inline fn operand(edit self, _opcode: Opcode) -> u32 { @field }
  inline fn target(edit self, _opcode: Opcode) -> Size { Int(@field) * (opcode_bits + @width) }
  inline fn position(self) -> Size { @buffer.position() }
  inline fn jump_to(edit self, address: Size) { @buffer.jump(address) }
  inline fn return_to(edit self, address: Size) { @buffer.jump(address) }

  inline fn stalls(self) -> Stalls {
    Stalls { refill: @buffer.refill_stalls, jump: @buffer.jump_stalls }
  }
}
