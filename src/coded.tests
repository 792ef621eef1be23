// These give tables to any opcodes, whether or not that saves bits.

import random
import /tests/firmware
import /tests/sources
import ./context { Owners, no_owners }
import ./layout { Coder }
import ./opcode { opcode_count }
import ./program { Operation }

// A branch's operand is the bit address that it leads to.
data Decoded { opcode: Opcode, operand: Int, end: Size }

fn decode_next(edit decoder: CodedDecoder) -> Decoded {
  opcode = decoder.opcode()
  operand: Int = match opcode.operand {
    :absent => 0
    :constant | :address => decoder.operand(opcode)
    :target => decoder.target(opcode)
  }

  Decoded { opcode, operand, end: decoder.position() }
}

// Reads the image from start to end, and then follows every jump, call and return that it could
// make.
fn expect_one_decoding(operations: [Operation], owners: Owners) {
  coder = Coder.new(operations)
  image = coder.encode(coder.lay_out(owners))
  header = Header.read(image)
  var decoder = CodedDecoder.new(image, header, Machine {})
  in_order = operations.map(_ => decode_next(edit decoder))
  expect decoder.position().ceil_div(8) == image.bytes.size

  for index, operation in operations {
    decoded = in_order[index]
    expect decoded.opcode == operation.opcode
    if operation.opcode.operand is :target {
      decoder.previous = operation.opcode
      decoder.jump_to(decoded.operand)
      expect decode_next(edit decoder) == in_order[operation.operand]
    } else {
      expect decoded.operand == operation.operand
    }

    if operation.opcode is :call {
      decoder.previous = :ret
      decoder.return_to(decoded.end)
      expect decode_next(edit decoder) == in_order[index + 1]
    }
  }
}

test "an instruction decodes the same however it's reached" (seed: u64) {
  var rng = random.new(seed), owners = no_owners
  for edit is_owner in owners { is_owner = rng.below(2) == 0 }
  size = 1 + rng.below(200)
  expect_one_decoding(sources.build(sources.generate(edit rng, size)).operations, owners)
}

test "every path through a program of firmware's size decodes the same" (seed: u64) {
  var rng = random.new(seed), owners = no_owners
  for edit is_owner in owners { is_owner = rng.below(2) == 0 }
  expect_one_decoding(sources.build(firmware.generate(edit rng).source).operations, owners)
}

test "an instruction that's both returned to and jumped to, under each choice of tables" {
  var owners = no_owners
  for opcode in [Opcode.call, :dup, :jump_if_zero, :ret] { owners[Int(opcode)] = each(false, true) }
  program = sources.build([:call("3"), :dup, :jump_if_zero("1"), :ret])
  expect_one_decoding(program.operations, owners)
}

test "instructions that take no bits share an address with a target" {
  program = sources.build([:dup, :negate, :swap, :dup, :negate, :swap, :jump_if_zero("3"), :halt])
  expect_one_decoding(program.operations, [true; opcode_count])
}
