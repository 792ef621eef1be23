// These give tables to any opcodes and operands, whether or not that saves bits.

import random
import /tests/large_sources
import /tests/sources
import ./choice { Choice }
import ./context { Owners, no_owners }
import ./encoder
import ./fitter { Fitter }
import ./opcode { opcode_count }
import ./operand_table { Operand, slot_count, slot_opcodes }
import ./program { Operation }
import ./start { Label }

// A branch's operand is the bit address that it leads to.
data Decoded { opcode: Opcode, operand: Int, end: Size }

fn decode_next(edit decoder: CodedDecoder<slot_count>) -> Decoded {
  opcode = decoder.opcode()
  operand: Int = match opcode.operand {
    :absent => 0
    :constant | :address => decoder.operand(opcode)
    :target => decoder.target(opcode)
  }

  Decoded { opcode, operand, end: decoder.position() }
}

// Lists any of the operands, with codes of any length.
fn with_any_tables(edit rng: random.Rng, operations: [Operation]) -> Fitter {
  var fitter = Fitter.new(operations)
  for slot, opcode in slot_opcodes {
    var values =
      Set.of(operations.filter(each => each.opcode == opcode).map(each => each.operand)).keys()
    if values.is_empty() or rng.below(4) == 0 { continue }
    rng.shuffle(edit values)
    var symbols = values.first_items(1 + rng.below(32)).map(value => Operand.value(value))
    if symbols.size < values.size { symbols.push(:escape) }
    var counts = [0; 33]
    for edit count in counts[..symbols.size] { count = 1 << rng.below(12) }
    fitter = fitter.with_table(slot, code_table.derive(symbols, counts), rng.below(32))
  }

  fitter
}

fn expect_one_decoding(operations: [Operation], owners: Owners) {
  var rng = random.new(u64(operations.size))
  expect_decodes_one_way(Fitter.new(operations), owners)
  expect_decodes_one_way(with_any_tables(edit rng, operations), owners)
}

// Reads the image from start to end, and then starts at every instruction, and follows every jump,
// call and return that it could make.
fn expect_decodes_one_way(fitter: Fitter, owners: Owners) {
  operations = fitter.coder.operations
  layout = fitter.fit(Choice { ..fitter.baseline, owners })
  image =
    encoder.encode(fitter.coder, layout, List.filled_by(operations.size, index => Size(index)))
  header = Header.read(image)
  var decoder = CodedDecoder<slot_count>.new(image, header, Machine {}, :beginning)
  in_order = operations.map(_ => decode_next(edit decoder))
  expect decoder.position().ceil_div(8) == image.bytes.size

  for index, operation in operations {
    decoded = in_order[index]
    expect decoded.opcode == operation.opcode

    start = Start.label(Label { position: index, index })
    var started = CodedDecoder<slot_count>.new(image, header, Machine {}, start)
    expect decode_next(edit started) == decoded
    expect started.stalls().jump == 1 and started.stalls().rejoin == 0

    if operation.opcode.operand is :target {
      decoder.previous = operation.opcode
      decoder.jump_to(decoded.operand)
      expect decode_next(edit decoder) == in_order[operation.operand]
    } else {
      expect decoded.operand == operation.operand
    }

    if operation.opcode is :call {
      decoder.previous = :ret
      decoder.return_to(decoded.end)
      expect decode_next(edit decoder) == in_order[index + 1]
    }
  }
}

test "an instruction decodes the same however it's reached" (seed: u64) {
  var rng = random.new(seed), owners = no_owners
  for edit is_owner in owners { is_owner = rng.below(2) == 0 }
  size = 1 + rng.below(200)
  expect_one_decoding(sources.build(sources.generate(edit rng, size)).operations, owners)
}

test "every path through a program of firmware's size decodes the same" (seed: u64) {
  var rng = random.new(seed), owners = no_owners
  for edit is_owner in owners { is_owner = rng.below(2) == 0 }
  expect_one_decoding(sources.build(large_sources.generate(edit rng).source).operations, owners)
}

test "an instruction that's both returned to and jumped to, under each choice of tables" {
  var owners = no_owners
  for opcode in [Opcode.call, :dup, :jump_if_zero, :ret] { owners[Int(opcode)] = each(false, true) }
  program = sources.build([:call("3"), :dup, :jump_if_zero("1"), :ret])
  expect_one_decoding(program.operations, owners)
}

test "instructions that take no bits share an address with a target" {
  program = sources.build([:dup, :negate, :swap, :dup, :negate, :swap, :jump_if_zero("3"), :halt])
  expect_one_decoding(program.operations, [true; opcode_count])
}

test "a listed routine that's also fallen into starts after its marker, and after any distances" {
  program = sources.build([:call("4"), :call("3"), :jump_if_zero("0"), :dup, :negate, :ret])
  codes = code_table.derive([Operand.value(4), each(Operand.value(3), :escape)], [1, 1])
  fitter = Fitter.new(program.operations).with_table(operand_table.call_slot, codes, 0)
  expect_decodes_one_way(fitter, [each(false, true); opcode_count])
}
