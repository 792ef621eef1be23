import random
import /tests/sources
import ./code_table
import ./encoder
import ./image { Image }
import ./instruction { Instruction }
import ./number
import ./opcode
import ./operand_table { Operand }
import ./report { OperandTable, ValueCode }

// The bits that a program's addresses take, with their order and any table, by format.stet's
// format.
fn address_bits(addresses: [u32], listed: [u32]) -> Int {
  escaped = addresses.filter(address => not listed.has(address))
  order = number.best_order(escaped)
  number_bits = number.size(u32(order), 1) + escaped.sum(address => number.size(address, order))
  if listed.is_empty() { return number_bits }

  var counts = [0; 33]
  for address in addresses { counts[listed.find(address) else 32] += 1 }
  symbols =
    List.filled_by(33, i => if i < listed.size { Operand.value(listed[i]) } else { :escape })
  codes = code_table.derive(symbols, counts)
  code_bits = codes.sum(
    code => code.length * match code.symbol {
      :value(value) => addresses.count(address => address == value)
      :escape => escaped.size
    }
  )

  number_bits + code_bits + 8 + code_table.size(codes)
}

// With no branches, an image's size can be worked out without the census or the coder.
test "a table and each of its values pay, by a plain count" (seed: u64, max_values: MaxValues) {
  var rng = random.new(seed), addresses = List<u32>()
  for _ in 0..1 + rng.below(50) {
    addresses.grow_by(1 + rng.below(1 << rng.below(6)), u32.wrap(sources.word(edit rng)))
  }

  program = sources.build(addresses.map(address => Instruction.get(address)))
  (dense, packed) = (Image.dense(program), Image.packed(program, max_values))
  [reported] = packed.operand_tables else {
    expect packed.bytes() == dense.bytes()
    return
  }

  listed = reported.values.map(code => u32(code.value))
  bits = address_bits(addresses, listed)
  expect dense.bits.total() - packed.bits.total() == address_bits(addresses, []) - bits
  expect dense.bits.total() - packed.bits.total() == reported.saved_bits - reported.occupied_bits
  for value in listed {
    expect address_bits(addresses, listed.filter(each => each != value)) > bits
  }
}

test "no table of the commonest values would be shorter, by a plain count" (seed: u64) {
  var rng = random.new(seed), addresses = List<u32>()
  for _ in 0..1 + rng.below(60) {
    // Narrow values tend to be the common ones.
    (width, most) = if rng.below(8) == 0 {
      (rng.below(4), 60)
    } else {
      (32 - rng.below(1 << rng.below(6)), 1 << rng.below(4))
    }

    addresses.grow_by(1 + rng.below(most), u32(rng.below(1 << width)))
  }

  max_values = 1 + rng.below(1 << rng.below(6))
  program = sources.build(addresses.map(address => Instruction.get(address)))
  saved = Image.dense(program).bits.total() - Image.packed(program, max_values).bits.total()

  var counts = Map<u32, Int>()
  for address in addresses { counts.increment(address) }
  for least in Set.of(counts.values()) {
    commonest = counts.keys().filter(value => counts[value] >= least)
    if commonest.size <= max_values {
      expect saved >= address_bits(addresses, []) - address_bits(addresses, commonest)
    }
  }
}

test "a table that only breaks even isn't kept, and one that saves a bit more is" {
  // Each 0 takes one bit as a number, and none with a table, which takes 8 + 7.
  expect Image.packed(sources.build(List.filled(15, Instruction.get(0)))).operand_tables == []
  expect Image.packed(sources.build(List.filled(16, Instruction.get(0)))).operand_tables == [
    OperandTable {
      opcode: :get,
      values: [ValueCode { value: 0, length: 0, bits: 0 }],
      escape: none,
      occupied_bits: 15,
      saved_bits: 16,
    },
  ]
}

fn written_bits(fitter: Fitter, choice: Choice) -> Int {
  layout = fitter.fit(choice)
  expect encoder.encode(fitter.coder, layout).bytes.size == layout.bits.total().ceil_div(8)
  layout.bits.total()
}

test "an image written without any one table or value is larger" (
  seed: u64,
  max_values: MaxValues,
) {
  var rng = random.new(seed)
  size = 1 + rng.below(300)
  program = sources.build(sources.generate_repetitive(edit rng, size))
  (dense, packed) = (Image.dense(program), Image.packed(program, max_values))
  bits = packed.bits.total()
  expect if packed.operand_tables.is_empty() {
    packed.bytes() == dense.bytes()
  } else {
    bits < dense.bits.total()
  }

  Packing { fitter, choice, censuses } = choose(program.operations, max_values)
  for extra in packed.extra_tables {
    expect written_bits(fitter, choice.toggled(Int(extra.after))) > bits
  }

  for reported in packed.operand_tables {
    census = censuses[operand_table.slot_of(reported.opcode) else panic("its opcode has a slot")]
    expect written_bits(without_table(fitter, census), choice)
      == bits - reported.occupied_bits + reported.saved_bits
    values = fitter.coder.operand_tables.values(census.slot).sorted()
    for value in values {
      without = without_value(fitter, census, value)
      expect without.coder.operand_tables.values(census.slot).sorted()
        == values.filter(other => other != value)
      expect written_bits(without, choice) > bits
    }
  }
}

// Proposals are seldom so poor that these would otherwise be reached.
test "settling removes values and tables that don't pay, and extra tables too" {
  source =
    List.filled(50, Instruction.push(1 << 30)) + [:push(1), :push(2), :push(3), :get(1), :get(2)]
  program = sources.build(source)
  var fitter = Fitter.new(program.operations)
  var choice = Choice { ..fitter.baseline, owners: [true; opcode.opcode_count] }
  plain = fitter.fit(fitter.baseline)
  censuses = List.filled_by(slot_count, slot => Census.new(fitter.coder, plain, slot, 32))
  for census in censuses { fitter = with_values(fitter, census, [1 << 31, 1, 2]) }
  settle(censuses, edit fitter, edit choice)
  expect fitter.coder.operand_tables.values(0) == [1 << 31]
    and fitter.coder.operand_tables.values(1) == []
  expect choice.owners == selection.choose(Fitter.new(program.operations)).owners
}
