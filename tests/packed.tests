// Worked cases of the packed encoding.

import bitcore {
  Builder, Image, Instruction, Machine, Opcode, OperandTable, Program, Results, ValueCode,
}
import ./helpers { five_hundred_calls, images_of, repeated, wide_word }
import ./sources

// Pushes each value, and stores it at address 0.
fn stores(values: [i32]) -> Program {
  var source = List<Instruction>()
  for value in values { source.extend([:push(value), :set(0)]) }
  sources.build(source)
}

fn table_of(image: Image, opcode: Opcode) -> OperandTable {
  image.operand_tables.first_where(each => each.opcode == opcode)
    else panic("there's no such table")
}

fn expect_results(images: [Image], arguments: [i32], expected: Results) {
  for image in images {
    outcome = image.run(arguments, List.filled(expected.memory.size, i32(0)))
    expect outcome.results == expected
    expect outcome.stalls.operand_code == 0 or not image.operand_tables.is_empty()
  }
}

test "a lone constant takes no bits" {
  program = stores(List.filled(200, wide_word))
  (dense, packed) = (Image.dense(program), Image.packed(program))
  expect dense.bytes().size == 882 and packed.bytes().size <= 60
  expect table_of(packed, :push).values == [ValueCode { value: wide_word, length: 0, bits: 0 }]
  expect table_of(packed, :push).escape is none
  expect_results(images_of(program), [], Results {
    stack: [],
    memory: [wide_word],
    instructions: 401,
  })

  expect Image.packed(program, max_values: 0).bytes() == dense.bytes()
}

test "eight stores of one constant, in each encoding" {
  images = images_of(stores(List.filled(8, wide_word)))
  expect images.map(image => image.bytes().size) == [79, 43, 42, 13]

  packed = images[3]
  expect packed.bytes()
    == [0xaa, 0xaa, 0x03, 0xd0, 0x05, 0xf8, 0x80, 0x00, 0x21, 0x00, 0x01, 0x55, 0x56]
  expect packed.extra_tables.map(each => (each.after, each.occupied_bits, each.saved_bits))
    == [(:push, 12, 24)]
  expect packed.operand_tables.map(each => (each.opcode, each.occupied_bits, each.saved_bits))
    == [(:push, 46, 272)]

  expect_results(images, [], Results { stack: [], memory: [wide_word], instructions: 17 })
  runs = images.map(image => image.run(memory: [0]))
  expect runs.map(run => run.stalls.refill) == [22, 10, 9, 0]
  expect runs.map(run => run.cycles()) == [40, 28, 27, 18]
}

test "with nothing worth listing, the image is the dense one" {
  program = sources.build([:push(1), :push(2), :add])
  (dense, packed) = (Image.dense(program), Image.packed(program))
  expect packed.operand_tables == [] and packed.bytes() == dense.bytes()
  expect packed.run().stalls == dense.run().stalls
  expect_results(images_of(program), [], Results { stack: [3], memory: [], instructions: 4 })
}

test "rarer constants have longer codes, which stall a slow decoder" {
  runs: List<(i32, Size)> = [
    (wide_word, 100),
    (-306_674_912, 50),
    (1_000_000_007, 25),
    (123_456_789, 1),
  ]
  program = sources.build(
    runs.flat_map(((value, count)) => repeated<Instruction>([:push(value), :add], count))
  )
  packed = Image.packed(program, max_values: 3)
  pushes = table_of(packed, :push)
  expect pushes.values.map(code => (code.value, Int(code.length)))
    == [(Int(wide_word), 1), (-306_674_912, 2), (1_000_000_007, 3)]
  expect pushes.escape?.length == 3
  expect_results(images_of(program) + [packed], [0], Results {
    stack: [1_213_293_572],
    memory: [],
    instructions: 353,
  })

  for (decode_bits, count) in [(1, 102), (2, 26), (4, 0)] {
    outcome = packed.run([0], machine: Machine { decode_bits })
    stalls = outcome.stalls
    expect stalls.operand_code == count
    expect outcome.cycles()
      == 353 + stalls.refill + stalls.jump + stalls.long_code + stalls.rejoin + count
  }
}

test "two labels on one instruction are one routine" {
  program = five_hundred_calls()
  packed = Image.packed(program)
  expect Image.dense(program).bytes().size == 997 and packed.bytes().size <= 100
  expect table_of(packed, :call).values.map(each => each.value) == [502]
  expect table_of(packed, :call).escape is none
  expect_results(images_of(program), [], Results { stack: [500], memory: [], instructions: 2_002 })
  expect packed.run().stalls.jump == 1_001
}

test "a listed routine can also be fallen into" {
  var code = Builder.new()
  code.emit([:push(0)])
  code.emit(repeated<Instruction>([:call("one")], 300))
  code.emit([:call("six"), :halt])
  code.label("six")
  code.emit([:push(5), :add])
  code.label("one")
  code.emit([:push(1), :add, :ret])
  program = code.finish()
  packed = Image.packed(program)
  expect table_of(packed, :call).values.map(each => each.value) == [305]
  expect_results(images_of(program), [], Results { stack: [306], memory: [], instructions: 1_208 })
}

test "a table lists at most 32 values" {
  values = List.filled_by(40, i => i32(1_000_000_007 + 1_009 * i))
  program = stores(repeated(values, 20))
  packed = Image.packed(program)
  expect Image.dense(program).bytes().size == 3_407 and packed.bytes().size <= 1_600
  expect table_of(packed, :push).values.size == 32 and table_of(packed, :push).escape is not none
  expect_results(images_of(program), [], Results {
    stack: [],
    memory: [1_000_039_358],
    instructions: 1_601,
  })
}

test "a fault keeps the same state" {
  program = sources.build(
    repeated<Instruction>([:push(wide_word), :set(0)], 100) + [:push(wide_word), :load]
  )
  for image in images_of(program) {
    _ = image.run(memory: [0]) catch stopped {
      expect stopped.fault == :bad_address
      expect stopped.outcome.results
        == Results { stack: [wide_word], memory: [wide_word], instructions: 201 }
      continue
    }

    panic("the run should have stopped")
  }
}

fn run_of(first: i32, count: Size) -> List<i32> { List.filled_by(count, i => first + i32(i)) }

fn listed_pushes(image: Image) -> List<Int> {
  image.operand_tables
    .filter(each => each.opcode is :push)
    .flat_map(each => each.values.map(code => code.value))
    .sorted()
}

test "the commonest constant is listed, though wider ones could fill the table" {
  values =
    List.filled(250, i32(0)) + run_of(wide_word + 100, 80) + repeated(run_of(wide_word, 32), 5)
  packed = Image.packed(stores(values))
  expect listed_pushes(packed).has(0) and packed.bytes().size <= 759
}

test "the commonest constant is listed, where a wider one wouldn't pay" {
  values = List.filled(100, i32(0)) + run_of(wide_word + 1, 90) + List.filled(3, wide_word)
  packed = Image.packed(stores(values), max_values: 1)
  expect listed_pushes(packed) == [0] and packed.bytes().size <= 443
}

test "the two commonest constants are listed, where two wider ones would save less" {
  values = repeated(run_of(0, 2), 100)
    + run_of(wide_word + 1, 90)
    + repeated([wide_word, wide_word + 200], 15)
  packed = Image.packed(stores(values), max_values: 2)
  expect listed_pushes(packed) == [0, 1] and packed.bytes().size <= 612
}
