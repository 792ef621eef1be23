// Worked cases of the packed encoding.

import bitcore {
  Builder, Image, Instruction, Machine, Opcode, OperandTable, Program, Results, ValueCode,
}
import ./sources

const w: i32 = 1_073_876_992

fn repeated(phrase: [Instruction], count: Size) -> List<Instruction> {
  List.filled_by(count * phrase.size, i => phrase[i % phrase.size])
}

fn table_of(image: Image, opcode: Opcode) -> OperandTable {
  image.operand_tables.first_where(each => each.opcode == opcode)
    else panic("there's no such table")
}

fn all_four(program: Program, packed: Image) -> List<Image> {
  [Image.fixed_width(program), Image.single_table(program), Image.dense(program), packed]
}

fn expect_results(program: Program, packed: Image, arguments: [i32], expected: Results) {
  for image in all_four(program, packed) {
    outcome = image.run(arguments, List.filled(expected.memory.size, i32(0)))
    expect outcome.results == expected
    expect outcome.stalls.operand_code == 0 or not image.operand_tables.is_empty()
  }
}

test "a lone constant takes no bits" {
  program = sources.build(repeated([:push(w), :set(0)], 200))
  (dense, packed) = (Image.dense(program), Image.packed(program))
  expect dense.bytes().size == 882 and packed.bytes().size <= 60
  expect table_of(packed, :push).values == [ValueCode { value: w, length: 0, bits: 0 }]
  expect table_of(packed, :push).escape is none
  expect_results(program, packed, [], Results { stack: [], memory: [w], instructions: 401 })
  expect Image.packed(program, max_values: 0).bytes() == dense.bytes()
}

test "with nothing worth listing, the image is the dense one" {
  program = sources.build([:push(1), :push(2), :add])
  (dense, packed) = (Image.dense(program), Image.packed(program))
  expect packed.operand_tables == [] and packed.bytes() == dense.bytes()
  expect packed.run().stalls == dense.run().stalls
  expect_results(program, packed, [], Results { stack: [3], memory: [], instructions: 4 })
}

test "rarer constants have longer codes, which stall a slow decoder" {
  runs: List<(i32, Size)> = [(w, 100), (-306_674_912, 50), (1_000_000_007, 25), (123_456_789, 1)]
  program = sources.build(runs.flat_map(((value, count)) => repeated([:push(value), :add], count)))
  packed = Image.packed(program, max_values: 3)
  pushes = table_of(packed, :push)
  expect pushes.values.map(code => (code.value, Int(code.length)))
    == [(Int(w), 1), (-306_674_912, 2), (1_000_000_007, 3)]
  expect pushes.escape?.length == 3
  expect_results(program, packed, [0], Results {
    stack: [1_213_293_572],
    memory: [],
    instructions: 353,
  })

  for (decode_bits, count) in [(1, 102), (2, 26), (4, 0)] {
    outcome = packed.run([0], machine: Machine { decode_bits })
    stalls = outcome.stalls
    expect stalls.operand_code == count
    expect outcome.cycles()
      == 353 + stalls.refill + stalls.jump + stalls.long_code + stalls.rejoin + count
  }
}

test "two labels on one instruction are one routine" {
  var code = Builder.new()
  code.emit([:push(0)])
  code.emit(repeated([:call("a"), :call("b")], 250))
  code.emit([:halt])
  code.label("a")
  code.label("b")
  code.emit([:push(1), :add, :ret])
  program = code.finish()
  packed = Image.packed(program)
  expect Image.dense(program).bytes().size == 997 and packed.bytes().size <= 100
  expect table_of(packed, :call).values.map(each => each.value) == [502]
  expect table_of(packed, :call).escape is none
  expect_results(program, packed, [], Results { stack: [500], memory: [], instructions: 2_002 })
  expect packed.run().stalls.jump == 1_001
}

test "a listed routine can also be fallen into" {
  var code = Builder.new()
  code.emit([:push(0)])
  code.emit(repeated([:call("one")], 300))
  code.emit([:call("six"), :halt])
  code.label("six")
  code.emit([:push(5), :add])
  code.label("one")
  code.emit([:push(1), :add, :ret])
  program = code.finish()
  packed = Image.packed(program)
  expect table_of(packed, :call).values.map(each => each.value) == [305]
  expect_results(program, packed, [], Results { stack: [306], memory: [], instructions: 1_208 })
}

test "a table lists at most 32 values" {
  phrase = List
    .filled_by(40, i => i32(1_000_000_007 + 1_009 * i))
    .flat_map(value => { repeated([:push(value), :set(0)], 1) })

  program = sources.build(repeated(phrase, 20))
  packed = Image.packed(program)
  expect Image.dense(program).bytes().size == 3_407 and packed.bytes().size <= 1_600
  expect table_of(packed, :push).values.size == 32 and table_of(packed, :push).escape is not none
  expect_results(program, packed, [], Results {
    stack: [],
    memory: [1_000_039_358],
    instructions: 1_601,
  })
}

test "a fault keeps the same state" {
  program = sources.build(repeated([:push(w), :set(0)], 100) + repeated([:push(w), :load], 1))
  for image in all_four(program, Image.packed(program)) {
    _ = image.run(memory: [0]) catch stopped {
      expect stopped.fault == :bad_address
      expect stopped.outcome.results == Results { stack: [w], memory: [w], instructions: 201 }
      continue
    }

    panic("the run should have stopped")
  }
}

fn stores(values: [i32]) -> Program {
  sources.build(values.flat_map(value => repeated([:push(value), :set(0)], 1)) + [:halt])
}

fn cycled(values: [i32], count: Size) -> List<i32> {
  List.filled_by(count * values.size, i => values[i % values.size])
}

fn run_of(first: i32, count: Size) -> List<i32> { List.filled_by(count, i => first + i32(i)) }

fn listed_pushes(image: Image) -> List<Int> {
  image.operand_tables
    .filter(each => each.opcode is :push)
    .flat_map(each => each.values.map(code => code.value))
    .sorted()
}

test "the commonest constant is listed, though wider ones could fill the table" {
  values = List.filled(250, i32(0)) + run_of(w + 100, 80) + cycled(run_of(w, 32), 5)
  packed = Image.packed(stores(values))
  expect listed_pushes(packed).has(0) and packed.bytes().size <= 759
}

test "the commonest constant is listed, where a wider one wouldn't pay" {
  values = List.filled(100, i32(0)) + run_of(w + 1, 90) + List.filled(3, w)
  packed = Image.packed(stores(values), max_values: 1)
  expect listed_pushes(packed) == [0] and packed.bytes().size <= 443
}

test "the two commonest constants are listed, where two wider ones would save less" {
  values = cycled(run_of(0, 2), 100) + run_of(w + 1, 90) + cycled([w, w + 200], 15)
  packed = Image.packed(stores(values), max_values: 2)
  expect listed_pushes(packed) == [0, 1] and packed.bytes().size <= 612
}
