import /tests/sources
import ./image { Image }
import ./instruction { Instruction }
import ./operand_table { call_slot }

const get_slot = 1
const wide = 1 << 30

fn census_of(source: [Instruction], slot: Slot, max_values: MaxValues = 32) -> Census {
  program = sources.build(source)
  fitter = Fitter.new(program.operations)
  Census.new(fitter.coder, fitter.fit(fitter.baseline), slot, max_values)
}

// Each run is an address, and how often it's read.
fn gets(runs: [(Int, Int)]) -> List<Instruction> {
  runs.flat_map(((address, count)) => List.filled(count, Instruction.get(u32(address))))
}

fn lengths_of(coding: Coding) -> List<(Operand, Int)> {
  coding.codes.map(code => (code.symbol, Int(code.length)))
}

test "the escape is counted like a value, and is left out if all are listed" {
  census = census_of(gets([(7, 2), (8, 3), (9, 4), (10, 4)]), get_slot)
  expect lengths_of(census.coding([7, 8])) == [(:escape, 1), (:value(8), 2), (:value(7), 2)]
  expect census.coding([7, 8, 9, 10]).codes.all(code => code.symbol is :value(_))
  expect census.coding([]).codes == []
}

test "escaped operands get the order that suits them" {
  census = census_of(gets([(wide, 100), (0, 3)]), get_slot)
  expect census.coding([]).order == 29
  expect census.coding([wide]).order == 0 and census.coding([wide]).operand_bits == 103 + 3
}

// The values that end up in a program's only operand table.
fn listed(source: [Instruction], max_values: MaxValues = 32) -> List<Int> {
  tables = Image.packed(sources.build(source), max_values).operand_tables
  tables.flat_map(each => each.values.map(code => code.value))
}

test "a wide value is listed before a narrow one that's a little commoner" {
  source = gets([(0, 60), (1, 60), (wide, 40)])
  expect census_of(source, get_slot, 1).proposals() == [[0], [wide]]
  expect listed(source, 1) == [wide]
  expect census_of(source, get_slot, 0).proposals() == []
}

test "values that are written once aren't listed" {
  once = List.filled_by(20, i => (wide + i, 1))
  expect listed(gets(once)) == []
  expect listed(gets(once + [(5, 50)])) == [5]
}

test "calls are counted by their routine, whatever their distances" {
  source = List.filled(50, Instruction.call("51")) + [:jump("0"), :ret]
  census = census_of(source, call_slot)
  expect census.proposals() == [[51]] and lengths_of(census.coding([51])) == [(:value(51), 0)]
}
