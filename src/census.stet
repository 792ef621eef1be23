// Counts one opcode's operands, so that a table of any of the commonest or the costliest can be
// derived without reading the program again.

import ./code_table
import ./coder { Coder }
import ./fitter { Fitter }
import ./header
import ./layout { Layout }
import ./number { Order }
import ./opcode { Opcode }
import ./operand_table { Operand, OperandCodes, Slot, slot_opcodes }
import ./program { Operation }

const largest_table = 32

// The most values that one table may list. The escape doesn't count.
pub type MaxValues = Int where 0 <= it <= largest_table

// One operand in the program, and the number that's written for it if no table lists it. They only
// differ for a call, whose value is its routine and whose number is its distance.
data Use { value: u32, number: u32 }

// How often a value is used. A table has to store it once, so its cost, which is what a table could
// save, is the bits of the uses after the first.
data Tally { value: u32, count: u32, cost: Int }

pub type Census {
  pub readonly slot: Slot,
  // The order that the opcode has without a table.
  plain_order: Order,
  // How many uses there are in all, and the bits that they take as numbers of each order.
  use_count: Size,
  all_sizes: List<Int>,
  // Each of these is in order, and has as many values as a table may list.
  commonest: List<u32>,
  costliest: List<u32>,
  // The values in either list, with the costliest first.
  candidates: List<Tally>,
  // Each candidate's share of `all_sizes`. It would be too slow to keep this in every value's
  // tally.
  sizes_by_value: Map<u32, List<Int>>,
}
  claim are_distinct(@candidates)

spec fn are_distinct(tallies: [Tally]) -> Bool {
  every i in 0..tallies.size {
    every j in 0..i { tallies[i].value != tallies[j].value }
  }
}

// The coder has no operand tables, and `layout` is its dense image.
pub fn Census.new(coder: Coder, layout: Layout, slot: Slot, max_values: MaxValues) -> Census {
  claim result.slot == slot

  opcode = slot_opcodes[slot]
  uses = uses_of(opcode, coder.operations, layout.distances)
  plain_order = coder.header_orders(layout.choice.distance_orders)[Int(opcode)]
  by_cost = costliest_first(uses, plain_order)
  var by_count = copy by_cost
  by_count.sort_by_int(tally => -Int(tally.count))

  commonest = by_count.first_items(max_values).map(tally => tally.value)
  costliest = by_cost.first_items(max_values).map(tally => tally.value)
  candidates = by_cost.filter(tally => commonest.has(tally.value) or costliest.has(tally.value))
  sizes_by_value = Map.of(candidates, tally => {
    (tally.value, sizes_by_order(uses.filter(use => use.value == tally.value)))
  })

  Census {
    slot,
    plain_order,
    use_count: uses.size,
    all_sizes: sizes_by_order(uses),
    commonest,
    costliest,
    candidates,
    sizes_by_value,
  }
}

fn uses_of(opcode: Opcode, operations: [Operation], distances: [u32]) -> List<Use> {
  var uses = List<Use>(), rank = 0
  for operation in operations {
    is_branch = operation.opcode.operand is :target
    if operation.opcode == opcode {
      value = operation.operand
      uses.push(Use { value, number: if is_branch { distances[rank] } else { value } })
    }

    rank += Int(is_branch)
  }

  uses
}

fn sizes_by_order(uses: [Use]) -> List<Int> { number.sizes_by_order(uses.map(use => use.number)) }

fn costliest_first(uses: [Use], order: Order) -> List<Tally> {
  claim are_distinct(result)

  var tallies = Map<u32, Tally>()
  for use in uses {
    invariant every value, tally in tallies { tally.value == value }

    size = number.size(use.number, order)
    edit tally = tallies.get_or_insert(use.value, Tally { value: use.value, count: 0, cost: -size })
    tally.count += 1
    tally.cost += size
  }

  var ranked = tallies.values()
  ranked.sort_by_int(tally => -tally.cost)
  ranked
}

// A table, the order of the operands that it leaves as numbers, and the bits of all the operands.
data Coding { codes: OperandCodes, order: Order, operand_bits: Int }

fn Census.coding(self, values: [u32]) -> Coding {
  claim result.codes.is_empty() or code_table.is_canonical(result.codes)
  claim every code in result.codes {
    if code.symbol is :value(value) { values.has(value) }
  }

  claim if values.is_empty() { result.codes.is_empty() }

  listed = @candidates.filter(candidate => values.has(candidate.value))
  if listed.is_empty() {
    return Coding { codes: [], order: @plain_order, operand_bits: @all_sizes[@plain_order] }
  }

  var counts = [0; largest_table + 1]
  var escaped_count: Int = @use_count
  var escaped_sizes = copy @all_sizes
  for index, candidate in listed {
    counts[index] = candidate.count
    escaped_count -= candidate.count
    for order, bits in @sizes_by_value[candidate.value] { escaped_sizes[order] -= bits }
  }

  counts[listed.size] = escaped_count
  var symbols = listed.map(candidate => Operand.value(candidate.value))
  symbols.push(:escape)
  order = number.cheapest_order(escaped_sizes)
  codes = code_table.derive(symbols, counts)
  code_bits = codes.sum(code => {
    code.length
      * counts[symbols.find(code.symbol) else panic("each code is for one of the symbols")]
  })

  Coding { codes, order, operand_bits: code_bits + escaped_sizes[order] }
}

// The same fitter, but with a table of just these candidates, or no table if there are none.
pub fn with_values(take fitter: Fitter, census: Census, values: [u32]) -> Fitter {
  from fitter
  claim result.coder.operations == (old fitter).coder.operations
  claim every slot, codes in result.coder.operand_tables.slots {
    slot == census.slot or codes == (old fitter).coder.operand_tables.slots[slot]
  }

  claim every code in result.coder.operand_tables.slots[census.slot] {
    if code.symbol is :value(value) { values.has(value) }
  }

  claim if values.is_empty() { result.coder.operand_tables.slots[census.slot].is_empty() }

  Coding { codes, order, .. } = census.coding(values)
  fitter.with_table(census.slot, codes, order)
}

pub fn without_table(take fitter: Fitter, census: Census) -> Fitter {
  from fitter

  with_values(fitter, census, [])
}

// The same fitter, but with its table derived again without one value.
pub fn without_value(take fitter: Fitter, census: Census, value: u32) -> Fitter {
  from fitter
  claim result.coder.operations == (old fitter).coder.operations
  claim every code in result.coder.operand_tables.slots[census.slot] {
    code.symbol != :value(value)
  }

  others = fitter.coder.operand_tables.values(census.slot).filter(other => other != value)
  with_values(fitter, census, others)
}

// The tables that are worth trying: one of the commonest values, and one of the costliest.
pub fn Census.proposals(self) -> List<List<u32>> {
  var proposals = List<List<u32>>()
  if @best_few(@commonest) is some(values) { proposals.push(values) }
  if @best_few(@costliest) is some(values) { proposals.push_unique(values) }
  proposals
}

// Returns as many of the first values as look best, and at least one. It ignores what a table does
// to distances and addresses, so the whole image has the last word.
fn Census.best_few(self, values: [u32]) -> List<u32>? {
  estimates = List.filled_by(values.size, last => @estimate(values[..=last]))
  last = try estimates.find_min_by(bits => bits)
  copy values[..=last]
}

fn Census.estimate(self, values: [u32]) -> Int {
  Coding { codes, order, operand_bits } = @coding(values)
  header.order_bits(order) + header.operand_table_bits(codes) + operand_bits
}
