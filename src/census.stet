// Counts one opcode's operands, so that a table of any of the commonest or the costliest can be
// derived without reading the program again.

import ./code_table
import ./coder { Coder }
import ./fitter { Fitter }
import ./header
import ./layout { Layout }
import ./number { Order }
import ./operand_table { Operand, OperandCodes, Slot, slot_opcodes }

const largest_table = 32

// The most values that one table may list. The escape doesn't count.
pub type MaxValues = Int where 0 <= it <= largest_table

// How many operands there are, and the bits that they take as numbers of each order.
data Tally { count: Int, bits: List<Int> }

fn Tally.of(numbers: [u32]) -> Tally {
  Tally { count: numbers.size, bits: number.sizes_by_order(numbers) }
}

data Candidate { value: u32, tally: Tally }

pub type Census {
  pub readonly slot: Slot,
  // The order that the opcode has without a table.
  plain_order: Order,
  all: Tally,
  // The values that may be listed, with the costliest first.
  candidates: List<Candidate>,
  // The commonest values and the costliest, each in order, and as many as a table may list.
  rankings: List<List<u32>>,
}
  claim are_distinct(@candidates)

spec fn are_distinct(candidates: [Candidate]) -> Bool {
  every i in 0..candidates.size {
    every j in 0..i { candidates[i].value != candidates[j].value }
  }
}

// The coder has no operand tables, and `layout` is its dense image.
pub fn Census.new(coder: Coder, layout: Layout, slot: Slot, max_values: MaxValues) -> Census {
  claim result.slot == slot

  opcode = slot_opcodes[slot]
  var uses = List<(u32, u32)>(), rank = 0
  for operation in coder.operations {
    is_branch = operation.opcode.operand is :target
    if operation.opcode == opcode {
      uses.push(
        (operation.operand, if is_branch { layout.distances[rank] } else { operation.operand })
      )
    }

    rank += Int(is_branch)
  }

  plain_order = coder.header_orders(layout.choice.distance_orders)[Int(opcode)]
  by_cost = costliest_first(uses, plain_order)
  var by_count = copy by_cost
  by_count.sort_by_int(((_, usage)) => -usage.count)
  rankings: List<List<u32>> = [
    first_values(by_count, max_values),
    first_values(by_cost, max_values),
  ]
  values = by_cost.map(((value, _)) => value).filter(value => rankings.any(each => each.has(value)))
  candidates = values.map(value => {
    numbers = uses.filter(use => use.0 == value).map(use => use.1)
    Candidate { value, tally: Tally.of(numbers) }
  })

  Census { slot, plain_order, all: Tally.of(uses.map(use => use.1)), candidates, rankings }
}

// A table has to store a value once, so what it can save is the bits of the later uses.
data Usage { count: Int, repeated_bits: Int }

// Each use is a value, and the number that's written for it.
fn costliest_first(uses: [(u32, u32)], order: Order) -> List<(u32, Usage)> {
  claim every i in 0..result.size {
    every j in 0..i { result[i].0 != result[j].0 }
  }

  var usages = Map<u32, Usage>()
  for (value, written) in uses {
    size = number.size(written, order)
    edit usage = usages.get_or_insert(value, Usage { count: 0, repeated_bits: -size })
    usage.count += 1
    usage.repeated_bits += size
  }

  var ranked = usages.into_list()
  ranked.sort_by_int(((_, usage)) => -usage.repeated_bits)
  ranked
}

fn first_values(ranked: [(u32, Usage)], count: MaxValues) -> List<u32> {
  ranked.first_items(count).map(((value, _)) => value)
}

// A table, the order of the operands that it leaves as numbers, and the bits of all the operands.
data Coding { codes: OperandCodes, order: Order, operand_bits: Int }

fn Census.coding(self, values: [u32]) -> Coding {
  claim result.codes.is_empty() or code_table.is_canonical(result.codes)
  claim every code in result.codes {
    if code.symbol is :value(value) { values.has(value) }
  }

  claim if values.is_empty() { result.codes.is_empty() }

  listed = @candidates.filter(candidate => values.has(candidate.value))
  if listed.is_empty() {
    return Coding { codes: [], order: @plain_order, operand_bits: @all.bits[@plain_order] }
  }

  var counts = [0; largest_table + 1], escaped = copy @all
  for index, candidate in listed {
    counts[index] = candidate.tally.count
    escaped.count -= candidate.tally.count
    for order, bits in candidate.tally.bits { escaped.bits[order] -= bits }
  }

  counts[listed.size] = escaped.count
  var symbols = listed.map(candidate => Operand.value(candidate.value))
  symbols.push(:escape)
  order = number.cheapest_order(escaped.bits)
  codes = code_table.derive(symbols, counts)
  code_bits = codes.sum(code => {
    code.length
      * counts[symbols.find(code.symbol) else panic("each code is for one of the symbols")]
  })

  Coding { codes, order, operand_bits: code_bits + escaped.bits[order] }
}

// Gives the fitter a table of just these candidates, or no table if there are none.
pub fn Census.list(self, take fitter: Fitter, values: [u32]) -> Fitter {
  from fitter
  claim result.coder.operations == (old fitter).coder.operations
  claim every slot, codes in result.coder.operand_tables.slots {
    slot == @slot or codes == (old fitter).coder.operand_tables.slots[slot]
  }

  claim every code in result.coder.operand_tables.slots[@slot] {
    if code.symbol is :value(value) { values.has(value) }
  }

  claim if values.is_empty() { result.coder.operand_tables.slots[@slot].is_empty() }

  Coding { codes, order, .. } = @coding(values)
  fitter.with_table(@slot, codes, order)
}

// Derives the fitter's table again, without one of its values.
pub fn Census.unlist(self, take fitter: Fitter, value: u32) -> Fitter {
  from fitter
  claim result.coder.operations == (old fitter).coder.operations
  claim every code in result.coder.operand_tables.slots[@slot] { code.symbol != :value(value) }

  others = fitter.coder.operand_tables.values(@slot).filter(other => other != value)
  @list(fitter, others)
}

// Returns as many of each ranking's first values as look best, and at least one. It ignores what a
// table does to distances and addresses, so the whole image has the last word.
pub fn Census.proposals(self) -> List<List<u32>> {
  var proposals = @rankings.filter_map(values => {
    estimates = List.filled_by(values.size, last => @estimate(values[..=last]))
    last = try estimates.find_min_by(bits => bits)
    copy values[..=last]
  })

  proposals.dedup()
  proposals
}

fn Census.estimate(self, values: [u32]) -> Int {
  Coding { codes, order, operand_bits } = @coding(values)
  header.order_bits(order) + header.operand_table_bits(codes) + operand_bits
}
