import random
import ./number { Order, unzigzag }
import ./orders { kind_count }

// Each jump is given as its target and the size of its opcode.
fn expect_exact_distances(jumps: [(Int, Int)], order: Order) {
  operations = jumps.map(((target, _)) => Operation { opcode: :jump, operand: u32(target) })
  var starts: List<Int> = [0]
  for index, (_, size) in jumps { starts.push(starts[index] + size) }
  extents = List.filled_by(jumps.size, i => Extent { start: starts[i], end: starts[i + 1] })
  found = distances(find(operations, []), extents, [order; kind_count])

  var addresses: List<Int> = [0]
  for index, (_, size) in jumps {
    addresses.push(addresses[index] + size + number.size(found[index], order))
  }

  for index, (target, _) in jumps {
    expect addresses[index + 1] + unzigzag(found[index]) == addresses[target]
  }
}

test "every branch lands on its target" (drawn: List<(u8, u8)>, order: Order) {
  expect_exact_distances(
    drawn.map(((target, size)) => (Int(target) % drawn.size, Int(size))),
    order,
  )
}

test "a long chain in which each branch lengthens the one before it" {
  // A jump over one other goes 14 bits and has a 9-bit code, until that other one grows.
  count = 20_000
  chain = List.filled_by(count, index => (index + 2, 5))
  expect_exact_distances(chain + [(0, 5), (0, 5)], 0)
}

// An order of the ranks that moves through them in blocks of `width`. Within a block it's random,
// or else it spirals out from the middle.
fn chain_of(edit rng: random.Rng, count: Size, width: Size, is_spiral: Bool) -> List<Int> {
  var chain = List.filled_by(count, rank => rank)
  for first in 0..count by width {
    edit block = chain[first..min(first + width, count)]
    middle = first + block.size / 2
    if is_spiral {
      block.sort_by_int(rank => (rank - middle).abs())
    } else {
      rng.shuffle(edit block)
    }
  }

  if rng.below(2) == 0 { chain.reverse() }
  chain
}

// Each branch of the chain passes over the one before it, and needs a longer code just when all the
// earlier ones that it passes over have one. The one at `break_at` has a bit to spare, so the
// answer is known: just those before it grow.
fn expect_chain_settles(chain: [Int], break_at: Int) {
  // At order 0, this is the first length of either sign whose code has grown.
  long = 1 << 24
  short_size = number.size(zigzag(i32(long - 1)), 0)

  var operations = List.filled(chain.size + 1, Operation { opcode: :halt })
  var extents = List.filled(chain.size + 1, Extent { start: 0, end: 0 })
  var earlier = List<Int>()
  for link, rank in chain {
    previous = chain[max(link - 1, 0)]
    is_forward = previous > rank
    (from, to) = if is_forward { (rank + 1, previous + 1) } else { (previous, rank + 1) }
    grown =
      earlier.partition_point(each => each < to) - earlier.partition_point(each => each < from)
    rest = long - (to - from) * short_size - 2 * grown - Int(link == break_at)
    operations[rank] = Operation { opcode: :jump, operand: u32(if is_forward { to } else { from }) }
    extents[rank].end = if is_forward { -rest } else { rest }
    earlier.insert(earlier.partition_point(each => each < rank), rank)
  }

  found = distances(find(operations, []), extents, [0; kind_count])
  for link, rank in chain {
    expect number.size(found[rank], 0) == short_size + if link < break_at { 2 } else { 0 }
  }
}

test "a chain of any shape grows up to its break, and no further" (seed: u64) {
  var rng = random.new(seed)
  count = 1 + rng.below(500)
  chain = chain_of(edit rng, count, 1 + rng.below(1 << rng.below(10)), rng.below(2) == 0)
  expect_chain_settles(chain, rng.below(count + 1))
}

// Measuring every branch again for each turn in these chains would pass a test's limit on steps.
test "a long chain that keeps turning settles in good time, whatever its branches' reach" {
  var rng = random.new(1)
  count = 120_000
  chain = chain_of(edit rng, count, each(4, 300, count), each(false, true))
  expect_chain_settles(chain, count - 100)
}
