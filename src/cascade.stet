// Follows a cascade of growing branch codes to its end, in time that's nearly proportional to the
// number of branches, whatever order they lengthen each other in.
//
// A branch's distance has some room to grow before its code does. That room is shared between the
// two ends of its span as allowances, and the branch is only measured again when one is overdrawn.
// By then either its code has grown or half of the room is gone, so that can't happen often.
//
// A span's level is the fewest bits for which an aligned block of 2^level ranks has both its ends.
// So it crosses that block's middle, and a growing code is charged to the end on its own side. The
// ends that it's charged to at each level are then one range, when they're sorted by place.

import ./allowances { Allowances }
import ./number { Order }

// A branch, whose distance includes the codes of those with ranks in `from..to`. That distance is
// zigzagged, so it grows by two for each bit.
pub data Span { from: Size, to: Size, distance: u32, order: Order }

fn Span.level(self) -> Int { (@from ^ @to).bit_width() }

// Sorts ends by their level and then their place. No program has 2^32 branches.
fn key_of(level: Int, place: Size) -> Int { (level << 32) + place }

// `ends` are indexes of allowances. `limit` is what the distance will be once both are used up.
type Account { ends: [Size; 2] = [0, 0], limit: Int, order: Order }

type Cascade {
  accounts: List<Account>,
  // These three have an item for each end, in order of the keys.
  keys: List<Int>,
  ranks: List<Size>,
  allowances: Allowances,
  // The levels that have a span.
  levels: List<Int>,
}

// Grows the sizes of the branches' codes until they all fit, and no further. The spans' distances
// have to be those that the given sizes lead to.
pub fn settle(spans: [Span], edit sizes: [Int]) {
  var cascade = Cascade.new(spans)
  while cascade.allowances.find_overdrawn() is some(end) {
    rank = cascade.ranks[end]
    size = cascade.measure(rank)
    if size > sizes[rank] {
      cascade.charge(rank, 2 * (size - sizes[rank]))
      sizes[rank] = size
    }
  }
}

// Each end starts overdrawn by 1, so that every branch is measured.
fn Cascade.new(spans: [Span]) -> Cascade {
  var ends = List<(Int, Size, Size)>()
  for rank, span in spans {
    for side, place in [span.from, span.to] { ends.push((key_of(span.level(), place), rank, side)) }
  }

  ends.sort_by_int(((key, _, _)) => key)
  var accounts = spans.map(span => Account { limit: Int(span.distance) - 2, order: span.order })
  for end, (_, rank, side) in ends { accounts[rank].ends[side] = end }

  var allowances = Allowances.new(ends.size)
  allowances.add(0, ends.size, -1)
  Cascade {
    accounts,
    keys: ends.map(((key, _, _)) => key),
    ranks: ends.map(((_, rank, _)) => rank),
    allowances,
    levels: Set.of(spans.map(span => span.level())).keys().filter(level => level > 0),
  }
}

// Returns the size of a branch's code, and shares out the room that it has left at that size.
fn Cascade.measure(edit self, rank: Size) -> Int {
  edit account = @accounts[rank]
  unused = [@allowances.get(account.ends[0]), @allowances.get(account.ends[1])]
  distance = u32(account.limit - unused.sum())
  share = number.room(distance, account.order) / 2
  for side, end in account.ends { @allowances.add(end, end + 1, share - unused[side]) }
  account.limit = Int(distance) + 2 * share
  number.size(distance, account.order)
}

// Adds to the distance of every span that includes this rank.
fn Cascade.charge(edit self, rank: Size, amount: Int) {
  for level in @levels {
    block = rank >> level << level
    middle = block + (1 << (level - 1))
    (from, to) = if rank < middle { (block, rank + 1) } else { (rank + 1, block + (1 << level)) }
    @allowances.add(@ends_before(level, from), @ends_before(level, to), -amount)
  }
}

fn Cascade.ends_before(self, level: Int, place: Size) -> Size {
  key = key_of(level, place)
  @keys.partition_point(other => other < key)
}
