// Works out how far each jump and call goes, in bits from its own end.
//
// A longer distance has a longer code, which lengthens the other branches that pass over it. So the
// codes start at their least size, and grow until they all fit.
//
// A call to a routine that the call table lists has no distance, so it isn't a branch here.

part proofs/branches

import ./cascade { Span }
import ./code_table { Codeword }
import ./number { unzigzag, zigzag }
import ./operand_table { Operand, is_listed }
import ./orders { BranchKind, DistanceOrders, kind_of }
import ./program { Operation }

// Most programs settle in a few sweeps, which is far cheaper than following a cascade.
const sweeps_before_cascade = 16

// `index` and `target` count operations. `target_rank` is how many branches come before the target.
pub data Branch { kind: BranchKind, index: Size, target: Size, target_rank: Size }

pub type Routines = [Codeword<Operand>]

// How many branches come before an operation.
pub spec fn rank_of(operations: [Operation], routines: Routines, index: Int) -> Int {
  claim result >= 0

  if index <= 0 { return 0 }
  rank_of(operations, routines, index - 1) + Int(is_branch(operations, routines, index - 1))
}

// This can't call `has_distance`, since a proof's list may be longer than code allows. Only a
// program that imports the package would be refused for that (slow/importers.sh).
pub spec fn is_branch(operations: [Operation], routines: Routines, index: Int) -> Bool {
  Operation { opcode, operand, .. } = operations.get(index) else return false
  opcode.operand is :target
    and not (opcode is :call and routines.any(code => code.symbol == :value(operand)))
}

pub inline fn has_distance(operation: Operation, routines: Routines) -> Bool {
  operation.opcode.operand is :target
    and not (operation.opcode is :call and is_listed(routines, operation.operand))
}

// Whether these are the program's branches, in order.
pub spec fn are_all(branches: [Branch], operations: [Operation], routines: Routines) -> Bool {
  opaque

  branches.size == rank_of(operations, routines, operations.size)
    and (every index in 0..operations.size {
      if is_branch(operations, routines, index) {
        branches.get(rank_of(operations, routines, index)) is some(branch) and branch.index == index
      }
    })
    and every rank, branch in branches {
      is_branch(operations, routines, branch.index)
        and rank_of(operations, routines, branch.index) == rank
        and kind_of(operations[branch.index].opcode) == branch.kind
        and branch.target == operations[branch.index].operand
        and branch.target_rank == rank_of(operations, routines, branch.target)
        and (branch.target <= branch.index) == (branch.target_rank <= rank)
    }
}

pub fn find(operations: [Operation], routines: Routines) -> List<Branch> {
  claim are_all(result, operations, routines)

  var indexes = List<Size>()
  for index, operation in operations {
    invariant indexes.size == rank_of(operations, routines, index)

    if has_distance(operation, routines) { indexes.push(index) }
  }

  indexes.map(index => {
    target = operations[index].operand
    target_rank = indexes.partition_point(other => other < target)
    proof search_finds_rank(operations, routines, indexes, target, target_rank)
    kind = kind_of(operations[index].opcode) else panic("only a jump or a call has a distance")
    Branch { kind, index, target, target_rank }
  })
}

// Where an operation would start and end if distances took no room. A marker lies between the end
// of one operation and the start of the next.
pub data Extent { start: Int, end: Int }

// The bits that the first `count` branches' distances take.
pub spec fn distance_bits(
  branches: [Branch],
  found: [u32],
  orders: DistanceOrders,
  count: Int,
) -> Int {
  if not 0 < count <= min(branches.size, found.size) { return 0 }
  distance_bits(branches, found, orders, count - 1)
    + number.size(found[count - 1], orders[branches[count - 1].kind])
}

// Returns `distance_bits` for each count of branches.
pub fn running_totals(branches: [Branch], found: [u32], orders: DistanceOrders) -> List<Int> {
  claim result.size == branches.size + 1
  claim every count, bits in result { bits == distance_bits(branches, found, orders, count) }

  var totals: List<Int> = [0]
  for rank, branch in branches {
    totals.push(totals[rank] + number.size(found[rank], orders[branch.kind]))
  }

  totals
}

// How many branches come before the operation with this index.
pub fn count_before(branches: [Branch], index: Size) -> Size {
  claim result <= branches.size
  claim result == 0 or branches[result - 1].index < index
  claim result == branches.size or index <= branches[result].index

  branches.partition_point(branch => branch.index < index)
}

// Whether a branch leads to the start of its target, once distances have added these many bits
// before its own end and before that start.
spec fn Branch.lands(
  self,
  extents: [Extent],
  distance: u32,
  added_to_end: Int,
  added_to_target: Int,
) -> Bool {
  max(@index, @target) < extents.size
    and extents[@index].end + added_to_end + unzigzag(distance)
      == extents[@target].start + added_to_target
}

pub spec fn all_land(
  branches: [Branch],
  extents: [Extent],
  orders: DistanceOrders,
  found: [u32],
) -> Bool {
  opaque

  found.size == branches.size and every rank, branch in branches {
    added_to_end = distance_bits(branches, found, orders, rank + 1)
    added_to_target = distance_bits(branches, found, orders, branch.target_rank)
    branch.lands(extents, found[rank], added_to_end, added_to_target)
  }
}

// Returns each branch's zigzagged distance.
pub fn distances(branches: [Branch], extents: [Extent], orders: DistanceOrders) -> List<u32> {
  proved require every rank, branch in branches {
    (branch.target <= branch.index) == (branch.target_rank <= rank)
  }

  claim all_land(branches, extents, orders, result)

  var found = List.filled(branches.size, u32(0))
  var sizes = branches.map(branch => number.size(0, orders[branch.kind]))

  // The difference of two offsets is the size of the codes between them, once a sweep has passed
  // both. Each branch is measured by the sweep that reaches its target first, so a long chain in
  // which each one lengthens the next settles in one sweep, unless it changes direction.
  var offsets = List.filled(branches.size + 1, 0), sweep_count = 0
  loop {
    spec settled = sizes
    var has_changed = false
    for rank, branch in branches {
      invariant has_changed
        or every done in 0..=rank { offsets[done] == offsets[0] + total(settled, done) }
      invariant has_changed or every done in 0..rank {
        branches[done].target > branches[done].index
          or branches[done].is_settled(extents, orders, settled, done, found[done])
      }

      if branch.target <= branch.index {
        found[rank] = branch.distance(extents, offsets, offsets[rank] + sizes[rank])
        size = number.size(found[rank], orders[branch.kind])
        if size != sizes[rank] { (sizes[rank], has_changed) = (size, true) }
      }

      offsets[rank + 1] = offsets[rank] + sizes[rank]
    }

    spec origin = offsets[0]
    for rank, branch in reverse branches {
      invariant has_changed or sizes == settled
      invariant has_changed
        or every other in 0..=branches.size { offsets[other] == origin + total(settled, other) }
      invariant has_changed or every done, other in branches {
        (done < rank and other.target > other.index)
          or other.is_settled(extents, orders, settled, done, found[done])
      }

      if branch.target > branch.index {
        found[rank] = branch.distance(extents, offsets, offsets[rank + 1])
        size = number.size(found[rank], orders[branch.kind])
        if size != sizes[rank] { (sizes[rank], has_changed) = (size, true) }
      }

      offsets[rank] = offsets[rank + 1] - sizes[rank]
    }

    if not has_changed {
      prove every count in 0..=branches.size {
        distance_bits(branches, found, orders, count) == total(settled, count)
      }

      return found
    }

    // A chain that keeps turning would take a sweep for each turn. The next sweep checks these
    // sizes, so only speed and density depend on them.
    sweep_count += 1
    if sweep_count == sweeps_before_cascade {
      cascade.settle(spans_of(branches, extents, offsets, orders), edit sizes)
    }
  }
}

fn spans_of(
  branches: [Branch],
  extents: [Extent],
  offsets: [Int],
  orders: DistanceOrders,
) -> List<Span> {
  List.filled_by(branches.size, rank => {
    branch = branches[rank]
    Span {
      from: min(rank + 1, branch.target_rank),
      to: max(rank + 1, branch.target_rank),
      distance: branch.distance(extents, offsets, offsets[rank + 1]),
      order: orders[branch.kind],
    }
  })
}

fn Branch.distance(self, extents: [Extent], offsets: [Int], end_offset: Int) -> u32 {
  from = extents[@index].end + end_offset
  to = extents[@target].start + offsets[@target_rank]
  zigzag(i32(to - from))
}
