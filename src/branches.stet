// Works out how far each jump and call goes, in bits from its own end.
//
// A longer distance has a longer code, which lengthens the other branches that pass over it. So the
// codes start at no size, and grow until they all fit.

import ./number { Orders, zigzag }
import ./opcode { Opcode }
import ./program { Operation }

// `index` and `target` count operations. `target_rank` is how many branches come before the target.
pub data Branch { opcode: Opcode, index: Size, target: Size, target_rank: Size }

pub fn find(operations: [Operation]) -> List<Branch> {
  var indexes = List<Size>()
  for index, operation in operations {
    if operation.opcode.operand is :target { indexes.push(index) }
  }

  indexes.map(index => {
    target = operations[index].operand
    target_rank = indexes.partition_point(other => other < target)
    Branch { opcode: operations[index].opcode, index, target, target_rank }
  })
}

// Where an operation would start and end if distances took no room. A marker lies between the end
// of one operation and the start of the next.
pub data Extent { start: Int, end: Int }

// Returns each branch's zigzagged distance.
pub fn distances(branches: [Branch], extents: [Extent], orders: Orders) -> List<u32> {
  var found = List.filled(branches.size, u32(0)), sizes = List.filled(branches.size, 0)

  // The difference of two offsets is the size of the codes between them, once a sweep has passed
  // both. Each branch is measured by the sweep that reaches its target first, so a long chain in
  // which each one lengthens the next settles in one sweep.
  var offsets = List.filled(branches.size + 1, 0)
  loop {
    total_before = sizes.sum()
    for rank, branch in branches {
      if branch.target <= branch.index {
        found[rank] = branch.distance(extents, offsets, offsets[rank] + sizes[rank])
        sizes[rank] = number.size(found[rank], orders[Int(branch.opcode)])
      }

      offsets[rank + 1] = offsets[rank] + sizes[rank]
    }

    for rank, branch in reverse branches {
      if branch.target > branch.index {
        found[rank] = branch.distance(extents, offsets, offsets[rank + 1])
        sizes[rank] = number.size(found[rank], orders[Int(branch.opcode)])
      }

      offsets[rank] = offsets[rank + 1] - sizes[rank]
    }

    if sizes.sum() == total_before { return found }
  }
}

fn Branch.distance(self, extents: [Extent], offsets: [Int], end_offset: Int) -> u32 {
  from = extents[@index].end + end_offset
  to = extents[@target].start + offsets[@target_rank]
  zigzag(i32(to - from))
}
