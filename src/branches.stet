// Works out how far each jump and call goes, in bits from its own end.
//
// A longer distance has a longer code, which lengthens the other branches that pass over it. So the
// codes start at no size, and grow until they all fit.

import ./number { Orders, zigzag }
import ./opcode { Opcode }
import ./program { Operation }

// `index` and `target` count operations. `target_rank` is how many branches come before the target.
pub data Branch { opcode: Opcode, index: Size, target: Size, target_rank: Size }

pub fn find(operations: [Operation]) -> List<Branch> {
  var indexes = List<Size>()
  for index, operation in operations {
    if operation.opcode.operand is :target { indexes.push(index) }
  }

  indexes.map(index => {
    target = operations[index].operand
    target_rank = indexes.partition_point(other => other < target)
    Branch { opcode: operations[index].opcode, index, target, target_rank }
  })
}

// Returns each branch's zigzagged distance. `starts` has the address that each operation, and then
// the program's end, would have if distances took no room.
pub fn distances(branches: [Branch], starts: [Int], orders: Orders) -> List<u32> {
  var found = List.filled(branches.size, u32(0)), sizes = List.filled(branches.size, 0)

  // The difference of two offsets is the size of the codes between them, once a sweep has passed
  // both. Each branch is measured by the sweep that reaches its target first, so a long chain in
  // which each one lengthens the next settles in one sweep.
  var offsets = List.filled(branches.size + 1, 0)
  loop {
    total_before = sizes.sum()
    for rank, branch in branches {
      if branch.target <= branch.index {
        found[rank] = branch.distance(starts, offsets, offsets[rank] + sizes[rank])
        sizes[rank] = number.size(found[rank], orders[Int(branch.opcode)])
      }

      offsets[rank + 1] = offsets[rank] + sizes[rank]
    }

    for rank, branch in reverse branches {
      if branch.target > branch.index {
        found[rank] = branch.distance(starts, offsets, offsets[rank + 1])
        sizes[rank] = number.size(found[rank], orders[Int(branch.opcode)])
      }

      offsets[rank] = offsets[rank + 1] - sizes[rank]
    }

    if sizes.sum() == total_before { return found }
  }
}

fn Branch.distance(self, starts: [Int], offsets: [Int], end_offset: Int) -> u32 {
  zigzag(i32((starts[@target] + offsets[@target_rank]) - (starts[@index + 1] + end_offset)))
}
