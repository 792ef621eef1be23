// Why a search finds a target's rank, and what it means for a sweep to have settled a branch.

part of branches

proof fn search_finds_rank(
  operations: [Operation],
  routines: Routines,
  indexes: [Size],
  target: Int,
  found: Int,
) {
  require indexes.size == rank_of(operations, routines, operations.size), 0 <= found <= indexes.size
  require every rank, index in indexes {
    is_branch(operations, routines, index) and rank_of(operations, routines, index) == rank
  }

  require found == 0 or indexes[found - 1] < target,
    found == indexes.size or target <= indexes[found]
  claim found == rank_of(operations, routines, target)
  claim every rank, index in indexes { (target <= index) == (found <= rank) }
}

spec fn total(sizes: [Int], count: Int) -> Int {
  if 0 < count <= sizes.size { total(sizes, count - 1) + sizes[count - 1] } else { 0 }
}

spec fn Branch.is_settled(
  self,
  extents: [Extent],
  orders: DistanceOrders,
  sizes: [Int],
  rank: Int,
  distance: u32,
) -> Bool {
  sizes.get(rank) == number.size(distance, orders[@kind])
    and @lands(extents, distance, total(sizes, rank + 1), total(sizes, @target_rank))
}
