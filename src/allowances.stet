// A row of numbers. Adding to a whole range of them, or finding one that's negative, takes time in
// proportion to the logarithm of its size.

// A binary tree, in which node n has the children 2n and 2n + 1. A leaf's number is the sum of the
// nodes from the root down to it. The lesser of any two children is 0, so the root has the least
// number, and the zeros lead to it.
pub type Allowances { nodes: List<Int> }

// Every number starts at 0.
pub fn Allowances.new(count: Size) -> Allowances {
  Allowances { nodes: List.filled(2 << count.bit_width(), 0) }
}

fn Allowances.leaf(self, index: Size) -> Size { @nodes.size / 2 + index }

pub fn Allowances.get(self, index: Size) -> Int {
  var node = @leaf(index), sum = 0
  while node > 0 {
    sum += @nodes[node]
    node /= 2
  }

  sum
}

// Adds to each number from `from` up to, but not including, `to`.
pub fn Allowances.add(edit self, from: Size, to: Size, amount: Int) {
  if from >= to { return }
  var first = @leaf(from), last = @leaf(to - 1)
  @nodes[first] += amount
  if last != first { @nodes[last] += amount }

  // Until the two paths meet, each node that hangs between them is wholly in the range.
  while first / 2 != last / 2 {
    if first % 2 == 0 { @nodes[first + 1] += amount }
    if last % 2 == 1 { @nodes[last - 1] += amount }
    (first, last) = (first / 2, last / 2)
    @lift(first)
    @lift(last)
  }

  var node = first / 2
  while node > 0 and @lift(node) != 0 { node /= 2 }
}

// Moves the lesser of a node's children up into it, and returns that amount.
fn Allowances.lift(edit self, node: Size) -> ignorable Int {
  least = min(@nodes[2 * node], @nodes[2 * node + 1])
  @nodes[2 * node] -= least
  @nodes[2 * node + 1] -= least
  @nodes[node] += least
  least
}

// The index of the least number, if that's negative.
pub fn Allowances.find_overdrawn(self) -> Size? {
  if @nodes[1] >= 0 { return none }
  var node = 1
  while node < @leaf(0) { node = 2 * node + Int(@nodes[2 * node] != 0) }
  node - @leaf(0)
}
