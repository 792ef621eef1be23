import ./number { Order, unzigzag }
import ./opcode { opcode_count }

// Each jump is given as its target and the size of its opcode.
fn expect_exact_distances(jumps: [(Int, Int)], order: Order) {
  operations = jumps.map(((target, _)) => Operation { opcode: :jump, operand: u32(target) })
  var starts: List<Int> = [0]
  for index, (_, size) in jumps { starts.push(starts[index] + size) }
  extents = List.filled_by(jumps.size, i => Extent { start: starts[i], end: starts[i + 1] })
  found = distances(find(operations), extents, [order; opcode_count])

  var addresses: List<Int> = [0]
  for index, (_, size) in jumps {
    addresses.push(addresses[index] + size + number.size(found[index], order))
  }

  for index, (target, _) in jumps {
    expect addresses[index + 1] + unzigzag(found[index]) == addresses[target]
  }
}

test "every branch lands on its target" (drawn: List<(u8, u8)>, order: Order) {
  expect_exact_distances(
    drawn.map(((target, size)) => (Int(target) % drawn.size, Int(size))),
    order,
  )
}

test "a long chain in which each branch lengthens the one before it" {
  // A jump over one other goes 14 bits and has a 9-bit code, until that other one grows.
  count = 20_000
  chain = List.filled_by(count, index => (index + 2, 5))
  expect_exact_distances(chain + [(0, 5), (0, 5)], 0)
}
