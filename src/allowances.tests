import random

test "allowances agree with a plain list" (seed: u64) {
  var rng = random.new(seed)
  count = rng.below(40)
  var allowances = Allowances.new(count), plain = List.filled(count, 0)
  for _ in 0..100 {
    (from, to, amount) = (rng.below(count + 1), rng.below(count + 1), rng.below(8) - 3)
    allowances.add(from, to, amount)
    for index in from..to { plain[index] += amount }

    expect List.filled_by(count, index => allowances.get(index)) == plain
    expect allowances.find_overdrawn()
      == if plain.any(number => number < 0) { plain.find_min_by(number => number) } else { none }
  }
}
