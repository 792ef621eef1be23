import random

// Measures every span again and again, until no size changes.
fn plain_sizes(spans: [Span]) -> List<Int> {
  var sizes = List.filled(spans.size, 0)
  loop {
    next = spans.map(span => {
      number.size(span.distance + u32(2 * sizes[span.from..span.to].sum()), span.order)
    })

    if next == sizes { return sizes }
    sizes = next
  }
}

test "any spans settle at the least sizes that fit" (seed: u64) {
  var rng = random.new(seed)
  count = rng.below(150)
  reach = 1 << rng.below(8)
  spans = List.filled_by(count, _ => {
    from = rng.below(count + 1)
    to = min(from + rng.below(reach + 1), count)
    Span { from, to, distance: u32(rng.below(1 << rng.below(12))), order: rng.below(8) }
  })

  var sizes = List.filled(count, 0)
  settle(spans, edit sizes)
  expect sizes == plain_sizes(spans)
}
