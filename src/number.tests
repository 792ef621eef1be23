import ./machine { Machine }

test "codes, worked by hand" {
  var writer = BitWriter.new()
  write(edit writer, 0, 0)
  write(edit writer, 4, 0)
  write(edit writer, 3, 2)
  write(edit writer, 13, 2)
  expect writer.bytes == [0b1_00101_11, 0b1_0010001]
}

test "numbers on both sides of each change in length read back, at every order" {
  for order in 0..=max_order {
    var numbers: List<u32> = [u32.max_value()]
    for width in order..=32 {
      first = (1 << width) - (1 << order)
      numbers.extend([first - 1, first].filter_map(number => u32.of(number)))
    }

    var writer = BitWriter.new()
    for number in numbers { write(edit writer, number, order) }
    for bus_bits in [8, 16, 32] {
      var buffer = Buffer.new(writer.bytes, Machine { bus_bits })
      for number in numbers {
        start = buffer.position()
        expect read(edit buffer, order) == number
        expect buffer.position() - start == size(number, order)
      }
    }
  }
}

test best_order {
  []                => 0
  [0, 0, 0, 1]      => 0
  [9, 12, 15]       => 4
  [u32.max_value()] => 31
}

test "the totals for each order are the sums of the codes' sizes" (drawn: List<(u32, Order)>) {
  numbers =
    drawn.flat_map(((number, shift)) => [number >> shift, ~(number >> shift), ~number >> shift])
  expect sizes_by_order(numbers)
    == List.filled_by(max_order + 1, order => numbers.sum(number => size(number, order)))
}
