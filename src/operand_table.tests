import ./machine { Machine }

test "a stored table, worked by hand" {
  codes = code_table.derive([Operand.value(5), :escape, :value(0)], [4, 1, 1])
  var writer = BitWriter.new()
  code_table.write(edit writer, codes)

  // The rows are 10_000011_01, 10_111111 and 0_000000.
  expect writer.bytes == [0b10_000011, 0b01_10_1111, 0b11_0_00000, 0]
  expect writer.bit_count == 25 and code_table.size(codes) == 25
}

test "a value of any width reads back" {
  width = each(0..=32)
  value = u32(each(leading_one(width), (1 << width) - 1))
  var writer = BitWriter.new()
  Operand.value(value).store(edit writer)
  var buffer = Buffer.new(writer.bytes, Machine { bus_bits: 8 })
  expect Operand.load(edit buffer) == :value(value) and buffer.position() == writer.bit_count
}
