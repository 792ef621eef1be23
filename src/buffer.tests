import ./bit_writer { BitWriter }

test "fields are packed from the highest bit" {
  var writer = BitWriter.new()
  writer.write(0b101, 3)
  writer.write(0, 0)
  writer.write(0b1100_111, 7)
  expect writer.bytes == [0b101_1100_1, 0b11_000000] and writer.bit_count == 10
}

test "a field reads the same in sequence and after a jump" (drawn: List<(u32, FieldWidth)>) {
  // The product spreads a small generated number over all 32 bits.
  fields = drawn.map(((seed, width)) => (u32(Int(seed *% 0x9e37_79b9) >> (32 - width)), width))
  var writer = BitWriter.new(), addresses = List<Size>()
  for (value, width) in fields {
    addresses.push(writer.bit_count)
    writer.write(value, width)
  }

  for (bus_bits, buffer_bits) in [(8, 8), (8, 13), (8, 64), (16, 32), (32, 32), (32, 64)] {
    var buffer = Buffer.new(writer.bytes, Machine { bus_bits, buffer_bits })
    for index, (value, width) in fields {
      buffer.tick()
      expect buffer.position() == addresses[index] and buffer.held <= buffer_bits
      expect buffer.read(width) == value
    }

    for index, (value, width) in reverse fields {
      buffer.jump(addresses[index])
      expect buffer.read(width) == value
    }
  }
}

test "a jump stalls once, and a read stalls for each word that it lacks" {
  image: List<u8> = [0x12, 0x34, 0x56, 0x78]
  var buffer = Buffer.new(image, Machine { bus_bits: 8, buffer_bits: 16 })
  buffer.jump(12)
  expect buffer.held == 4
  buffer.tick()
  buffer.tick()  // There's no room for this word.
  expect buffer.held == 12
  expect buffer.read(24) == 0x456780
  expect buffer.jump_stalls == 1 and buffer.refill_stalls == 2
}
