// Writes a bit stream, starting at each byte's highest bit. The last byte is padded with zeros.

pub type FieldWidth = Int where 0 <= it <= 32

pub type BitWriter { pub readonly bytes: List<u8> = [], pub readonly bit_count: Size = 0 }

pub fn BitWriter.new() -> BitWriter { BitWriter {} }

pub fn BitWriter.write(edit self, value: u32, width: FieldWidth) {
  require value.bit_width() <= width

  var left: Int = width
  while left > 0 {
    room = 8 - @bit_count % 8
    if room == 8 { @bytes.push(0) }
    count = min(left, room)
    left -= count
    piece = (Int(value) >> left) & ((1 << count) - 1)
    @bytes[@bit_count / 8] |= u8(piece << (room - count))
    @bit_count += count
  }
}
