// Shows what each encoding saves in memory and costs in cycles, for three sample programs.

import bitcore { Code, CodeLength, Image, Machine, Program }
import unicode
import ./firmware

fn main() {
  compare("Fibonacci", firmware.fibonacci(), 20, [])
  compare("CRC-32", firmware.crc32(), 256, List.filled_by(256, i => i32(i)))

  controller = firmware.controller(500)
  compare("Controller", controller, 100, List.filled_by(firmware.controller_signals, i => i32(i)))
  print_tables(Image.packed(controller))
}

fn compare(title: Str, program: Program, argument: i32, memory: [i32]) {
  images = [
    ("fixed width", Image.fixed_width(program)),
    ("single table", Image.single_table(program)),
    ("dense", Image.dense(program)),
    ("packed", Image.packed(program)),
  ]

  var rows: List<List<Text>> = [
    [
      "", "bytes", "refill", "jump", "long code", "rejoin", "operand code", "cycles",
      "on an 8-bit bus",
    ],
  ]

  for (name, image) in images {
    outcome = image.run([argument], copy memory)
    narrow = image.run([argument], copy memory, Machine { bus_bits: 8 })
    stalls = outcome.stalls
    numbers = [
      image.bytes().size,
      stalls.refill,
      stalls.jump,
      stalls.long_code,
      stalls.rejoin,
      stalls.operand_code,
      outcome.cycles(),
      narrow.cycles(),
    ]
    var row: List<Text> = [name]
    for number in numbers { row.push(number.with_commas()) }
    rows.push(row)
  }

  alignments = List.filled_by(rows[0].size, i => if i == 0 { unicode.Align.left } else { :right })
  Console.print("{title}, {program.instruction_count().with_commas()} instructions")
  Console.print(unicode.format_table(rows, alignments))
}

fn print_tables(image: Image) {
  Console.print("The packed controller's base table\n  {codes_text(image.base_table)}")
  for extra in image.extra_tables {
    Console.print(
      "After {extra.after.name}: occupies {extra.occupied_bits} bits, and saves {extra.saved_bits}"
    )
    Console.print("  {codes_text(extra.codes)}")
  }

  for each in image.operand_tables {
    Console.print(
      "Operands of {each.opcode.name}: occupies {each.occupied_bits} bits, and saves {each.saved_bits}"
    )
    var codes = each.values.map(code => "{code.value}={digits(code.bits, code.length)}")
    if each.escape is some(code) { codes.push("escape={digits(code.bits, code.length)}") }
    Console.print("  {codes.join(" ")}")
  }
}

fn codes_text(codes: [Code]) -> Text {
  codes.map(code => "{code.opcode.name}={digits(code.bits, code.length)}").join(" ")
}

fn digits(bits: u8, length: CodeLength) -> Text {
  if length == 0 { "(no bits)" } else { bits.to_radix(2, length) }
}
