// Times encoding and running on the host. The argument is how many rules the controller has.

import bitcore { Image }
import /demo/firmware

const rules_to_run = 30_000_000

fn main() -> u8 {
  rule_count = requested_rules() else {
    Log.line("usage: bench RULES, where RULES is at least 1")
    return 2
  }

  program = firmware.controller(rule_count)
  scans = i32(rules_to_run.ceil_div(rule_count))
  Console.print("{program.instruction_count().with_commas()} instructions")
  measure("fixed width", scans, () => Image.fixed_width(program))
  measure("single table", scans, () => Image.single_table(program))
  measure("dense", scans, () => Image.dense(program))
  measure("packed", scans, () => Image.packed(program))
  0
}

fn requested_rules() -> Size? {
  [argument] = Env.args() else return none
  count = try argument.to_int()
  if count >= 1 { Size.of(count) } else { none }
}

fn measure(name: Str, scans: i32, encode: fn() -> Image) {
  start = Clock.monotonic()
  image = encode()
  encoded = Clock.monotonic()
  outcome = image.run([scans], List.filled_by(firmware.controller_signals, i => i32(i)))
  seconds = (Clock.monotonic() - encoded).float_seconds()
  rate = (F64(outcome.results.instructions) / seconds / 1e6).to_fixed(0)
  size = image.bytes().size.with_commas()
  Console.print("{name}: {size} bytes in {encoded - start}, {rate} million instructions a second")
}
