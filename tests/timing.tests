// A plain front end, which reads an image's bytes one bit at a time and times itself as README.md
// says. It checks both the stalls and the image's format, and calls none of the package's decoding.

import bitcore { Image, Instruction, Machine, Opcode, Stalls }
import random
import ./firmware
import ./model { Step }
import ./sources

// The buffer holds the bits from `position` up to `fetched`.
type FrontEnd {
  bytes: [u8],
  machine: Machine,
  position: Int = 0,
  fetched: Int = 0,
  stalls: Stalls = Stalls {},
}

fn FrontEnd.cycle(edit self) {
  if @fetched + @machine.bus_bits - @position <= @machine.buffer_bits {
    @fetched += @machine.bus_bits
  }
}

fn FrontEnd.jump(edit self, address: Int) {
  @position = address
  @fetched = (address / @machine.bus_bits + 1) * @machine.bus_bits
  @stalls.jump += 1
}

fn FrontEnd.bits(edit self, count: Int) -> Int {
  var value = 0
  for _ in 0..count {
    if @position == @fetched {
      @fetched += @machine.bus_bits
      @stalls.refill += 1
    }

    value = 2 * value + ((Int(@bytes[@position / 8]) >> (7 - @position % 8)) & 1)
    @position += 1
  }

  value
}

fn FrontEnd.number(edit self, order: Int) -> Int {
  var width = order, first = 0
  while @bits(1) == 0 {
    first += 1 << width
    width += 1
  }

  first + @bits(width)
}

// Finds an opcode by its code's length and value.
type Table = Map<(Int, Int), Opcode>

fn FrontEnd.read_table(edit self) -> Table {
  var codes: Table = Map(), length = 0, code = 0
  while code < 1 << length {
    while @bits(1) == 1 { (length, code) = (length + 1, 2 * code) }
    codes[(length, code)] = Opcode.all[@bits(5)]
    code += 1
  }

  codes
}

fn FrontEnd.opcode(edit self, codes: Table) -> Opcode {
  @cycle()
  var length = 0, code = 0
  while not codes.has((length, code)) { (length, code) = (length + 1, 2 * code + @bits(1)) }
  for _ in 1..length.ceil_div(@machine.decode_bits) {
    @cycle()
    @stalls.long_code += 1
  }

  codes.get((length, code)) else panic("the loop found this code")
}

fn signed(number: Int) -> Int {
  if number % 2 == 0 { number / 2 } else { -(number + 1) / 2 }
}

fn coded_stalls(image: Image, steps: [Step], machine: Machine) -> Stalls {
  var front = FrontEnd { bytes: image.bytes(), machine }
  var orders = Map<Opcode, Int>(), extra = Map<Opcode, Table>()
  for opcode in [Opcode.push, :get, :set, :jump, :jump_if_zero, :jump_if_not_zero, :call] {
    orders[opcode] = front.number(1)
  }

  base = front.read_table()
  while front.bits(1) == 1 {
    start = front.position - 1
    owner = Opcode.all[front.bits(5)]
    extra[owner] = front.read_table()
    expect image.extra_tables[extra.size - 1].occupied_bits == front.position - start
  }

  expect image.bits.tables == front.position

  front.stalls = Stalls {}
  front.jump(front.position)
  var previous: Opcode = :rejoin, returns = List<Int>()
  for step in steps {
    var opcode = front.opcode(extra.get(previous) else base)
    if opcode is :rejoin {
      front.stalls.rejoin += 1
      opcode = front.opcode(base)
    }

    expect opcode == sources.opcode_of(step.instruction)
    operand = if orders.get(opcode) is some(order) { front.number(order) } else { 0 }
    match step.instruction {
      :push(value) => expect signed(operand) == value
      :get(address) | :set(address) => expect operand == address
      else => {}
    }

    previous = opcode
    if step.has_jumped and opcode is :ret {
      front.jump(returns.pop() else panic("the model returned"))
      previous = :call
    } else if step.has_jumped {
      if opcode is :call { returns.push(front.position) }
      front.jump(front.position + signed(operand))
      previous = :rejoin
    }
  }

  front.stalls
}

fn fixed_stalls(bytes: [u8], word_bits: Int, steps: [Step], machine: Machine) -> Stalls {
  var front = FrontEnd { bytes, machine }, returns = List<Int>()
  front.jump(0)
  for step in steps {
    front.cycle()
    opcode = Opcode.all[front.bits(5)]
    operand = front.bits(word_bits - 5)
    if step.has_jumped and opcode is :ret {
      front.jump(returns.pop() else panic("the model returned"))
    } else if step.has_jumped {
      if opcode is :call { returns.push(front.position) }
      front.jump(operand * word_bits)
    }
  }

  front.stalls
}

fn reported_stalls(image: Image, arguments: [i32], memory: [i32], machine: Machine) -> Stalls {
  outcome = image.run(arguments, memory, machine) catch stopped { stopped.outcome }
  outcome.stalls
}

fn expect_plain_stalls(source: [Instruction], arguments: [i32], machine: Machine) {
  var steps = List<Step>()
  memory = List.filled(sources.memory_words, i32(1))
  _ = model.run_recording(source, arguments, memory, machine, edit steps)

  program = sources.build(source)
  for image in [Image.single_table(program), Image.dense(program)] {
    expect reported_stalls(image, arguments, memory, machine) == coded_stalls(image, steps, machine)
  }

  fixed = Image.fixed_width(program)
  expected = fixed_stalls(fixed.bytes(), fixed.bits.total() / source.size, steps, machine)
  expect reported_stalls(fixed, arguments, memory, machine) == expected
}

test "stalls agree with a plain front end on any machine" (seed: u64) {
  var rng = random.new(seed)
  size = 1 + rng.below(400)
  source = sources.generate(edit rng, size)
  machine = sources.machine(edit rng)
  expect_plain_stalls(source, List.filled_by(100, _ => sources.word(edit rng)), machine)
}

test "stalls agree with a plain front end on programs of firmware's size" (seed: u64) {
  var rng = random.new(seed)
  sample = firmware.generate(edit rng)
  expect_plain_stalls(sample.source, sample.arguments, sample.machine)
}

// The generated tests would show little if their programs all faulted at once, or had one table.
test "generated programs often run long, and through markers" {
  var rng = random.new(1), long_runs = 0, runs_with_markers = 0
  for _ in 0..100 {
    image = Image.dense(sources.build(sources.generate(edit rng, 200)))
    arguments = List.filled_by(100, _ => sources.word(edit rng))
    memory = List.filled(sources.memory_words, i32(1))
    outcome = image.run(arguments, memory, sources.machine(edit rng)) catch stopped {
      stopped.outcome
    }

    long_runs += Int(outcome.results.instructions >= 50)
    runs_with_markers += Int(outcome.stalls.rejoin > 0)
  }

  expect long_runs >= 25
  expect runs_with_markers >= 25
}
