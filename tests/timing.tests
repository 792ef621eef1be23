// A plain front end, which reads an image's bytes one bit at a time and times itself as README.md
// says. It checks both the stalls and the image's format, and calls none of the package's decoding.

import bitcore { Image, Instruction, Machine, Opcode, OperandTable, Stalls }
import random
import ./large_sources
import ./model { Step }
import ./sources

// The buffer holds the bits from `position` up to `fetched`.
type FrontEnd {
  bytes: [u8],
  machine: Machine,
  position: Int = 0,
  fetched: Int = 0,
  stalls: Stalls = Stalls {},
}

fn FrontEnd.cycle(edit self) {
  if @fetched + @machine.bus_bits - @position <= @machine.buffer_bits {
    @fetched += @machine.bus_bits
  }
}

fn FrontEnd.jump(edit self, address: Int) {
  @position = address
  @fetched = (address / @machine.bus_bits + 1) * @machine.bus_bits
  @stalls.jump += 1
}

fn FrontEnd.bits(edit self, count: Int) -> Int {
  var value = 0
  for _ in 0..count {
    if @position == @fetched {
      @fetched += @machine.bus_bits
      @stalls.refill += 1
    }

    value = 2 * value + ((Int(@bytes[@position / 8]) >> (7 - @position % 8)) & 1)
    @position += 1
  }

  value
}

fn FrontEnd.number(edit self, order: Int) -> Int {
  var width = order, first = 0
  while @bits(1) == 0 {
    first += 1 << width
    width += 1
  }

  first + @bits(width)
}

// Finds a symbol by its code's length and value. It's an opcode's number, an operand or an escape.
type Table = Map<(Int, Int), Int>

const escape = -1

fn FrontEnd.stored_operand(edit self) -> Int {
  match @bits(6) {
    63 => escape
    0 => 0
    width => (1 << (width - 1)) + @bits(width - 1)
  }
}

fn FrontEnd.read_table(edit self, has_operands: Bool = false) -> Table {
  var codes: Table = Map(), length = 0, code = 0
  while code < 1 << length {
    while @bits(1) == 1 { (length, code) = (length + 1, 2 * code) }
    codes[(length, code)] = if has_operands { @stored_operand() } else { @bits(5) }
    code += 1
  }

  codes
}

// Returns a symbol, and how many further cycles its code took.
fn FrontEnd.symbol(edit self, codes: Table) -> (Int, Int) {
  var length = 0, code = 0, further = 0
  while not codes.has((length, code)) { (length, code) = (length + 1, 2 * code + @bits(1)) }
  for _ in 1..length.ceil_div(@machine.decode_bits) {
    @cycle()
    further += 1
  }

  (codes.get((length, code)) else panic("the loop found this code"), further)
}

fn FrontEnd.opcode(edit self, codes: Table) -> Opcode {
  @cycle()
  (symbol, further) = @symbol(codes)
  @stalls.long_code += further
  Opcode.all[symbol]
}

fn FrontEnd.listed_operand(edit self, codes: Table) -> Int {
  (symbol, further) = @symbol(codes)
  @stalls.operand_code += further
  symbol
}

// The caller has to be told of the codes that are in the bytes. A routine is stored as an address.
fn expect_reported(reported: OperandTable, codes: Table) {
  expect codes.size == reported.values.size + Int(reported.escape is not none)
  if reported.escape is some(code) { expect codes[(Int(code.length), Int(code.bits))] == escape }
  for code in reported.values {
    stored = codes[(Int(code.length), Int(code.bits))]
    match reported.opcode {
      :push => expect signed(stored) == code.value
      :call => expect stored != escape
      else => expect stored == code.value
    }
  }
}

fn signed(number: Int) -> Int {
  if number % 2 == 0 { number / 2 } else { -(number + 1) / 2 }
}

// It finds where the run starts by reading through the `skipped` instructions that come before it.
fn coded_stalls(image: Image, skipped: [Step], steps: [Step], machine: Machine) -> Stalls {
  var front = FrontEnd { bytes: image.bytes(), machine }
  var orders = Map<Opcode, Int>(), extra = Map<Opcode, Table>(), operands = Map<Opcode, Table>()
  for opcode in [Opcode.push, :get, :set, :jump, :jump_if_zero, :jump_if_not_zero, :call] {
    orders[opcode] = front.number(1)
  }

  base = front.read_table()
  while front.bits(1) == 1 {
    start = front.position - 1
    owner = Opcode.all[front.bits(5)]
    if owner is :rejoin {
      opcode = [Opcode.push, :get, :set, :call][front.bits(2)]
      reported = image.operand_tables[operands.size]
      operands[opcode] = front.read_table(has_operands: true)
      expect reported.opcode == opcode and reported.occupied_bits == front.position - start
      expect_reported(reported, operands[opcode])
    } else {
      extra[owner] = front.read_table()
      expect image.extra_tables[extra.size - 1].occupied_bits == front.position - start
    }
  }

  code_start = front.position
  expect image.bits.tables == code_start and image.operand_tables.size == operands.size

  var previous: Opcode = :rejoin, returns = List<Int>()
  for count, step in skipped + steps {
    if count == skipped.size {
      var ahead = copy front
      if ahead.opcode(extra.get(previous) else base) is :rejoin {
        (front.position, previous) = (ahead.position, :rejoin)
      }

      front.stalls = Stalls {}
      front.jump(front.position)
    }

    var opcode = front.opcode(extra.get(previous) else base)
    if opcode is :rejoin {
      front.stalls.rejoin += 1
      opcode = front.opcode(base)
    }

    expect opcode == sources.opcode_of(step.instruction)
    listed = if operands.get(opcode) is some(codes) { front.listed_operand(codes) } else { escape }
    operand = if listed == escape and orders.get(opcode) is some(order) {
      front.number(order)
    } else {
      listed
    }

    match step.instruction {
      :push(value) => expect signed(operand) == value
      :get(address) | :set(address) => expect operand == address
      else => {}
    }

    previous = opcode
    if step.has_jumped and opcode is :ret {
      front.jump(returns.pop() else panic("the model returned"))
      previous = :call
    } else if step.has_jumped {
      if opcode is :call { returns.push(front.position) }
      front.jump(
        if listed == escape { front.position + signed(operand) } else { code_start + listed }
      )
      previous = :rejoin
    }
  }

  front.stalls
}

fn fixed_stalls(
  bytes: [u8],
  word_bits: Int,
  first: Int,
  steps: [Step],
  machine: Machine,
) -> Stalls {
  var front = FrontEnd { bytes, machine }, returns = List<Int>()
  front.jump(first * word_bits)
  for step in steps {
    front.cycle()
    opcode = Opcode.all[front.bits(5)]
    operand = front.bits(word_bits - 5)
    if step.has_jumped and opcode is :ret {
      front.jump(returns.pop() else panic("the model returned"))
    } else if step.has_jumped {
      if opcode is :call { returns.push(front.position) }
      front.jump(operand * word_bits)
    }
  }

  front.stalls
}

fn reported_stalls(
  image: Image,
  arguments: [i32],
  memory: [i32],
  machine: Machine,
  label: Str? = none,
) -> Stalls {
  outcome = sources.run(image, label, arguments, memory, machine) catch stopped { stopped.outcome }
  outcome.stalls
}

// Checks a run with no label, and one from each of these.
fn expect_plain_stalls(
  source: [Instruction],
  arguments: [i32],
  machine: Machine,
  labels: [Text] = [],
) {
  memory = List.filled(sources.memory_words, i32(1))
  program = sources.build(source)
  coded = [Image.single_table(program), Image.dense(program), Image.packed(program)]
  fixed = Image.fixed_width(program)
  for number in 0..=labels.size {
    label: Str? = labels.get(number)
    var steps = List<Step>()
    _ = model.run_recording(source, arguments, memory, machine, edit steps, label)

    first = steps[0].index
    skipped = List.filled_by(first, index => Step { index, instruction: source[index] })
    for image in coded {
      expected = coded_stalls(image, skipped, steps, machine)
      expect reported_stalls(image, arguments, memory, machine, label) == expected
    }

    expected = fixed_stalls(fixed.bytes(), fixed.bits.total() / source.size, first, steps, machine)
    expect reported_stalls(fixed, arguments, memory, machine, label) == expected
  }
}

test "stalls agree with a plain front end on any machine" (seed: u64) {
  var rng = random.new(seed)
  size = 1 + rng.below(400)
  source = sources.generate(edit rng, size)
  machine = sources.machine(edit rng)
  expect_plain_stalls(source, List.filled_by(100, _ => sources.word(edit rng)), machine)
}

// Operands' codes are mostly short, so only a slow decoder often stalls on them.
fn slow_machine(edit rng: random.Rng) -> Machine {
  Machine { ..sources.machine(edit rng), decode_bits: 1 + rng.below(2) }
}

test "stalls agree with a plain front end on programs with common operands" (seed: u64) {
  var rng = random.new(seed)
  size = 1 + rng.below(400)
  source = sources.generate_repetitive(edit rng, size)
  for machine in [sources.machine(edit rng), slow_machine(edit rng)] {
    expect_plain_stalls(source, List.filled_by(100, _ => sources.word(edit rng)), machine)
  }
}

test "stalls agree with a plain front end from any label" (seed: u64) {
  var rng = random.new(seed)
  size = 1 + rng.below(400)
  source = sources.generate_repetitive(edit rng, size)
  machine = sources.machine(edit rng)
  labels = List.filled_by(10, _ => "{rng.below(size)}")
  expect_plain_stalls(source, List.filled_by(100, _ => sources.word(edit rng)), machine, labels)
}

test "stalls agree with a plain front end on programs of firmware's size" (seed: u64) {
  var rng = random.new(seed)
  sample = large_sources.generate(edit rng)
  expect_plain_stalls(sample.source, sample.arguments, sample.machine)
}

// The generated tests would show little if their programs all faulted at once, or had one table.
test "generated programs often run long, and through markers" {
  var rng = random.new(1), long_runs = 0, runs_with_markers = 0
  for _ in 0..100 {
    image = Image.dense(sources.build(sources.generate(edit rng, 200)))
    arguments = List.filled_by(100, _ => sources.word(edit rng))
    memory = List.filled(sources.memory_words, i32(1))
    outcome = image.run(arguments, memory, sources.machine(edit rng)) catch stopped {
      stopped.outcome
    }

    long_runs += Int(outcome.results.instructions >= 50)
    runs_with_markers += Int(outcome.stalls.rejoin > 0)
  }

  expect long_runs >= 25
  expect runs_with_markers >= 25
}

test "repetitive programs often have each kind of operand table, and stall on their codes" {
  var rng = random.new(1), kinds = Map<(Opcode, Bool), Int>(), runs_with_stalls = 0
  for _ in 0..100 {
    image = Image.packed(sources.build(sources.generate_repetitive(edit rng, 300)))
    for each in image.operand_tables { kinds.increment((each.opcode, each.escape is none)) }
    arguments = List.filled_by(100, _ => sources.word(edit rng))
    memory = List.filled(sources.memory_words, i32(1))
    stalls = reported_stalls(image, arguments, memory, slow_machine(edit rng))
    runs_with_stalls += Int(stalls.operand_code > 0)
  }

  expect kinds.size == 8
  expect runs_with_stalls >= 25
}
