import /tests/helpers { images_of }

fn countdown() -> Program {
  var code = Builder.new()
  code.label("again")
  code.emit([:push(1), :subtract, :dup, :jump_if_not_zero("again")])
  code.finish()
}

test "the fixed-width form, worked by hand" {
  // The words are 00000_10, 01011_00, 00101_00, 11011_00 and 11110_00.
  fixed = Image.fixed_width(countdown())
  expect fixed.bytes() == [0b0000010_0, 0b101100_00, 0b10100_110, 0b1100_1111, 0b000_00000]
  expect fixed.bits == Bits { opcodes: 25, operands: 10 }

  run = fixed.run([3])
  expect run.results == Results { stack: [0], memory: [], instructions: 13 }
  expect run.stalls == Stalls { jump: 3 } and run.cycles() == 16
}

test "the three coded forms of a tiny program are the same" {
  for image in images_of(countdown())[1..] {
    expect image.bytes() == [0xaa, 0x9a, 0xcb, 0x6d, 0xe8, 0x02, 0xb3, 0x3a, 0xde]
    expect image.bits == Bits { tables: 50, opcodes: 12, operands: 10, markers: 0 }

    run = image.run([3])
    expect run.results == Results { stack: [0], memory: [], instructions: 13 }
    expect run.cycles() == 16
  }
}

test "a program with nothing emitted is one halt" {
  images = images_of(Builder.new().finish())
  expect images[0].bytes() == [0xf0]
  for image in images[1..] {
    expect image.bytes() == [0xaa, 0xa9, 0xe0] and image.bits == Bits { tables: 21 }
  }

  for image in images {
    run = image.run()
    expect run.results.instructions == 1 and run.cycles() == 2
  }
}

fn program_of(instructions: [Instruction]) -> Program {
  var code = Builder.new()
  code.emit(instructions)
  code.finish()
}

fn stop_of(image: Image) -> Stopped {
  _ = image.run() catch stopped { return stopped }
  panic("the run should have stopped")
}

test "a fault says why the run stopped, and keeps its state" {
  stopped = stop_of(Image.fixed_width(countdown()))
  expect "{stopped}" == "stopped after 1 instruction: the stack had too few words"
  expect stopped.outcome.results.stack == [1]
}

test "dividing by zero leaves both words on the stack" {
  for image in images_of(program_of([:push(1), :push(0), :divide])) {
    stopped = stop_of(image)
    expect "{stopped}" == "stopped after 2 instructions: a divisor was zero"
    expect stopped.outcome.results.stack == [1, 0]
  }
}

test "the default machine's stack holds 256 words" {
  for image in images_of(program_of(List.filled(256, Instruction.push(7)))) {
    expect image.run().results
      == Results { stack: List.filled(256, i32(7)), memory: [], instructions: 257 }
  }

  for image in images_of(program_of(List.filled(257, Instruction.push(7)))) {
    expect "{stop_of(image)}"
      == "stopped after 256 instructions: the stack would pass the machine's max_stack_depth"
  }
}

test "the default machine allows 256 nested calls" {
  var code = Builder.new()
  code.label("f")
  code.emit([:call("f")])
  for image in images_of(code.finish()) {
    stopped = stop_of(image)
    expect "{stopped}"
      == "stopped after 256 instructions: calls would pass the machine's max_call_depth"
    expect stopped.outcome.stalls.jump == 257
  }
}

fn refusal_of(step: fn() fails BuildError) -> Text {
  step() catch error { return "{error}" }
  panic("the builder should have refused")
}

test "a builder says what's wrong with a label, and can then go on" {
  var code = Builder.new()
  code.emit([:push(1)])
  code.label("a")
  code.emit([:push(2)])
  expect refusal_of(() => code.label("a")) == "the label a is placed twice"

  code.emit([:call("b"), :halt])
  expect refusal_of(() => { _ = code.finish() }) == "the label b is used but never placed"

  code.label("b")
  code.emit([:negate, :ret])
  for image in images_of(code.finish()) {
    expect image.run_from("a").results == Results { stack: [-2], memory: [], instructions: 5 }
  }
}

test "a finished program doesn't change as its builder goes on" {
  var code = Builder.new()
  code.emit([:push(1)])
  first = code.finish()
  code.emit([:push(2), :add])
  second = code.finish()
  for image in images_of(first) {
    expect image.run().results == Results { stack: [1], memory: [], instructions: 2 }
  }

  for image in images_of(second) {
    expect image.run().results == Results { stack: [3], memory: [], instructions: 4 }
  }
}
