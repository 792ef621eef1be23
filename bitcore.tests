fn countdown() -> Program {
  var code = Builder.new()
  code.label("again")
  code.emit([:push(1), :subtract, :dup, :jump_if_not_zero("again")])
  code.finish()
}

test "the fixed-width form, worked by hand" {
  // The words are 00000_10, 01011_00, 00101_00, 11011_00 and 11110_00.
  fixed = Image.fixed_width(countdown())
  expect fixed.bytes() == [0b0000010_0, 0b101100_00, 0b10100_110, 0b1100_1111, 0b000_00000]
  expect fixed.bits == Bits { opcodes: 25, operands: 10 }

  run = fixed.run([3])
  expect run.results == Results { stack: [0], memory: [], instructions: 13 }
  expect run.stalls == Stalls { jump: 3 } and run.cycles() == 16
}

test "a fault says why the run stopped, and keeps its state" {
  fixed = Image.fixed_width(countdown())
  _ = fixed.run() catch stopped {
    expect "{stopped}" == "stopped after 1 instruction: the stack had too few words"
    expect stopped.outcome.results.stack == [1]
    return
  }

  panic("the run should have stopped")
}
