test "labels resolve in both directions, and only those in use are targets" {
  var code = Builder.new()
  code.label("top")
  code.emit([:jump_if_zero("end")])
  code.label("unused")
  code.emit([:push(-2), :jump("top")])
  code.label("end")
  code.emit([:ret])
  expect code.finish().operations == [
    Operation { opcode: :jump_if_zero, operand: 3, is_target: true },
    Operation { opcode: :push, operand: 3 },
    Operation { opcode: :jump, operand: 0 },
    Operation { opcode: :ret, is_target: true },
  ]
}

fn finished_opcodes(instructions: [Instruction]) -> List<Opcode> {
  var code = Builder.new()
  code.label("top")
  code.emit(instructions)
  code.label("end")
  code.finish().operations.map(each => each.opcode)
}

test "a halt is added only if the program could run past its end" {
  expect finished_opcodes([]) == [:halt]
  expect finished_opcodes([:dup]) == [:dup, :halt]
  expect finished_opcodes([:call("top")]) == [:call, :halt]
  expect finished_opcodes([:jump("end")]) == [:jump, :halt]
  expect finished_opcodes([:jump("top")]) == [:jump]
  expect finished_opcodes([:halt]) == [:halt]
}

test "a label has to be placed exactly once" {
  var code = Builder.new()
  code.label("here")
  expect code.label("here") fails :duplicate_label("here")
  code.emit([:call("there")])
  expect code.finish() fails :unknown_label("there")
}

test "a program keeps the labels that one of its instructions follows" {
  var code = Builder.new()
  code.label("top")
  code.emit([:dup])
  code.label("middle")
  with_added_halt = code.finish()
  code.emit([:ret])
  code.label("end")
  for program in [with_added_halt, code.finish()] {
    expect program.labels.value == Map<Text, Size>.of_pairs([("top", 0), ("middle", 1)])
  }
}
