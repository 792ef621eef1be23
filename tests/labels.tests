// Runs that start at a label, worked by hand. Each is made in all four encodings.

import bitcore {
  Builder, Fault, Image, Instruction, Machine, Outcome, Refused, Results, Stalls, Stopped,
}
import ./helpers { five_hundred_calls, images_of }

fn expect_end(outcome: Outcome, stack: [i32], instructions: Size, jumps: Int) {
  expect outcome.results.stack == stack
  expect outcome.results.instructions == instructions and outcome.stalls.jump == jumps
}

// Returns the fault, the stack and the instruction count.
fn stop_from(
  image: Image,
  label: Str,
  arguments: [i32],
  machine: Machine = Machine {},
) -> (Fault, List<i32>, Size) {
  _ = image.run_from(label, arguments, [], machine) catch Stopped(stopped) {
    return (stopped.fault, stopped.outcome.results.stack, stopped.outcome.results.instructions)
  }

  panic("the run should have stopped")
}

fn doubling() -> Builder {
  var code = Builder.new()
  code.emit([:push(3), :call("double"), :halt])
  code.label("double")
  code.emit([:dup, :add, :ret])
  code
}

test "one image runs either a routine or the whole program" {
  images = images_of(doubling().finish())
  expect images.map(image => image.bytes().size) == [6, 10, 10, 10]
  for image in images {
    expect_end(image.run_from("double", [21]), [42], instructions: 3, jumps: 1)
    expect_end(image.run(), [6], instructions: 6, jumps: 3)
  }
}

test "a routine faults without its argument, or with more than the stack holds" {
  for image in images_of(doubling().finish()) {
    expect stop_from(image, "double", []) == (:stack_underflow, [], 0)
    expect stop_from(image, "double", [1, 2], Machine { max_stack_depth: 1 })
      == (:stack_overflow, [1], 0)
  }
}

test "the ret that ends a run counts toward the instruction limit" {
  for image in images_of(doubling().finish()) {
    outcome = image.run_from("double", [21], machine: Machine { max_instructions: 3 })
    expect_end(outcome, [42], instructions: 3, jumps: 1)
    expect stop_from(image, "double", [21], Machine { max_instructions: 2 })
      == (:instruction_limit, [42], 2)
  }
}

test "a run from the top of a loop leaves out what comes before it" {
  var code = Builder.new()
  code.emit([:push(10)])
  code.label("again")
  code.emit([:dup, :get(0), :add, :set(0), :push(1), :subtract, :dup, :jump_if_not_zero("again")])
  for image in images_of(code.finish()) {
    outcome = image.run_from("again", [4], [0])
    expect outcome.results == Results { stack: [0], memory: [10], instructions: 33 }
    expect outcome.stalls.jump == 4
  }
}

test "starting at a routine isn't a call, and its own calls still return" {
  var code = Builder.new()
  code.emit([:call("quad"), :halt])
  code.label("quad")
  code.emit([:call("double"), :call("double"), :ret])
  code.label("double")
  code.emit([:dup, :add, :ret])
  for image in images_of(code.finish()) {
    outcome = image.run_from("quad", [5], machine: Machine { max_call_depth: 1 })
    expect_end(outcome, [20], instructions: 9, jumps: 5)
    expect stop_from(image, "quad", [5], Machine { max_call_depth: 0 }) == (:call_overflow, [5], 0)
  }
}

test "either label starts a routine that the call table lists" {
  images = images_of(five_hundred_calls())
  expect images[2..].map(image => image.bytes().size) == [997, 74]
  for image in images {
    for label in ["a", "b"] {
      expect_end(image.run_from(label, [7]), [8], instructions: 3, jumps: 1)
    }
  }
}

test "a ret with no call ends a run only if it names a label, even the first instruction's" {
  var code = Builder.new()
  code.label("top")
  code.emit([:push(1), :ret])
  for image in images_of(code.finish()) {
    expect_end(image.run_from("top"), [1], instructions: 2, jumps: 1)
    expect image.run() fails Stopped {
      fault: :return_without_call,
      outcome: Outcome { results: Results { instructions: 1, .. }, .. },
    }
  }
}

test "an unknown name is refused, and so is a label that no instruction follows" {
  var code = doubling()
  code.label("end")
  for image in images_of(code.finish()) {
    expect image.run_from("end") fails Refused { label: "end" }
    expect image.run_from("triple") fails Refused { label: "triple" }
    expect image.run_from("", [1], [], Machine { max_stack_depth: 0 }) fails Refused { label: "" }
  }

  expect "{Refused { label: "triple" }}" == "no instruction has the label triple"
}

test "a label at the end names the halt that was added" {
  var code = Builder.new()
  match each(0..3) {
    0 => {}
    1 => code.emit([:dup])
    else => code.emit([:jump("end")])
  }

  code.label("end")
  for image in images_of(code.finish()) {
    expect_end(image.run_from("end", [9]), [9], instructions: 1, jumps: 1)
  }
}

// Nothing calls these, and each follows a ret.
fn handlers(has_labels: Bool) -> Builder {
  var code = Builder.new()
  code.emit([:halt])
  for number in 0..100 {
    if has_labels { code.label("handler {number}") }
    code.emit([:negate, :push(i32(number)), :add, :ret])
  }

  code
}

test "a handler that's coded with an extra table can be started, and its label costs no bits" {
  images = images_of(handlers(has_labels: true).finish())
  expect images[2].extra_tables.any(extra => extra.after is :ret)
  for form, unlabeled in images_of(handlers(has_labels: false).finish()) {
    expect images[form].bytes() == unlabeled.bytes()
    expect_end(images[form].run_from("handler 70", [1]), [69], instructions: 4, jumps: 1)
  }
}

test "a run from a label doesn't read the marker before it" {
  phrase: List<Instruction> = [:dup, :negate, :swap, :drop]
  var code = Builder.new()
  for _ in 0..100 { code.emit(phrase) }

  // All four are targets, so there's a marker whichever of their opcodes get a table.
  for number, instruction in phrase {
    code.label("{number}")
    code.emit([instruction])
  }

  code.emit([:halt, :jump("0"), :jump("1"), :jump("2"), :jump("3")])
  for image in images_of(code.finish())[2..] {
    expect image.run([1]).stalls.rejoin > 0
    for number in 0..4 {
      expect image.run_from("{number}", [1, 2], [], Machine { max_instructions: 1 }) fails Stopped {
        fault: :instruction_limit,
        outcome: Outcome { stalls: Stalls { jump: 1, rejoin: 0, .. }, .. },
      }
    }
  }
}
