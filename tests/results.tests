// Every encoding has to compute what the plain interpreter does, and fault where it does.

import bitcore { Image, Instruction, Machine }
import random
import ./helpers { images_of }
import ./large_sources
import ./model { Ending }
import ./sources

fn ending_of(
  image: Image,
  arguments: [i32],
  memory: [i32],
  machine: Machine,
  label: Str? = none,
) -> Ending {
  outcome = sources.run(image, label, arguments, memory, machine) catch stopped {
    return Ending { results: stopped.outcome.results, fault: stopped.fault }
  }

  Ending { results: outcome.results, fault: none }
}

// Returns the ending that the model and all the encodings agree on.
fn agreed_ending(source: [Instruction], arguments: [i32], machine: Machine = Machine {}) -> Ending {
  memory = List.filled_by(sources.memory_words, i => i32(7 - i))
  expected = model.run(source, arguments, memory, machine)
  for image in images_of(sources.build(source)) {
    expect ending_of(image, arguments, memory, machine) == expected
  }

  expected
}

const edge_words: List<i32> = [i32.min_value(), -7, -1, 0, 1, 2, 31, 32, i32.max_value()]

test "each instruction agrees with the model on edge words, and on short and full stacks" {
  machine = Machine { max_stack_depth: 3 }
  memory: List<i32> = [5, 6]
  var stacks: List<List<i32>> = [[], [1], [2], [1, 0]]
  for a in edge_words {
    for b in edge_words { stacks.push([9, a, b]) }
  }

  with_operands: List<Instruction> = [
    :push(i32.min_value()),
    :push(i32.max_value()),
    :get(1),
    :get(2),
    :get(u32.max_value()),
    :set(1),
    :set(2),
    :jump("2"),
    :jump_if_zero("2"),
    :jump_if_not_zero("2"),
    :call("2"),
  ]

  for instruction in sources.without_operands + with_operands {
    source: List<Instruction> = [instruction, :negate, :halt]
    for image in images_of(sources.build(source)) {
      for stack in stacks {
        expect ending_of(image, stack, memory, machine) == model.run(source, stack, memory, machine)
      }
    }
  }
}

test "generated programs agree with the model on any machine" (seed: u64) {
  var rng = random.new(seed)
  size = 1 + rng.below(400)
  source = sources.generate(edit rng, size)
  machine = sources.machine(edit rng)
  _ = agreed_ending(source, List.filled_by(100, _ => sources.word(edit rng)), machine)
}

test "programs with common operands agree with the model on any machine" (seed: u64) {
  var rng = random.new(seed)
  size = 1 + rng.below(400)
  source = sources.generate_repetitive(edit rng, size)
  machine = sources.machine(edit rng)
  _ = agreed_ending(source, List.filled_by(100, _ => sources.word(edit rng)), machine)
}

test "runs from any label agree with the model on any machine" (seed: u64) {
  var rng = random.new(seed)
  size = 1 + rng.below(400)
  source = sources.generate_repetitive(edit rng, size)
  images = images_of(sources.build(source))
  memory = List.filled_by(sources.memory_words, _ => sources.word(edit rng))
  for _ in 0..10 {
    label = "{rng.below(size)}"
    machine = Machine { ..sources.machine(edit rng), max_call_depth: rng.below(20) }
    count = rng.below(100)
    arguments = List.filled_by(count, _ => sources.word(edit rng))
    expected = model.run(source, arguments, memory, machine, label)
    for image in images {
      expect ending_of(image, arguments, memory, machine, label) == expected
    }
  }
}

test "programs of firmware's size agree with the model" (seed: u64) {
  var rng = random.new(seed)
  sample = large_sources.generate(edit rng)
  expect agreed_ending(sample.source, sample.arguments, sample.machine).fault is none
}

test "each limit allows just what it says" {
  source: List<Instruction> = [:call("1"), :call("2"), :push(1), :halt]
  exact = Machine { max_stack_depth: 1, max_call_depth: 2, max_instructions: 4 }
  expect agreed_ending(source, [], exact).fault is none
  expect agreed_ending(source, [], Machine { ..exact, max_stack_depth: 0 }).fault == :stack_overflow
  expect agreed_ending(source, [], Machine { ..exact, max_call_depth: 1 }).fault == :call_overflow
  expect agreed_ending(source, [], Machine { ..exact, max_instructions: 3 }).fault
    == :instruction_limit
}

test "arguments that don't fit overflow the stack" {
  for image in images_of(sources.build([:halt])) {
    expect ending_of(image, [1, 2], [], Machine { max_stack_depth: 1 }).fault == :stack_overflow
  }
}
