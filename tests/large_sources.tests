// Makes programs of firmware's size: thousands of mixed instructions, in routines that call and
// jump into each other from far away. Each runs to its halt, through nearly all of its code.

import bitcore { Instruction, Machine }
import random
import ./model { Step }
import ./sources

const statements_per_routine = 8

// A routine only leads to those in the next layer, so every run ends.
const layer_count = 3

pub data Sample { source: List<Instruction>, arguments: List<i32>, machine: Machine }

pub fn generate(edit rng: random.Rng) -> Sample {
  routines_per_layer = 20 + rng.below(50)
  Sample {
    source: source_of(edit rng, routines_per_layer),
    arguments: List.filled_by(16, _ => sources.word(edit rng)),
    machine: Machine { ..sources.machine(edit rng), max_instructions: 1_000_000 },
  }
}

fn source_of(edit rng: random.Rng, routines_per_layer: Int) -> List<Instruction> {
  var routines = List.filled_by(layer_count * routines_per_layer, routine => routine)
  var source = routines.map(routine => Instruction.call("{routine}.0")) + [:halt]
  var indexes = Map<Text, Int>()
  rng.shuffle(edit routines)
  for routine in routines {
    next_layer = routine / routines_per_layer + 1
    for statement in 0..statements_per_routine {
      indexes["{routine}.{statement}"] = source.size
      near = "{routine}.{min(statement + 2, statements_per_routine)}"
      other = next_layer * routines_per_layer + rng.below(routines_per_layer)
      far = "{other}.{rng.below(statements_per_routine)}"
      source.extend(phrase(edit rng))
      source.extend(match rng.below(if next_layer < layer_count { 8 } else { 4 }) {
        0 => branch(edit rng, near)
        1..=3 => []
        4..=5 => [:call(far)]
        _ if statement + 1 == statements_per_routine => [:jump(far)]
        else => branch(edit rng, far)
      })
    }

    indexes["{routine}.{statements_per_routine}"] = source.size
    source.push(:ret)
  }

  source.map(instruction => match instruction {
    :jump(name) => :jump("{indexes[name]}")
    :jump_if_zero(name) => :jump_if_zero("{indexes[name]}")
    :jump_if_not_zero(name) => :jump_if_not_zero("{indexes[name]}")
    :call(name) => :call("{indexes[name]}")
    else => instruction
  })
}

// One in four of these is taken.
fn branch(edit rng: random.Rng, label: Str) -> List<Instruction> {
  is_taken = rng.below(4) == 0
  if rng.below(2) == 0 {
    [:push(i32(is_taken)), :jump_if_not_zero(label)]
  } else {
    [:push(i32(not is_taken)), :jump_if_zero(label)]
  }
}

// A few instructions that can't fault, and that leave the stack as deep as it was.
fn phrase(edit rng: random.Rng) -> List<Instruction> {
  choices = sources.without_operands.filter(each => each is not :ret | :halt)
  var instructions = List<Instruction>()
  for _ in 0..1 + rng.below(3) {
    instruction = choices[rng.below(choices.size)]
    if instruction is :load | :store | :divide | :remainder {
      instructions.push(:push(i32(1 + rng.below(sources.memory_words - 1))))
    }

    instructions.push(instruction)
  }

  growth = instructions.sum(stack_growth)
  for _ in 0..growth.abs() {
    address = u32(rng.below(sources.memory_words))
    instructions.push(match rng.below(2) {
      _ if growth > 0 => :set(address)
      0 => :get(address)
      else => :push(sources.word(edit rng))
    })
  }

  instructions
}

fn stack_growth(instruction: Instruction) -> Int {
  match instruction {
    :push(_) | :dup | :over => 1
    :load | :swap | :rotate | :negate => 0
    :store => -2
    else => -1
  }
}

// The tests that use these would show little if they stopped early, or stayed in one place.
test "a sample is large, runs every kind of instruction, and often jumps far" (seed: u64) {
  var rng = random.new(seed), steps = List<Step>()
  Sample { source, arguments, machine } = generate(edit rng)
  memory = List.filled(sources.memory_words, i32(1))
  expect model.run_recording(source, arguments, memory, machine, edit steps).fault is none
  expect source.size >= 2_000
  expect Set.of(steps.map(step => step.index)).size > source.size * 2 / 3
  expect Set.of(steps.map(step => sources.opcode_of(step.instruction))).size == 31

  moves = List.filled_by(steps.size - 1, i => steps[i + 1].index - steps[i].index)
  expect moves.count(move => move > 500) >= 50 and moves.count(move => move < -500) >= 50
}
