// Makes programs for the other tests. A source's labels are its instructions' indexes.

import bitcore { Builder, Image, Instruction, Machine, Opcode, Outcome, Program, Refused, Stopped }
import random

pub fn build(source: [Instruction]) -> Program {
  var code = Builder.new()
  for index, instruction in source {
    code.label("{index}")
    code.emit([instruction])
  }

  code.finish()
}

// Runs from the label, if there is one.
pub fn run(image: Image, label: Str?, arguments: [i32], memory: [i32], machine: Machine) -> Outcome
    fails Stopped {
  name = label else return image.run(arguments, memory, machine)
  image.run_from(name, arguments, memory, machine) catch Refused(_) {
    panic("each of a source's instructions has a label")
  }
}

// This goes by the instruction's name, so that it doesn't share a mistake with the package.
pub fn opcode_of(instruction: Instruction) -> Opcode {
  text = "{instruction}"
  Opcode.from_name(text.trim_prefix(":").cut('(').0)
    else panic("an opcode has its instruction's name")
}

pub const without_operands: List<Instruction> = [
  :load,
  :store,
  :dup,
  :drop,
  :swap,
  :over,
  :rotate,
  :add,
  :subtract,
  :multiply,
  :divide,
  :remainder,
  :negate,
  :bit_and,
  :bit_or,
  :bit_xor,
  :shift_left,
  :shift_right,
  :shift_right_signed,
  :equal,
  :less,
  :less_unsigned,
  :ret,
  :halt,
]

pub const memory_words = 8

// Repeats a few random phrases, as real code does, so that an opcode says something about the next.
// Jumps and calls lead anywhere, including the middle of a phrase and the place after a call.
pub fn generate(edit rng: random.Rng, size: Int) -> List<Instruction> {
  phrases =
    List.filled_by(1 + rng.below(12), _ => List.filled_by(1 + rng.below(4), _ => rng.below(44)))

  // Most runs would fault at once without a call to return from, and sound addresses and divisors.
  var source: List<Instruction> = [:call("{min(2, size - 1)}"), :call("{rng.below(size)}")]
  while source.size < size {
    for kind in phrases[rng.below(phrases.size)] {
      instruction = instruction_of(kind, edit rng, size)
      if instruction is :load | :store | :divide | :remainder {
        source.push(:push(i32(1 + rng.below(memory_words - 1))))
      }

      source.push(instruction)
    }
  }

  source[..size - 1] + [:halt]
}

// The same kind of program, but most of its operands repeat earlier ones, some far more than
// others.
pub fn generate_repetitive(edit rng: random.Rng, size: Int) -> List<Instruction> {
  var source = generate(edit rng, size), earlier = Map<Opcode, List<Instruction>>()
  rarity = 2 + rng.below(20)
  for edit instruction in source {
    edit others = earlier.get_or_insert(opcode_of(instruction), [])
    if not others.is_empty() and rng.below(rarity) > 0 {
      instruction = copy others[rng.below(others.size)]
    }

    others.push(instruction)
  }

  source
}

// Repeats a few phrases exactly, with jumps and calls that lead nearby. So many distances are the
// same, and a table can change which code suits them all.
pub fn generate_local(edit rng: random.Rng, size: Int) -> List<Instruction> {
  phrases = List.filled_by(1 + rng.below(3), _ => {
    List.filled_by(2 + rng.below(7), _ => (rng.below(12), rng.below(13)))
  })

  var source = List<Instruction>()
  while source.size < size {
    for (kind, operand) in phrases[rng.below(phrases.size)] {
      label = "{(source.size + operand - 6).clamp(0, size - 1)}"
      source.push(match kind {
        0 => :jump(label)
        1 => :jump_if_zero(label)
        2 => :jump_if_not_zero(label)
        3 => :call(label)
        4 => :push(i32(1 << (2 * operand)))
        5 => :get(u32(operand))
        else => without_operands[kind]
      })
    }
  }

  source[..size - 1] + [:halt]
}

fn instruction_of(kind: Int, edit rng: random.Rng, size: Int) -> Instruction {
  label = "{rng.below(size)}"
  match kind {
    0..=5 => :push(word(edit rng))
    6..=7 => :get(u32(rng.below(memory_words)))
    8..=9 => :set(u32(rng.below(memory_words)))
    10 => :jump(label)
    11..=13 => :jump_if_zero(label)
    14..=15 => :jump_if_not_zero(label)
    16..=18 => :call(label)
    19 => :ret
    else => without_operands[kind - 20]
  }
}

// Half of the words are valid addresses, and the rest are of every width and either sign.
pub fn word(edit rng: random.Rng) -> i32 {
  if rng.below(2) == 0 {
    i32(rng.below(memory_words))
  } else {
    i32.wrap(rng.below(1 << 32)) >> rng.below(32)
  }
}

pub fn machine(edit rng: random.Rng) -> Machine {
  bus_bits = 8 << rng.below(3)
  Machine {
    bus_bits,
    buffer_bits: bus_bits + rng.below(65 - bus_bits),
    decode_bits: 1 + rng.below(8),
    max_instructions: 500,
  }
}
