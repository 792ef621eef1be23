// Worked cases in which tables change how far jumps and calls go, and so which codes suit them.

import bitcore { Image, Instruction, Program, Results }
import ./helpers { images_of, wide_word }
import ./sources

// `group` is given the index of its first instruction.
fn groups(count: Size, group: fn(Int) -> List<Instruction>) -> List<Instruction> {
  var source = List<Instruction>()
  for _ in 0..count { source.append(group(source.size)) }
  source
}

test "an extra table isn't kept if the jumps' code would do better without it" {
  source = groups(100, first => {
    [:jump_if_not_zero("{first}"), :dup, :dup, :jump_if_not_zero("{first}"), :dup, :dup]
  })

  dense = Image.dense(sources.build(source))
  expect dense.extra_tables.all(extra => extra.after is not :dup)
  expect dense.bytes().size <= 232
}

test "a call table isn't kept if the calls' code would do better without it" {
  source = groups(32, first => {
    List.filled(4, Instruction.call("{first + 7}"))
      + [:push(wide_word), :push(wide_word), :ret, :ret]
  })

  packed = Image.packed(sources.build(source))
  expect packed.operand_tables.all(each => each.opcode is not :call)
  expect packed.bytes().size <= 151
}

test "jumps over listed operands get a narrow code" {
  source = groups(200, first => [:get(0), :jump_if_zero("{first + 4}"), :push(wide_word), :set(1)])
  program = sources.build(source + [:halt])
  expect Image.packed(program).bytes().size <= 68

  for image in images_of(program) {
    expect image.run(memory: [1, 0]).results
      == Results { stack: [], memory: [1, wide_word], instructions: 801 }
    taken = image.run(memory: [0, 0])
    expect taken.results == Results { stack: [], memory: [0, 0], instructions: 401 }
    expect taken.stalls.jump == 201
  }
}

test "jumps over opcodes that take no bits get a narrow code" {
  source = groups(200, first => [:dup, :jump_if_zero("{first + 5}"), :over, :add, :negate])
  expect Image.dense(sources.build(source + [:halt])).bytes().size <= 60
}

test "escaped calls get a code that fits their distances in the packed image" {
  source = groups(200, first => [
    :call("{first + 5}"),
    :push(wide_word),
    :set(u32(wide_word)),
    :call("1200"),
    :ret,
    :ret,
  ])
  packed = Image.packed(sources.build(source + [:ret]))
  expect packed.bits.total() == 2_198 and packed.bytes().size == 275
  expect packed.extra_tables.map(each => (each.after, each.occupied_bits, each.saved_bits))
    == [(:push, 12, 808), (:set, 12, 401), (:call, 19, 608)]
  expect packed.operand_tables.map(each => (each.opcode, each.occupied_bits, each.saved_bits))
    == [(:push, 46, 7_411), (:set, 45, 7_209), (:call, 33, 3_788)]
}
