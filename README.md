# bitcore
What would the densest instruction encoding cost your firmware in speed? Build a program by calls, and bitcore gives its commonest opcodes the shortest codes, with separate tables for what follows different opcodes. An invented processor then runs those bits through a small refill buffer, jumping to bit addresses. You get the results, the stalls, and the size with the tables included.

## Using it
Add this folder to your project with `stet add DIR local/bitcore`.

```stet
import local/bitcore { Builder, Image, Machine }

fn main() {
  // Adds n + (n - 1) + … + 1 to the word at address 0.
  var code = Builder.new()
  code.label("again")
  code.emit([:dup, :get(0), :add, :set(0)])
  code.emit([:push(1), :subtract, :dup, :jump_if_not_zero("again")])

  image = Image.dense(code.finish())
  outcome = image.run([100], memory: [0], machine: Machine { bus_bits: 8 })
  Console.print("sum {outcome.results.memory[0]}, {image.bytes().size} bytes")
  Console.print("{outcome.cycles()} cycles, {outcome.stalls.total()} of them stalls")
}
```

| Call | What it does |
|-|-|
| `code.emit(instructions)`, `code.label(name)` | Adds instructions, or names the next one. |
| `code.finish()` | Resolves the labels, and adds a halt if the program could run past its end. A program has at most 2^24 instructions, so that a jump's distance fits in a word. |
| `Image.dense(program)` | Codes it with every extra table that pays for itself. |
| `Image.single_table(program)` | Codes it with only the base table. |
| `Image.fixed_width(program)` | Gives each instruction 5 bits of opcode, and room for the program's widest operand. |
| `image.bytes()`, `image.bits` | The whole image, and how many bits go to tables, opcodes, operands and markers. |
| `image.base_table`, `image.extra_tables` | The codes, and what each extra table occupies and saves. |
| `image.run(arguments, memory, machine)` | Runs to a halt, and returns the stack, memory, instruction count and stalls. On a fault it fails with `Stopped`, which has the same so far. |

The processor is a 32-bit stack machine, whose 31 instructions are listed in [src/instruction.stet](src/instruction.stet). By default a `Machine` allows 256 words of stack, 256 nested calls and a billion instructions. Both stacks are allocated in full, so a limit that's too large for the host ends your program. [src/layout.stet](src/layout.stet) gives the image's format.

## The demo
`stet build demo/main.stet -o tmp/demo && tmp/demo` compares the encodings on three programs, and prints one's tables. This is its controller of 2,767 instructions:

                  bytes  refill    jump  long code  rejoin   cycles  on an 8-bit bus
    fixed width   5,880  13,104  38,003          0       0  353,425          668,545
    single table  2,869       0  38,003    102,494       0  442,815          449,114
    dense         2,434   1,300  38,003          0       0  341,621          344,922

A tiny program can be larger when it's coded, since it still carries a base table.

bench/main.stet times the package itself. On one Xeon core it runs 100 to 190 million coded instructions a second. `Image.dense` takes about 40 ms for 56,000 instructions, and 23 s for 16.7 million. Repetitive code in which the branches keep lengthening each other has taken up to 30 times as long for its size.

## Timing
An instruction takes one cycle. At the start of each cycle, the buffer gets one aligned word of `bus_bits` (16 by default) if that fits within `buffer_bits` (32). Loading the tables and switching between them are free. Each stall is one more cycle:

| Stall | When |
|-|-|
| `refill` | The decoder has used all that's in the buffer, and waits for another word. |
| `jump` | A taken jump, a call, a return or the start empties the buffer, and fetches the word that the target is in. |
| `long_code` | Once for each further `decode_bits` (4) of a code, or part of that. These cycles come after the whole code has been taken from the buffer, and before its operand is. Fixed-width opcodes never stall this way. |
| `rejoin` | The decoder reads a marker. |

Markers are how an instruction decodes the same however it's reached. Every target of a jump or a call is coded with the base table. If the opcode before it has a table of its own, a marker between them switches back to the base one. A return selects the table that follows `call`, as falling through would.

## What's proved, and what isn't
**Proved,** for every program and machine. These cover the calls that return a result or a fault. That encoding and running never panic or hang is only tested.
- **Results match.** All three encodings give the same stack, memory, instruction count and fault. They're those of the unencoded program, as [src/meaning.stet](src/meaning.stet) defines them. Which opcode stands for each instruction is only tested.
- **A finished program has the instructions that you emitted,** in order, and at most a halt more. Each branch leads to the instruction that followed its label. `finish` accepts any program of fewer than 2^24 instructions whose labels are all placed.
- **An instruction decodes the same way** whether it's reached by a jump, a call, a return or falling through ([src/decoder.stet](src/decoder.stet)). Each branch lands on its target's first bit, and each operand, opcode and stored table reads back as it was written.
- **Each extra table pays.** Written without any one of them, the image that `Image.dense` returns would be longer, by that table's `saved_bits` less its `occupied_bits`. No one more table would make it shorter, and it's never longer than with a single table.
- **The size is all that's needed.** `image.bits.total()` counts from the first bit of the tables to the last bit of the last instruction, and every table in the bytes is reported.
- **A commoner opcode never has a longer code** in a table, going by the counts that the table is derived from. Counting a program's opcodes is only tested.

**Checked by the compiler: a run doesn't expand the program.** `Image.run` allocates its stacks first, without the image. Loading the tables, making the decoder and executing then allocate nothing, and no other part of a run may open a refill buffer. That wouldn't stop new code that read the bytes some other way. It doesn't count the host's stack either, where the decoder's lookup arrays take the same 16 KB for every program.

**Checked whenever an image is made:** each table leaves no code unused and has one for every opcode that's written with it, and each distance fits in a word. The proofs rely on those checks, which would panic. The number of bytes is also checked against the reported bits.

**Only tested,** against separate plain models, on generated programs from one instruction to thousands of mixed ones with far calls and jumps:
- Each instruction computes what [src/instruction.stet](src/instruction.stet) says, on edge values too.
- The stalls match those of a front end that reads the image's bytes a bit at a time.
- The tables fit how often each opcode is written, and the bits are rightly split among tables, opcodes, operands and markers. That includes each table's `occupied_bits`.
- Distances' codes grow only until they fit, and long chains of branches that lengthen each other are encoded in good time.
- For generated counts, no code of up to 8 bits would be shorter in total.

test/largest.stet also runs a program of the largest size in each encoding.
