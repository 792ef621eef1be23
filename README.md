# bitcore
What would the densest instruction encoding cost your firmware in speed? Build a program by calls, and bitcore gives its commonest opcodes the shortest codes, with separate tables for what follows different opcodes. An invented processor then runs those bits through a small refill buffer, jumping to bit addresses. You get the results, the stalls, and the size with the tables included.

## Using it
Add this folder to your project with `stet add DIR local/bitcore`.

```stet
import local/bitcore { Builder, Image, Machine }

fn main() {
  // Adds n + (n - 1) + … + 1 to the word at address 0.
  var code = Builder.new()
  code.label("again")
  code.emit([:dup, :get(0), :add, :set(0)])
  code.emit([:push(1), :subtract, :dup, :jump_if_not_zero("again")])

  image = Image.dense(code.finish())
  outcome = image.run([100], memory: [0], machine: Machine { bus_bits: 8 })
  Console.print("sum {outcome.results.memory[0]}, {image.bytes().size} bytes")
  Console.print("{outcome.cycles()} cycles, {outcome.stalls.total()} of them stalls")
}
```

| Call | What it does |
|-|-|
| `code.emit(instructions)`, `code.label(name)` | Adds instructions, or names the next one. |
| `code.finish()` | Resolves the labels, and adds a halt if the program could run past its end. A program has at most 2^24 instructions, so that a jump's distance fits in a word. |
| `Image.dense(program)` | Codes it with every extra table that pays for itself. |
| `Image.single_table(program)` | Codes it with only the base table. |
| `Image.fixed_width(program)` | Gives each instruction 5 bits of opcode, and room for the program's widest operand. |
| `image.bytes()`, `image.bits` | The whole image, and how many bits go to tables, opcodes, operands and markers. |
| `image.base_table`, `image.extra_tables` | The codes, and what each extra table occupies and saves. |
| `image.run(arguments, memory, machine)` | Runs to a halt, and returns the stack, memory, instruction count and stalls. On a fault it fails with `Stopped`, which has the same so far. |

The processor is a 32-bit stack machine, whose 31 instructions are listed in [src/instruction.stet](src/instruction.stet). By default a `Machine` allows 256 words of stack, 256 nested calls and a billion instructions. [src/layout.stet](src/layout.stet) gives the image's format.

## The demo
`stet build demo/main.stet -o tmp/demo && tmp/demo` compares the encodings on three programs, and prints one's tables. This is its controller of 2,767 instructions:

                  bytes  refill    jump  long code  rejoin   cycles  on an 8-bit bus
    fixed width   5,880  13,104  38,003          0       0  353,425          668,545
    single table  2,869       0  38,003    102,494       0  442,815          449,114
    dense         2,434   1,300  38,003          0       0  341,621          344,922

A tiny program can be larger when it's coded, since it still carries a base table.

bench/main.stet times the package itself. On one Xeon core it runs 100 to 190 million coded instructions a second. `Image.dense` takes about 40 ms for 56,000 instructions, and 23 s for 16.7 million.

## Timing
An instruction takes one cycle. At the start of each cycle, the buffer gets one aligned word of `bus_bits` (16 by default) if that fits within `buffer_bits` (32). Loading the tables and switching between them are free. Each stall is one more cycle:

| Stall | When |
|-|-|
| `refill` | The decoder has used all that's in the buffer, and waits for another word. |
| `jump` | A taken jump, a call, a return or the start empties the buffer, and fetches the word that the target is in. |
| `long_code` | Once for each further `decode_bits` (4) of a code, or part of that. Fixed-width opcodes never stall this way. |
| `rejoin` | The decoder reads a marker. |

Markers are how an instruction decodes the same however it's reached. Every target of a jump or a call is coded with the base table. If the opcode before it has a table of its own, a marker between them switches back to the base one. A return selects the table that follows `call`, as falling through would.

## What's proved, and what isn't
**Proved,** for calls that return:
- Leaving out any one extra table would make the dense image larger, and adding any one more wouldn't make it smaller. It's never larger than with a single table. These are about sizes as the encoder measures them.
- The table that's chosen for an instruction is the one that the rules above select, whether it's reached by a jump, a return or falling through. That the encoder and the decoder keep to that choice is only tested.
- Loading the tables and executing instructions allocate nothing, so they can't expand the program. The decoder's lookup arrays take the same 16 KB of the host's stack for every program.
- A signed constant or distance can be recovered from the unsigned number that stands for it.

**Checked whenever an image is made:** it has exactly the size that was measured and reported, and each extra table saves more than it occupies.

**Only tested:**
- All three encodings give the same results and faults as a plain interpreter, on generated programs and on edge values for each instruction.
- Every jump, call and return in a generated program decodes what falling through does, with a random choice of tables.
- The stalls match those of a separate front end, which reads only the image's bytes, a bit at a time.
- A commoner opcode never has a longer code in the same table, and no code of up to 8 bits would be shorter in total.
