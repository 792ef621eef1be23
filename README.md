# bitcore
What would the densest instruction encoding cost your firmware in speed? Build a program by calls, and bitcore gives its commonest opcodes the shortest codes, with separate tables for what follows different opcodes. It can give common operands short codes too. An invented processor then runs those bits through a small refill buffer, jumping to bit addresses. You get the results, the stalls, and the size with the tables included.

## Using it
Add this folder to your project with `stet add DIR local/bitcore`.

```stet
import local/bitcore { Builder, Image, Machine }

fn main() {
  // Adds n + (n - 1) + … + 1 to the word at address 0.
  var code = Builder.new()
  code.label("again")
  code.emit([:dup, :get(0), :add, :set(0)])
  code.emit([:push(1), :subtract, :dup, :jump_if_not_zero("again")])

  image = Image.dense(code.finish())
  outcome = image.run([100], memory: [0], machine: Machine { bus_bits: 8 })
  Console.print("sum {outcome.results.memory[0]}, {image.bytes().size} bytes")
  Console.print("{outcome.cycles()} cycles, {outcome.stalls.total()} of them stalls")
}
```

| Call | What it does |
|-|-|
| `code.emit(instructions)`, `code.label(name)` | Adds instructions, or names the next one. |
| `code.finish()` | Resolves the labels, and adds a halt if the program could run past its end. A program has at most 2^24 instructions, so that a jump's distance fits in a word. |
| `Image.packed(program, max_values)` | Codes its opcodes as `dense` does, and adds operand tables that pay for themselves. Each lists at most `max_values` values, from 0 to the default of 32. |
| `Image.dense(program)` | Codes its opcodes with every extra table that pays for itself. |
| `Image.single_table(program)` | Codes them with only the base table. |
| `Image.fixed_width(program)` | Gives each instruction 5 bits of opcode, and room for the program's widest operand. |
| `image.bytes()`, `image.bits` | The whole image, and how many bits go to tables, opcodes, operands and markers. |
| `image.base_table`, `image.extra_tables` | The codes, and what each extra table occupies and saves. |
| `image.operand_tables` | Each operand table's opcode, values and codes, any escape's code, and what it occupies and saves. A routine is given as the number of its first instruction, counting from 0. |
| `image.run(arguments, memory, machine)` | Runs to a halt, and returns the stack, memory, instruction count and stalls. On a fault it fails with `Stopped`, which has the same so far. |
| `image.run_from(label, arguments, memory, machine)` | Does the same from a label, and also ends at a ret with no call to go back to. It fails with `Refused` if no instruction has that label. |

The processor is a 32-bit stack machine, whose 31 instructions are listed in [src/instruction.stet](src/instruction.stet). By default a `Machine` allows 256 words of stack, 256 nested calls and a billion instructions. Both stacks are allocated in full, so a limit that's too large for the host ends your program. [src/format.stet](src/format.stet) gives the image's format.

## Timing one routine
Name a routine's or a handler's label, and you get what it costs with the codes of your real image. Any label will do, even one that nothing jumps to or calls.

```stet
import local/bitcore { Builder, Image, Refused, Stopped }

fn main() {
  var code = Builder.new()
  code.emit([:push(3), :call("double"), :halt])
  code.label("double")
  code.emit([:dup, :add, :ret])

  image = Image.packed(code.finish())
  outcome = image.run_from("double", [21]) catch failure {
    match failure {
      Refused(refused) => Log.line("can't start at {refused.label}")
      Stopped(stopped) => Log.line("the firmware faulted: {stopped.fault.name}")
    }

    return
  }

  Console.print("{outcome.results.stack} in {outcome.cycles()} cycles")  // [42] in 4 cycles
}
```

The run starts with no call in progress, and that costs one jump stall. The ret that ends it counts as an instruction, but costs no jump stall. With `run`, such a ret is a fault.

A name that the program has no label for is refused, and so is a label that no instruction of the finished program follows. Nothing runs then. The processor is told where to start with each run, so names take no room in the image's bytes.

## Operand tables
In a packed image, each of push, get, set and call may have a table of values, whose codes are written in place of those operands. A call's value is its routine, wherever it's called from. Any other operand is written as an escape code and then as a number, and jumps keep their distances. The tables count among `bits.tables`, and their codes among `bits.operands`. If no table pays, the packed image is the dense one, byte for byte.

**What's tried** as an opcode's table is its n commonest values, and its n costliest, for every n up to `max_values`. A value's cost is the bits that its uses after the first take in the dense image, and that also breaks ties between equally common values. The best n of each kind is found by the bits of the table and its operands alone. Of those two tables, the one that gives the shorter image is taken, and then any value or table that doesn't pay is removed.

**That can miss** a better table that mixes the two kinds, such as a common 0 with a rare but wide constant, or that has a value of neither kind. It can also miss an n that's only better for how it shortens jumps and calls, or tables that only pay together. So a higher `max_values` may now and then give a larger image.

## Distances and savings
In every coded image, each kind of jump has its own number code, and so do calls. These are fitted to the distances that this image writes. A code and its distances affect each other, so the fit may not be the best possible. It stops when fitting all the codes once more, to the distances that the image holds, wouldn't make it shorter.

A table, or a value in one, is judged against the image without it, with all of that image's codes derived again. The fit of its distances' codes starts from your image's. That's also what `saved_bits` is measured against. A saving is judged in bits, and needn't come to a whole byte.

## The demo
`stet build demo/main.stet -o tmp/demo && tmp/demo` compares the four encodings on three programs, and prints one's tables. This is its controller of 2,767 instructions:

                  bytes  refill    jump  long code  rejoin  operand code   cycles  on an 8-bit bus
    fixed width   5,880  13,104  38,003          0       0             0  353,425          668,545
    single table  2,869       0  38,003    102,494       0             0  442,815          449,114
    dense         2,434   1,300  38,003          0       0             0  341,621          344,922
    packed        2,089     100  38,003          0       0        94,513  434,934          435,935

So packing saves 14% of its bytes, and costs 27% more cycles. Most of its 32 addresses get codes of 5 bits, which is one more than the default decoder resolves in a cycle. Tables are chosen by size alone.

A tiny program can be larger when it's coded, since it still carries a base table.

bench/main.stet times the package itself. On one Xeon core it runs 100 to 190 million coded instructions a second. `Image.dense` takes about 40 ms for 56,000 instructions, and 25 to 30 s for 16.7 million. `Image.packed` measures the whole image again for each value that it lists, so its time also grows in proportion to the program: about 0.3 s for 56,000 instructions, 3 s for 560,000 and two minutes for 16.7 million. Repetitive code in which the branches keep lengthening each other has taken up to 30 times as long for its size.

## Timing
An instruction takes one cycle. At the start of each cycle, the buffer gets one aligned word of `bus_bits` (16 by default) if that fits within `buffer_bits` (32). Loading the tables, switching between them and looking up a value are free. Each stall is one more cycle:

| Stall | When |
|-|-|
| `refill` | The decoder has used all that's in the buffer, and waits for another word. |
| `jump` | A taken jump, a call, a return or the start empties the buffer, and fetches the word that the target is in. |
| `long_code` | Once for each further `decode_bits` (4) of an opcode's code, or part of that. These cycles come after the whole code has been taken from the buffer, and before its operand is. Fixed-width opcodes never stall this way. |
| `rejoin` | The decoder reads a marker. |
| `operand_code` | Once for each further `decode_bits` of an operand's code, or part of that. The code is taken whole, when the operand would have been. These cycles come after that, and before an escaped operand is taken. Only a packed image has them. |

Markers are how an instruction decodes the same however it's reached. Every target of a jump or a call is coded with the base table. If the opcode before it has a table of its own, a marker between them switches back to the base one. A return selects the table that follows `call`, as falling through would. A run from a label starts after any marker, and is given the table that its first instruction is coded with.

## What's proved, and what isn't
**Proved,** for every program and machine. The proofs say nothing of stalls or cycles, or of whether encoding or running could panic or hang. Those are only tested.
- **Results match.** All four encodings give the same stack, memory, instruction count and fault. They're those of the unencoded program, as [src/meaning.stet](src/meaning.stet) defines them. Which opcode stands for each instruction is only tested.
- **A run from a label begins with the instruction that the label names.** In all four encodings, it gives the results and fault of the unencoded program started there. It's refused just when no instruction of the finished program has that label. A refusal gives the name, and nothing runs.
- **A finished program has the instructions that you emitted,** in order, and at most a halt more. Each jump and call leads to the instruction that followed its label. `finish` accepts any program of fewer than 2^24 instructions whose labels are all placed.
- **An instruction decodes the same way** whether it's reached by a jump, a call, a return or falling through ([src/decoder.stet](src/decoder.stet)). Each jump and call lands on its target's first bit, and each opcode, operand and table reads back as it was written.
- **Each extra table pays.** A dense or packed image would be longer without any one of them, by that table's `saved_bits` less its `occupied_bits`. No one more extra table would make it shorter, and a dense image is never longer than a single-table one.
- **Each operand table pays, and so does each value in it.** A packed image would be longer without any one operand table, by that table's `saved_bits` less its `occupied_bits`. It would also be longer with any one value unlisted.
- **Fitting the distances' codes once more wouldn't make a coded image shorter.** That a fit picks the codes that suit the distances best is only tested.
- **A packed image is never larger than the dense one.** It has fewer bits if it has an operand table, and otherwise the same bytes.
- **The size is all the program memory that's needed.** `image.bits.total()` counts from the first bit of the tables to the last bit of the last instruction, and every table in the bytes is reported. The size leaves out a fixed-width image's operand width, and where a run from a label starts. The values and codes in an operand table's report are only tested.
- **A commoner opcode, value or escape never has a longer code** than a rarer one in the same table. Counting how often each is written is only tested.

The two rules about paying are proved against the image that this package would write without that table or value. Its distances' codes are proved to be fitted too. That it loses nothing else, and that its other codes suit it, is only tested.

**Checked by the compiler: a run doesn't expand the program.** `Image.run` and `Image.run_from` allocate their stacks first, without the image. Loading the tables, making the decoder and executing then allocate nothing, and no other part of a run may open a refill buffer. That wouldn't stop new code that read the bytes some other way. It doesn't count the host's stack either, where the decoder's lookup arrays take the same room for every program: 16 KB for opcodes, and 256 entries for each of the four operand tables.

**Checked whenever an image is made:** each table leaves no code unused and has one for every opcode or operand that's written with it, and each distance and routine's address fits in a word. The proofs rely on those checks, which would panic. The number of bytes is also checked against the reported bits.

**Only tested,** against separate plain models, on generated programs from one instruction to thousands of mixed ones with far calls and jumps:
- Each instruction computes what [src/instruction.stet](src/instruction.stet) says, on edge values too.
- The stalls match those of a front end that reads the image's bytes a bit at a time. For a run from a label, in programs of up to 400 instructions, it finds the start by reading all that comes before.
- The tables fit how often each opcode and operand is written, and the bits are rightly split among tables, opcodes, operands and markers. That includes each table's `occupied_bits`.
- An operand table lists at most `max_values` values, and has an escape only if it needs one. In programs of nothing but gets, listing just the values that are written at least so many times, within that limit, never gives a shorter image.
- Fitting the distances' codes again never shortens an image, whether or not the fit counts the bits that name each code. Each table saves at least what's reported, and each value pays, once the codes are fitted without it. These use programs of up to 200 instructions.
- Distances' codes grow only until they fit, and long chains of branches that lengthen each other are encoded in good time.
- For generated counts, no code of up to 8 bits would be shorter in total.

test/largest.stet also runs a program of the largest size in each encoding, with and without a label. Two checks take too long for the gate:
- slow/largest_packed.stet packs one with four full tables.
- `slow/importers.sh` proves, releases and runs new projects that add this package, with each example above and with a program that makes every call. Run it after changing a claim or a proof, since one can pass here and fail there.
