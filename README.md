# bitcore
This package is for firmware authors who have very little program memory, and who wonder what the densest instruction encoding would cost in speed. You build a program by calls, and bitcore encodes it in four ways. An invented 32-bit stack processor then runs each encoding straight from its bits. You get the program's results, its size in bytes and its time in cycles.

An encoded program is called an *image*. Most images begin with *tables*, which give short codes to whatever the program writes most often. An image's size includes its tables.

| Encoding | How it writes a program |
|-|-|
| `Image.fixed_width` | Every instruction has 5 bits of opcode, and room for the program's widest operand. There are no tables. |
| `Image.single_table` | One table, the *base table*, gives the commonest opcodes the shortest codes. |
| `Image.dense` | It adds *extra tables*. Each belongs to one opcode, and codes whichever opcode comes next. If `add` always follows `dup`, it can take no bits there. |
| `Image.packed` | It adds *operand tables* as well, which give short codes to common constants, addresses and called routines. |

An extra table or an operand table is kept only if it *pays*, which means that the whole image would be longer without it. A tiny program can still be smallest in fixed-width form, since the other three always carry a base table.

## Comparing the four encodings
Add this folder to your project with `stet add DIR local/bitcore`, and run this as its src/main.stet.

```stet
import local/bitcore { Builder, Image }

fn main() {
  // Scales and offsets each of 24 readings in memory, as many times as the argument says.
  var code = Builder.new()
  code.label("again")
  for channel in 0..24 {
    code.emit([:get(u32(channel)), :call("scale"), :push(1_000), :add, :set(u32(channel))])
  }

  code.emit([:push(1), :subtract, :dup, :jump_if_not_zero("again"), :halt])
  code.label("scale")
  code.emit([:push(3), :multiply, :push(2), :shift_right, :ret])
  program = code.finish()

  images = [
    ("fixed width", Image.fixed_width(program)),
    ("single table", Image.single_table(program)),
    ("dense", Image.dense(program)),
    ("packed", Image.packed(program)),
  ]

  for (name, image) in images {
    outcome = image.run([10], memory: List.filled(24, i32(0)))
    Console.print("{name}: {image.bytes().size} bytes, {outcome.cycles()} cycles")
  }
}
```

It prints:

```text
fixed width: 260 bytes, 2931 cycles
single table: 170 bytes, 3682 cycles
dense: 137 bytes, 2931 cycles
packed: 72 bytes, 2931 cycles
```

So this program's packed image is less than a third of its fixed-width size, and just as fast. Other programs pay for their bytes in cycles, as the demo below does.

[src/instruction.stet](src/instruction.stet) lists the processor's 31 instructions.

## Timing one routine
Name a routine's or a handler's label, and you get what it costs with the codes of your real image. Any label will do, even one that nothing jumps to or calls.

```stet
import local/bitcore { Builder, Image, Refused, Stopped }

fn main() {
  var code = Builder.new()
  code.emit([:push(3), :call("double"), :halt])
  code.label("double")
  code.emit([:dup, :add, :ret])

  image = Image.packed(code.finish())
  outcome = image.run_from("double", [21]) catch failure {
    match failure {
      Refused(refused) => Log.line("can't start at {refused.label}")
      Stopped(stopped) => Log.line("the firmware faulted: {stopped.fault.name}")
    }

    return
  }

  Console.print("{outcome.results.stack} in {outcome.cycles()} cycles")
}
```

It prints:

```text
[42] in 4 cycles
```

That's three instructions, and the one cycle that any run takes to start. No call is in progress, so a ret with no call to go back to ends the run, and costs no more than any other instruction. With `run`, such a ret is a fault.

A name that the program has no label for is refused, and so is a label that no instruction of the finished program follows. Nothing runs then. The processor is told where to start with each run, so a label that nothing jumps to or calls takes no room in the image.

## The calls
| Call | What it does |
|-|-|
| `code.emit(instructions)`, `code.label(name)` | These add instructions, or name the next one. |
| `code.finish()` | It resolves the labels, and adds a halt if the program could run past its end. |
| `Image.fixed_width(program)`, `Image.single_table(program)`, `Image.dense(program)` | Each makes that image of the program. |
| `Image.packed(program, max_values)` | It makes the packed image. Each operand table lists at most `max_values` values, from 0 to the default of 32. |
| `image.bytes()`, `image.bits` | These give the whole image, and what its bits are spent on. |
| `image.base_table`, `image.extra_tables`, `image.operand_tables` | These give each table's codes, and the bits that an extra table or an operand table occupies and saves. [src/report.stet](src/report.stet) describes their fields. |
| `image.run(arguments, memory, machine)` | It runs to a halt, with the arguments on the stack, and returns the stack, memory, instruction count and lost cycles. On a fault it fails with `Stopped`, which has the same so far. |
| `image.run_from(label, arguments, memory, machine)` | It does the same from a label, and fails with `Refused` if no instruction has that label. |

A `Machine` describes the processor, as in `Machine { bus_bits: 8 }`. By default it allows 256 words of stack, 256 nested calls and a billion instructions.

## Where the cycles go
The processor reads its image through a small *refill buffer*. At the start of each cycle, that gets one aligned word of the machine's `bus_bits` (16 by default), if the word fits within `buffer_bits` (32). The decoder resolves `decode_bits` (4) of a code in each cycle. Loading the tables, switching between them and looking up a value are free.

An instruction has to decode the same way however it's reached, so every target of a jump or a call is coded with the base table. If the opcode before a target has an extra table, the image has a *marker* between them. That's a code that does nothing but switch back to the base table, and jumps land after it. A return selects the table that follows `call`, as falling through would. A run from a label starts after any marker, and is given the table that its first instruction is coded with.

An instruction takes one cycle. Any other cycle is a *stall*, and `outcome.stalls` counts five kinds:

| Stall | When it happens |
|-|-|
| `refill` | The decoder has used all that's in the buffer, and waits for another word. |
| `jump` | A taken jump, a call, a return to a caller or the start of a run empties the buffer, and fetches the word that the target is in. |
| `long_code` | An opcode's code stalls once for each further `decode_bits`, or part of that. These cycles come after the whole code has been taken from the buffer, and before its operand is. Fixed-width opcodes never stall this way. |
| `rejoin` | The decoder reads a marker. |
| `operand_code` | A code from an operand table stalls in the same way as a long opcode's. It's taken whole, when the operand would have been, and these cycles come before anything that follows it is taken. Only a packed image has them. |

`stet build demo/main.stet -o tmp/demo && tmp/demo` compares the four encodings on three programs, and prints one's tables. These are the bytes, stalls and cycles of its controller, which has 2,767 instructions:

                  bytes  refill    jump  long code  rejoin  operand code   cycles  on an 8-bit bus
    fixed width   5,880  13,104  38,003          0       0             0  353,425          668,545
    single table  2,869       0  38,003    102,494       0             0  442,815          449,114
    dense         2,434   1,300  38,003          0       0             0  341,621          344,922
    packed        2,089     100  38,003          0       0        94,513  434,934          435,935

So packing saves 14% of the dense image's bytes, and costs 27% more cycles. Most of the controller's 32 addresses get codes of 5 bits, which is one more than the default decoder resolves in a cycle. Tables are chosen by size alone.

## How the codes are chosen
**Number codes.** In a single-table, dense or packed image, an operand that no table lists is written in a *number code*, which takes more bits for a larger number. Each opcode gets the one of 32 such codes that suits its operands. The number that a jump or a call writes is its *distance*, which is how many bits away its target is. [src/format.stet](src/format.stet) gives the whole format.

**Distances.** A number code and its distances affect each other, so they're *fitted* by working out each in turn. That stops when fitting all the codes once more, to the distances that the image holds, wouldn't make it shorter.

**Operand tables.** In a packed image, each of push, get, set and call may have a table of values, whose codes are written in place of those operands. A call's value is its routine, wherever it's called from, and is reported as the number of its first instruction, counting from 0. An operand that the table doesn't list is written as a code called the *escape*, and then as a number. Jumps keep their distances. The tables count among `bits.tables`, and their codes among `bits.operands`.

**What's tried.** An opcode's table is tried with its n commonest values, and with its n costliest, for every n up to `max_values`. A value's cost is the bits that its uses after the first take in the dense image, and that also breaks ties between equally common values. The best n of each kind is found by the bits of the table and its operands alone. Of those two tables, the one that gives the shorter image is taken, and then any value or table that doesn't pay is removed.

**Savings.** Tables and values are judged one at a time. Each is measured against the image without it, with the others kept and all of that image's codes derived again. The fit of its distances' codes starts from your image's. That's also what a table's `saved_bits` is measured against. A saving is judged in bits, and needn't come to a whole byte.

## What's proved
These hold for every program and machine, whenever the calls return. The proofs don't rule out a panic or a hang, and they say nothing of stalls or cycles.
- **Results match.** All four encodings give the same stack, memory, instruction count and fault. They're those that [src/meaning.stet](src/meaning.stet) defines for the program's opcodes and operands.
- **A run from a label begins with the instruction that the label names.** In all four encodings, it gives the results and fault of the unencoded program started there. It's refused just when no instruction of the finished program has that label. A refusal gives the name, and nothing runs.
- **A finished program has the instructions that you emitted,** in order, and at most a halt more. Each jump and call leads to the instruction that followed its label. `finish` accepts any program of fewer than 2^24 instructions whose labels are all placed.
- **An instruction decodes the same way** whether it's reached by a jump, a call, a return or falling through. Each jump and call lands on its target's first bit, and each opcode, operand and table reads back as it was written.
- **Each extra table and operand table pays.** The image that this package would write without any one of them is longer, by that table's `saved_bits` less its `occupied_bits`. The image that it would write with any one value unlisted is longer too.
- **No one more extra table would shorten** a dense or packed image, and a dense image is never longer than the single-table one.
- **A packed image is never larger than the dense one.** It has fewer bits if it has an operand table, and otherwise the same bytes.
- **One more round of this package's fit** wouldn't make an image shorter.
- **The size is all the program memory that's needed.** `image.bits.total()` counts from the first bit of the tables to the last bit of the last instruction, and every table in the bytes is reported.
- **An opcode, value or escape with a higher count never has a longer code** than one with a lower count in the same table.

## What's checked
**The compiler checks that a run doesn't expand the program.** `Image.run` and `Image.run_from` allocate their stacks first, without the image. Loading the tables, making the decoder and executing then allocate nothing, and no other part of a run may open a refill buffer. That wouldn't stop new code that read the bytes some other way.

**Each image is checked as it's made.** Each table has to leave no code unused, and have one for every opcode or operand that's written with it. Each distance and routine's address has to fit in a word. The proofs rely on those checks, which would panic. The number of bytes is also checked against the reported bits.

## What's only tested
Most of these are tested against separate plain models, on generated programs from one instruction to thousands of mixed ones with far calls and jumps.
- Each instruction gets the right opcode, and computes what [src/instruction.stet](src/instruction.stet) says, on edge values too.
- The stalls match those of a model that reads the image's bytes a bit at a time. For a run from a label, in programs of up to 400 instructions, it finds the start by reading all that comes before.
- The counts that a table is derived from are how often each opcode and operand is written.
- The bits are rightly split among tables, opcodes, operands and markers. That includes each table's `occupied_bits`.
- An operand table's report has the values and codes that are in the bytes.
- An operand table lists at most `max_values` values, and has an escape only if it needs one. In programs of nothing but gets, listing just the values that are written at least so many times, within that limit, never gives a shorter image.
- A round of the fit picks the codes that suit the distances best, whether or not it counts the bits that name each code. This uses programs of up to 200 instructions.
- The image without a table or a value loses nothing else, and its other codes suit it. In programs of up to 200 instructions, each table saves at least what's reported, and each value pays, once a model has fitted the codes without it.
- For generated counts, no code of up to 8 bits would be shorter in total.
- Encoding and running end without a panic, even on a program of the largest size. Distances' codes grow only until they fit, and long chains of jumps that lengthen each other are encoded in good time.

## Limits
- **A program has at most 2^24 instructions,** so that a jump's distance fits in a word.
- **Both stacks are allocated in full** before a run, so a machine's limit that's too large for the host ends your program.
- **The size leaves out** a fixed-width image's operand width, which such a processor has wired in, and where a run from a label starts. Nor does it count the memory that the tables are loaded into. On the host's stack, that takes the same room for every program: 16 KB for opcodes, and 256 entries for each of the four operand tables.
- **An image may not be the smallest possible.** The fit can miss the best number codes. The search can miss an operand table that mixes the two kinds of value, such as a common 0 with a rare but wide constant, or that has a value of neither kind. It can also miss an n that's only better for how it shortens jumps and calls, or tables that only pay together. So a higher `max_values` may now and then give a larger image.
- **Encoding a large program takes time.** On one Xeon core, `Image.dense` takes about 40 ms for 56,000 instructions, and 25 to 30 s for 16.7 million. `Image.packed` measures the whole image again for each value that it lists, and takes about 0.3 s for 56,000 instructions, 3 s for 560,000 and two minutes for 16.7 million. Repetitive code in which the jumps keep lengthening each other has taken up to 30 times as long for its size. A coded image runs at 100 to 190 million instructions a second.

## Working on the package
NOTES.md has the rules that a change has to keep. It also has to pass `stet prove --thorough` and `stet test --thorough --scripts`.

Start reading at [src/image.stet](src/image.stet). To encode a program, packing.stet and selection.stet choose its tables, fitter.stet fits a layout to each choice, and encoder.stet writes the one that wins. To run an image, processor.stet executes what fixed.stet or coded.stet decodes.

| Place | What belongs there |
|-|-|
| x.tests, beside x.stet | These test one module, and can see its private names. bitcore.tests has small cases of the public calls. |
| tests/ | These test the package through its public calls. helpers.tests has what worked cases share, sources.tests and large_sources.tests generate programs, and model.tests is a plain interpreter. |
| test/ | These are programs that `stet test --scripts` builds and runs, for inputs that are too large for a test. largest.stet runs a program of the largest size in each encoding. |
| slow/ | These checks take minutes, so you run them by hand. largest_packed.stet packs a program of nearly the largest size, with four full tables. `slow/importers.sh` proves, releases and runs each example above in a new project, and also a program that makes every call. Run it after changing a claim or a proof, since one can pass here and fail there. |
| demo/, bench/ | The demo has sample firmware, and bench/main.stet times the package itself on that. |
