# Reviews
Bugs 1 to 4 have since been fixed, and the owner has settled every question below as built.

## 2027-01-08, at e6828dc
Two bugs, both in the size of a packed image. No wrong result, stall, refusal or panic was found.

**Tried,** from a project that imports the package:
- 6,000 generated programs of 0 to 1,500 instructions, with edge operands, many ties, odd label names and `max_values` from 0 to 32. They made 64,000 runs in each encoding, with and without a label, on machines of every bus width and with limits down to 0. A separate interpreter, decoder and timing model agreed on every result, fault, stall, table report and bit count.
- Rings of states, tied values, all-distinct values and random calls, up to 560,000 instructions. No encoding took over 2.1 s.
- One image run from 300 tasks, a builder that's used again after `finish`, README.md's examples and table, test/largest.stet and slow/largest_packed.stet. All were right.

### Bugs
W is 1073876992.

**1. The commonest constant is left out of the push table, though it plainly pays.**
- **Input:** "push v, set 0" for each v, and then halt. The values are 0 250 times, then W + 100 to W + 179 once each, and then W to W + 31, five times over. Call `Image.packed(program)`.
- **Right answer:** 0 is listed. It's over half of the pushes, and listing it in place of W + 31 gives 759 bytes. README.md allows a choice that isn't the best, but says that "values that plainly pay are found".
- **What it did:** 1,046 bytes, which is 38% more, and 0 isn't listed. With ten *more* "push 0, set 0", it lists 0 and the image shrinks to 761 bytes.
- **It also happens with room in the table.** Take 0 100 times, W + 1 to W + 90 once each, and W three times, with `max_values: 1`. There's no push table, and the image is 776 bytes. With `max_values: 2` it lists just one value, 0, and is 443 bytes.

**2. A call table is kept that makes the image larger, and calls' number code doesn't fit the distances that are written.**
- **Input:** 32 groups, each of "call h" four times, "push W, push W, ret", and then the group's own label h on "ret". Call `Image.packed(program)`.
- **Right answer:** no call table. Without it, and with the code for calls' distances derived again (order 3), the package's own writer gives 1,202 bits, or 151 bytes. NOTES.md's rule 8 says that I never pay for such a table, and it judges a saving with "the codes derived again". I take that to include the number code, as it does for push, get and set.
- **What it did:** 1,499 bits, or 188 bytes, with a call table of 32 routines. It reports that the table occupies 491 bits and saves 516, when keeping it costs 297 bits.
- **Escaped calls show it too.** Take 200 groups of "call h, push W, set W, call common, ret", each with its own label h on "ret", and at the end the label common on "ret". NOTES.md says that the number code of escaped operands is fitted to them. Each escaped call goes 3 bits, which order 3 writes in 4 bits, but it's written with order 6, in 7. The image is 351 bytes, and with order 3 it's 275. Among the generated programs, 4 in 10 of those with a call table had such a misfit, which cost up to 5% of the image.

### For the owner to decide
These gaps are documented, and look deliberate.
- **Should a stack limit that's too large be refused?** `Machine { max_stack_depth: 1 << 40 }`, meant as "no limit", ends the caller's whole program with "out of memory". A limit of 2^30 ran at once.
- **Should the reported size mention what else a real core needs?** It leaves out a fixed-width image's operand width, a start address and table for each handler, and the memory that the tables are loaded into (16 KB for opcodes, on the host). Someone who's sizing a chip has to add those.
- **Are tables worth trying in pairs?** It seems not. Of 227 generated programs, 19 had a smaller dense image two changes away, by 1.5% at most.

## 2027-01-08, a second review, at 54e1430
Two more bugs, numbered on from those above, which are still open. No wrong result or panic was found.

**Tried,** where the first review didn't look:
- Proving and releasing a program that imports the package, and releasing the package itself.
- 3,000 programs made of repeated phrases, at every `max_values`, against a separate model of an image's size that can also fit the number codes again. It agreed to the bit on the single-table, dense and default packed images, except for 7 packed ones, which all have tied values that could take either of two code lengths.
- Packing 1,500 state machines of 28,000 instructions, with up to 32 values for each opcode. None took over 0.3 s.
- A run from each of 200,000 labels, recursion 5 million deep, and 2^24 instructions with 8 million labels and far jumps, in all four encodings. Also a run of 4.3 billion instructions, fixed and dense. All were right. The largest took 36 s dense and 40 s packed, in under 2 GB.

### Bugs
**3. A program that adds the package as README.md says can't be proved or released.**
- **Input:** in a new project, `stet add DIR local/bitcore`, with either of README.md's examples as src/main.stet. Run `stet release`. This was with stet 20270105-b000e3838.
- **Right answer:** a release. SPEC.md asks for "a package that other programs import".
- **What it did:** after about a minute, "release: FAILED: the claim at deps/local.bitcore/src/bit_writer.stet:53 isn't proved", and nothing is built. It's stuck at src/branches.stet:30 (`routines.size <= 1 << 48`) and src/header.stet:100 (an index that has to fit in an Int). `stet prove` fails too, with or without `--thorough`, and so does the release of a program that only uses `Image.fixed_width`.
- **What passes:** that project's `stet build` and `stet prove deps`, and the package's own `stet release`. So does the first example's release if the sources are copied into the project and imported by path, which is a way round it. The toolchain may share the blame, but no check in this project shows the failure.

**4. Jumps' number code doesn't fit their distances, even in a dense image, so an extra table can be kept that doesn't pay.** This is like bug 2, and reads "the codes derived again" the same way, but needs no call or operand table. The right sizes are from the package's own writer, and those images give the same results.
- **Input:** 100 groups, each with its own label a on "jump_if_not_zero a, dup, dup, jump_if_not_zero a, dup, dup". Call `Image.dense(program)`.
- **Right answer:** no table after dup, by SPEC.md and NOTES.md's rule 3. Without it, and with the jumps' code derived again (order 4), the image is 1,851 bits, or 232 bytes. With it, the best order gives 1,968 bits.
- **What it did:** 1,968 bits, or 246 bytes. It reports that the table occupies 33 bits and saves 116, when keeping it costs 117. By the model, 43 of the 2,396 generated dense images with extra tables had such a table.
- **The misfit alone can cost more.** Take 200 groups of "get 0, jump_if_zero e, push 1073876992, set 1", each followed by its own label e. Packed, each jump goes 0 bits, and that's written in 6 bits where 1 would do. The image is 193 bytes, and with order 0 it's 68. With "dup, jump_if_zero e, over, add, negate", the dense image is 135 bytes where 60 would do. Mixed code loses far less: the demo's controller loses 2 bits.

### For the owner to decide
- **Should a table have to save a whole byte?** Savings are judged in bits. In 15 of the 3,000 programs, the packed image had an operand table, which a decoder has to hold, and just as many bytes as the dense one.
- **May a higher `max_values` give a larger image?** It did for 15 of the 3,000, by up to 5% (54 bytes at 9, and 57 at 32). README.md allows a choice that isn't the best, but someone who's sizing a decoder may be surprised.
