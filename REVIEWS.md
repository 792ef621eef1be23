# Reviews

## 2027-01-08, at e6828dc
Two bugs, both in the size of a packed image. No wrong result, stall, refusal or panic was found.

**Tried,** from a project that imports the package:
- 6,000 generated programs of 0 to 1,500 instructions, with edge operands, many ties, odd label names and `max_values` from 0 to 32. They made 64,000 runs in each encoding, with and without a label, on machines of every bus width and with limits down to 0. A separate interpreter, decoder and timing model agreed on every result, fault, stall, table report and bit count.
- Rings of states, tied values, all-distinct values and random calls, up to 560,000 instructions. No encoding took over 2.1 s.
- One image run from 300 tasks, a builder that's used again after `finish`, README.md's examples and table, test/largest.stet and slow/largest_packed.stet. All were right.

### Bugs
W is 1073876992.

**1. The commonest constant is left out of the push table, though it plainly pays.**
- **Input:** "push v, set 0" for each v, and then halt. The values are 0 250 times, then W + 100 to W + 179 once each, and then W to W + 31, five times over. Call `Image.packed(program)`.
- **Right answer:** 0 is listed. It's over half of the pushes, and listing it in place of W + 31 gives 759 bytes. README.md allows a choice that isn't the best, but says that "values that plainly pay are found".
- **What it did:** 1,046 bytes, which is 38% more, and 0 isn't listed. With ten *more* "push 0, set 0", it lists 0 and the image shrinks to 761 bytes.
- **It also happens with room in the table.** Take 0 100 times, W + 1 to W + 90 once each, and W three times, with `max_values: 1`. There's no push table, and the image is 776 bytes. With `max_values: 2` it lists just one value, 0, and is 443 bytes.

**2. A call table is kept that makes the image larger, and calls' number code doesn't fit the distances that are written.**
- **Input:** 32 groups, each of "call h" four times, "push W, push W, ret", and then the group's own label h on "ret". Call `Image.packed(program)`.
- **Right answer:** no call table. Without it, and with the code for calls' distances derived again (order 3), the package's own writer gives 1,202 bits, or 151 bytes. NOTES.md's rule 8 says that I never pay for such a table, and it judges a saving with "the codes derived again". I take that to include the number code, as it does for push, get and set.
- **What it did:** 1,499 bits, or 188 bytes, with a call table of 32 routines. It reports that the table occupies 491 bits and saves 516, when keeping it costs 297 bits.
- **Escaped calls show it too.** Take 200 groups of "call h, push W, set W, call common, ret", each with its own label h on "ret", and at the end the label common on "ret". NOTES.md says that the number code of escaped operands is fitted to them. Each escaped call goes 3 bits, which order 3 writes in 4 bits, but it's written with order 6, in 7. The image is 351 bytes, and with order 3 it's 275. Among the generated programs, 4 in 10 of those with a call table had such a misfit, which cost up to 5% of the image.

### For the owner to decide
These gaps are documented, and look deliberate.
- **Should a stack limit that's too large be refused?** `Machine { max_stack_depth: 1 << 40 }`, meant as "no limit", ends the caller's whole program with "out of memory". A limit of 2^30 ran at once.
- **Should the reported size mention what else a real core needs?** It leaves out a fixed-width image's operand width, a start address and table for each handler, and the memory that the tables are loaded into (16 KB for opcodes, on the host). Someone who's sizing a chip has to add those.
- **Are tables worth trying in pairs?** It seems not. Of 227 generated programs, 19 had a smaller dense image two changes away, by 1.5% at most.
