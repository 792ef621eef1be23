# Notes

## Open questions
- **Is an operation "common" if it's often written, or often run?** Taken as often written, since the aim is the smallest program. A rare opcode in a hot loop keeps its long code.
- **How wide is the fixed-width form?** Taken as the narrowest word that holds every instruction of that program, so that the comparison doesn't flatter the coded form.
- **What does a table's saving count?** Taken as the whole image, against the image with that one table left out and the others kept. So it includes the changes to the base table and to jump distances.
- **What is a stall?** SPEC.md gives no instruction set and no timing, so both are invented. README.md describes them. A long code is taken from the buffer whole. Taking it a part each cycle would change the cycles by a few percent, either way, with a small buffer and a slow decoder.
- **Should a huge stack limit mean no limit?** Taken as the size of a real stack, which is allocated before the run. Stacks that grew would allow it, but a run could no longer be checked to allocate nothing.
- **Is it worth trying tables in pairs?** Taken as no, so they're added and removed one at a time, and a smaller image that needs two changes at once can be missed. Pairs would save a few bytes on some odd programs, and take about 15 times as long.

## Rules that must always hold
1. My program gives the same results coded as in fixed-width form, even when it faults.
2. An instruction decodes the same way whether I jump to it, return to it or fall into it.
3. I never pay for an extra table that doesn't save more bits than it occupies.
4. The size that I'm told is all that the processor needs, tables included.
5. My program runs from its bits, and is never expanded in memory.
6. Within a table, a commoner opcode never has a longer code than a rarer one.
7. The stalls that I'm told are those that the documented timing gives.

## Other rules
- No opcode's code is longer than 8 bits. The only opcode in a table takes none.
- A table that exactly breaks even is left out.
- A fixed-width image's size leaves out its operand width, which such a core has wired in.
- A label that nothing jumps to or calls costs no bits. Unreachable code is kept.
- Dividing the lowest word by -1 wraps, and its remainder is 0.
- A halt counts as an instruction. One that faults doesn't, but the stalls of decoding it do.
- Arguments that don't fit on the stack stop the run with `:stack_overflow`.
- An image can only be made from a program. Its bytes can be read, but not changed or loaded back.
