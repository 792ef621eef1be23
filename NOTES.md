# Notes

## Open questions
None.

## Rules that must always hold
1. My program gives the same results coded as in fixed-width form, even when it faults.
2. An instruction decodes the same way whether I jump to it, return to it or fall into it.
3. I never pay for an extra table that doesn't save more bits than it occupies.
4. The size that I'm told is all that the processor needs, tables included.
5. My program runs from its bits, and is never expanded in memory.
6. Within a table, a commoner opcode or operand never has a longer code than a rarer one. An escape counts like a value.
7. The stalls that I'm told are those that the documented timing gives.
8. I never pay for an operand table, or a value in one, that doesn't make my image smaller, and a packed image is never larger than the dense one.
9. Every rule that must hold of a dense image holds of a packed one.
10. A run from a label begins with the instruction that the label names, and counts no instruction or stall from before it.
11. A program that imports the package as README.md says can be proved and released.
12. I never pay for a table, or a value in one, if my image would be as small without it once all of its codes are derived again. The saving that I'm told is measured against that image.
13. Fitting the number codes again to my image's own distances never makes it shorter.

## Other rules
- An opcode or an operand is common if it's often written, however often it's run.
- The fixed-width form uses the narrowest word that holds every instruction of that program.
- A saving counts the whole image, against the image with that one table or value left out, the others kept and the codes derived again. So it includes the changes to the base table, to the distances of jumps and calls, and to their number codes.
- Tables and values are tried one at a time, and needn't be tried in pairs. The choice needn't be the best possible.
- A table or a value that exactly breaks even is left out.
- No code is longer than 8 bits. The only code in a table takes none.
- A long code is taken from the buffer whole.
- Each of push, get, set and call may have one operand table in a packed image. Jumps keep their distances.
- For call, a value is a routine, wherever it's called from. Two labels on one instruction are one routine.
- An operand that isn't listed is written as an escape code, and then in the ordinary way. A table that lists all of its opcode's operands has no escape.
- The number code of escaped operands is fitted to just those that are escaped.
- I can set the most values that one table may list, from 0 to 32, which is the default. The escape doesn't count.
- With no operand table, a packed image is the dense one, byte for byte. The processor learns from the bytes alone which tables there are.
- An operand's code stalls once for each further `decode_bits` of it, or part of that, before any escaped operand is taken. Looking up a value is free.
- A stack limit is a real stack's size, which is allocated before the run.
- A fixed-width image's size leaves out its operand width, which such a core has wired in.
- A label that nothing jumps to or calls costs no bits. Unreachable code is kept.
- Dividing the lowest word by -1 wraps, and its remainder is 0.
- A halt counts as an instruction. One that faults doesn't, but the stalls of decoding it do.
- Arguments that don't fit on the stack stop the run with `:stack_overflow`.
- I can start a run at any label, in any encoding, even one that nothing jumps to or calls. No call is in progress, and starting costs one jump stall.
- In a run from a label, a ret with no call to go back to ends the run. It counts as an instruction, and costs no jump stall. With no label, it's a fault.
- A label after my last instruction names the halt that `finish` added, if it added one. Otherwise a run from it is refused, just as one from an unknown name is. A refusal gives the name, isn't a fault, and comes before the arguments are looked at.
- Where to start is given to the processor with the run, as a bit address and, in a coded image, the table to decode with. Neither those nor the names are in program memory, or in the size that I'm told.
- An image can only be made from a program. Its bytes can be read, but not changed or loaded back.
