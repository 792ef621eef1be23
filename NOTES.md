# Notes

## Open questions
None.

## Rules that must always hold
Each rule about coded images holds of single-table, dense and packed ones alike.

1. My program gives the same results coded as in fixed-width form, even when it faults.
2. An instruction decodes the same way whether I jump to it, return to it or fall into it.
3. Every extra table, operand table and listed value pays for itself: my whole image would be longer with that one left out, the others kept and all of its codes derived again. The saving that I'm told is measured against that image.
4. The size that I'm told is all that the processor needs, tables included.
5. My program runs from its bits, and is never expanded in memory.
6. Within a table, a commoner opcode or operand never has a longer code than a rarer one. An escape counts like a value.
7. The stalls that I'm told are those that the documented timing gives.
8. A packed image is never larger than the dense one.
9. A run from a label begins with the instruction that the label names, and counts no instruction or stall from before it.
10. A program that imports the package as README.md says can be proved and released.
11. Fitting the number codes again to my image's own distances never makes it shorter.

## Other rules
- An opcode or an operand is common if it's often written, however often it's run.
- No code in a table is longer than 8 bits. The only code in a table takes none.
- Two labels on one instruction are one routine.
- The number code of escaped operands is fitted to just those that are escaped.
- The escape doesn't count toward `max_values`.
- The processor learns from the bytes alone which tables there are.
- Unreachable code is kept.
- Dividing the lowest word by -1 wraps, and its remainder is 0.
- A halt counts as an instruction. An instruction that faults doesn't, but the stalls of decoding it do.
- Arguments that don't fit on the stack stop the run with `:stack_overflow`.
- A label after my last instruction names the halt that `finish` added, if it added one.
- A label is refused before the run's arguments are looked at.
- An image can only be made from a program. Its bytes can be read, but not changed or loaded back.
