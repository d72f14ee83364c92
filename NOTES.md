# Notes

## Rules that must always hold
1. Patched firmware computes just what the corrected image would, and sees the same addresses. Only
   its timing differs. After a patch in service, that's from the state that the machine was in. The
   corrected image includes any insertions.
2. A plan never needs more comparators or spare memory than the chip has, or a longer diversion.
3. An install or an addition takes effect all at once, between two instructions. If it's refused, nothing
   changes.
4. Valid corrections and insertions that can be made to fit are never turned away, and no spare memory
   is wasted on them, in any layout. That's among plans for that layout whose diversions neither share
   spare words nor wrap round.
5. A plan never goes into a chip that has different firmware.
6. The outputs, spare memory and added cycles that I'm told of are exact, however often I pause.
7. Unless I force it, no install or addition changes a correction or an insertion that the machine is
   partway through, or changes or removes added code that the machine is in. An install that fits the
   chip and its firmware is refused for nothing else. Forcing skips no other check.
8. An encoded instruction never carries a register that it doesn't use, other than 0.
9. In any layout, inserted code runs whenever its address is reached, and moved code sees its original
   addresses. Within the limits that README.md gives, inserting only `nop`s changes nothing that the
   firmware sends or leaves in registers or RAM.
10. An addition, even a forced one, loses no earlier fix, except for the words that it overrules. It never
    changes where an installed insertion's own words are, or what they are.
11. No added correction runs into an installed insertion's address and changes the word there.

## Other rules

### Corrections and insertions
- Corrections may come in any order, and may overlap where they agree.
- An insertion may have no words. Its instructions are moved all the same.
- The indexes in `local` may come in any order, and a word that's marked twice gets the address added once.
- Two insertions at one address would move the same word, so they're refused even if they're equal.

### Which bad insertion is named
- If several insertions are at fault, the refusal names the first by address, and of two that overlap,
  the later by address and then by position. So if a new insertion overlaps an installed one, the installed
  one is named, unless the new one's address is higher.
- A second moved instruction that's `here` ranks as an illegal one does, even if nothing goes back to it.
- An image that's too long is blamed on the insertion that would pass the end if all of the added code went
  in order of address. In an addition that may be an installed one, though it's the new code that has no room.
- A jump to a second moved instruction is reported only if nothing else is wrong, other than a change of
  length. Its `jump_at` is the lowest pair that leads to the named insertion, even if another's is lower.
- An addition that would be `:resized` has no finished image. A jump to a second moved instruction is looked
  for in the image that it would have if the installed code kept its order and shifted to fit, and `jump_at`
  is an address in that image.
- In a finished image of just 65,536 words, the last word and word 0 aren't adjacent when looking for a
  jump to a second moved instruction.

### Plans
- The planner saves spare memory rather than time. To save one spare word, it will divert a busy loop.
- Diversions don't share spare words, so the same fix in two places takes twice the memory.
- A diversion doesn't wrap round from 0xffff to 0, so a change at each end of a full ROM takes two
  comparators.
- A plan that was made for other hardware is accepted if it fits this chip.
- An addition plans the whole afresh even if nothing is added.
- A plan keeps its corrections and insertions as they were given, apart from words that an addition has
  overruled. So two plans with the same registers and spare words may guard different addresses, and are
  equal only if those lists are too.
- An addition drops nothing from a plan's lists, not even a correction that's repeated, wholly overruled
  or put back to the original. So a correction is still guarded as a whole once some of it is overruled.

### Running
- Inputs wait in order until they're read, and there's no limit on how many.
- An instruction that halts, faults or waits for input has no effect and takes no cycles. The next run
  tries it again, so a patch can revive a machine that has stopped.
- A run that reaches its limit of instructions is `paused`, even if the next one would halt.
- A program can't read the cycle count, so timing can't change what it computes.

### A caller's mistakes
- A caller's own mistakes panic: a number outside a `Hardware` field's range, a register above 15,
  or anything but 0 for a register that the instruction doesn't use or for a one-word instruction's
  `n`. Check numbers from outside with `ComparatorCount.of`, `op.registers_used` and the like.
