# Notes

## Open questions
1. If an addition would make the image too long, which insertion is named? The ticket keeps other answers
   as before, so it's still the one that would pass the end if all of the code went in order of address.
   That may be an installed one, though it's the new code that has no room.
2. A change of length is reported after a jump to a second moved instruction, but such an addition has no
   finished image in which to look for one. I took the image that it would have if the installed code kept
   its order and shifted to fit, so that's what `jump_at` counts in.

## Rules that must always hold
1. Patched firmware computes just what the corrected image would, and sees the same addresses. Only
   its timing differs. After a patch in service, that's from the state that the machine was in. The
   corrected image includes any insertions, here and below.
2. A plan never needs more comparators or spare memory than the chip has, or a longer diversion.
3. A patch set takes effect all at once, between two instructions. If it's refused, nothing changes.
4. Valid corrections and insertions that can be made to fit are never turned away, and no spare memory
   is wasted on them, in any layout. That's among plans for that layout whose diversions neither share
   spare words nor wrap round.
5. A plan never goes into a chip that has different firmware.
6. The outputs, spare memory and added cycles that I'm told of are exact, however often I pause.
7. Unless I force it, no install or addition changes a correction or an insertion that the machine is
   partway through, or changes or removes added code that the machine is in. An install that fits the
   chip and its firmware is refused for nothing else. Forcing skips no other check.
8. An encoded instruction never carries a register that it doesn't use, other than 0.
9. In any layout, inserted code runs whenever its address is reached, and moved code sees its original
   addresses. Within the limits that README.md gives, inserting only `nop`s changes nothing that the
   firmware sends or leaves in registers or RAM.
10. An addition loses no earlier fix, except for the words that it overrules.
11. A refused addition changes nothing.
12. No added correction runs into an installed insertion's address and changes the word there.
13. An addition, even a forced one, never changes where an installed insertion's own words are, or what
    they are.

## Other rules
- Corrections may come in any order, and may overlap where they agree. If two disagree, or one goes
  past the image's end, all of them are refused. Only an addition's may disagree with installed ones, and
  then the new word wins.
- A correction only overwrites words of the original image, and never added code. A longer fix takes
  an insertion.
- An insertion may have no words. Its instructions are moved all the same.
- Marks may come in any order, and a word that's marked twice gets the address added once.
- Two insertions at one address would move the same word, so they're refused even if they're equal.
- If several insertions are at fault, the refusal names the first by address, and of two that overlap,
  the later by address and then by position. So if a new insertion overlaps an installed one, the installed
  one is named, unless the new one's address is higher.
- A second moved instruction that's `here` ranks as an illegal one does, even if nothing goes back to it.
- A jump to a second moved instruction is reported only if nothing else is wrong, other than a change of
  length. Its `jump_at` is the lowest pair that leads to the named insertion, even if another's is lower.
- In a finished image of just 65,536 words, the last word and word 0 aren't adjacent when looking for a
  jump to a second moved instruction.
- The planner saves spare memory rather than time. To save one spare word, it will divert a busy loop.
- Diversions don't share spare words, so the same fix in two places takes twice the memory.
- A diversion doesn't wrap round from 0xffff to 0, so a change at each end of a full ROM takes two
  comparators.
- A word that's "corrected" to what it already was needs no comparator.
- Inputs wait in order until they're read, and there's no limit on how many.
- An install replaces the whole patch set. An addition keeps it, and plans the whole afresh for the
  machine's own hardware, even if nothing is added.
- A plan keeps its corrections and insertions as they were given, apart from words that an addition has
  overruled. So two plans with the same registers and spare words may guard different addresses, and are
  equal only if those lists are too.
- An addition drops nothing from a plan's lists, not even a correction that's repeated, wholly overruled
  or put back to the original. So a correction is still guarded as a whole once some of it is overruled.
- In the install check, a plan's corrections take in only that plan's added code, and not the other plan's.
- An install that's refused for several reasons reports different firmware first, then too little
  hardware, and then a correction that's under way.
- A plan that was made for other hardware is accepted if it fits this chip.
- An instruction that halts, faults or waits for input has no effect and takes no cycles. The next run
  tries it again, so a patch can revive a machine that has stopped.
- A run that reaches its limit of instructions is `paused`, even if the next one would halt.
- A program can't read the cycle count, so timing can't change what it computes.
- A caller's own mistakes panic: a number outside a `Hardware` field's range, a register above 15,
  or anything but 0 for a register that the instruction doesn't use or for a one-word instruction's
  `n`. Check numbers from outside with `ComparatorCount.of`, `op.registers_used` and the like.
- An `n` that's left out is 0. So `Op.call.encode(8)` is a call to 0 that links in register 8, and
  isn't taken for a mistake.
