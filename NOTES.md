# Notes

## Open questions
- **Can a correction make the code longer?** SPEC.md says that patched code keeps its addresses, so
  here a correction only overwrites words. A longer fix has to jump to unused words in the image.
- **Should a patch set be refused while the machine is partway through the code that it changes?**
  It isn't. The machine carries on from the same address, as if its ROM had been swapped. Only the
  caller knows which points in its firmware are safe, so it chooses when to install.
- **Is spare memory or time the scarcer?** The planner saves spare memory. It doesn't know which
  code runs most, so another plan that fits might add fewer cycles.
- **May two diversions share spare words?** They don't, even if they hold the same words. So the same
  fix in two places takes twice the memory, and may be refused where sharing would have made it fit.
  Rule 4 is taken to be about plans in which each diversion has its own words.

## Rules that must always hold
1. Patched firmware computes just what the corrected image would, and sees the same addresses. Only
   its timing differs.
2. A plan never needs more comparators or spare memory than the chip has, or a longer diversion.
3. A patch set takes effect all at once, between two instructions. If it's refused, nothing changes.
4. Corrections that can be made to fit are never turned away, and no spare memory is wasted on them.
5. A plan never goes into a chip that has different firmware.
6. The outputs, spare memory and added cycles that I'm told of are exact, however often I pause.

## Other rules
- Corrections may come in any order, and may overlap where they agree. If two disagree, or one goes
  past the image's end, all of them are refused.
- A word that's "corrected" to what it already was needs no comparator.
- A diversion never wraps round from address 0xffff to 0, though an instruction can.
- Inputs wait in order until they're read, and there's no limit on how many.
- Patch sets don't add up. To keep earlier corrections, include them in the new plan.
- A plan that was made for other hardware is accepted if it fits this chip.
- An instruction that halts, faults or waits for input has no effect and takes no cycles. The next run
  tries it again, so a patch can revive a machine that has stopped.
- A run that reaches its limit of instructions is `paused`, even if the next one would halt.
- A program can't read the cycle count, so timing can't change what it computes.
- A caller's own mistakes panic: a number outside a `Hardware` field's range, a register above 15, or
  an `n` for a one-word instruction. Check numbers from outside with `ComparatorCount.of` and the like.
