# patchrom
A 16-bit processor whose firmware is permanent, and a planner that corrects it anyway. The chip
compares each fetch with a few patch registers. Each one can *substitute* one word, or *divert* a
short range into spare memory. You supply the original bytes and the corrections. The planner decides
which corrections share a diversion, and the machine runs the result.

Add it to a project with `stet add PATH/TO/THIS/FOLDER station/patchrom`, and then:

```stet
import station/patchrom { Correction, Firmware, Hardware, Machine, Op, Plan, assemble }

fn main() {
  // This sends each input plus 1. It should have sent the input's square.
  image = assemble([
    Op.input.encode(1),
    Op.add_n.encode(1, 1, n: 1),
    Op.output.encode(1),
    Op.jump.encode(n: 0),
  ])

  fix = Correction { address: 1, words: Op.multiply.encode(1, 1) + Op.nop.encode() }
  hardware = Hardware { comparators: 1 }

  // Plan, patch and run in one call, with the inputs 3 and 4, for at most 1000 instructions.
  report = patchrom.run(image, [fix], [3, 4], 1000, hardware)
  Console.print("{report.outputs} {report.spare_words_used} {report.added_cycles}")  // [9, 16] 2 4

  // Or patch a machine that's already running.
  firmware = Firmware(image)
  var machine = Machine(firmware, hardware)
  machine.feed([5])
  Console.print("{machine.run(1000).outputs}")  // [6]
  machine.install(Plan(firmware, [fix], hardware))
  machine.feed([5])
  Console.print("{machine.run(1000).outputs}")  // [25]
}
```

demo/main.stet corrects a geothermal wellhead controller, on chips with fewer and fewer comparators.
Build it with `stet build demo/main.stet -o tmp/demo`, and run `tmp/demo`.

| Call | What it does | It fails with |
|-|-|-|
| `Firmware(image)` | Reads an image's bytes | `BadImage` |
| `Plan(firmware, corrections, hardware)` | Chooses the `registers` and the `spare` words, using the least spare memory | `BadCorrection`, or `DoesNotFit`, which says what's needed |
| `Plan.with_insertions(firmware, corrections, insertions, hardware)` | Does so with insertions too | Those, or `BadInsertion` |
| `firmware.corrected(corrections)` | Makes the corrected image, whose `words` you can read | `BadCorrection` |
| `firmware.corrected_with_insertions(corrections, insertions)` | Makes the longer image | That, or `BadInsertion` |
| `Plan.empty(firmware)` | Makes the plan that removes all patches | |
| `machine.install(plan)` | Replaces the whole patch set, before the next instruction | `Refusal` |
| `machine.install(plan, force: true)` | Does so even partway through a correction | `Refusal`, for other firmware or too little hardware |
| `machine.add(corrections)`, `machine.add(corrections, insertions)` | Adds to the installed patches, before the next instruction. It takes `force` too | `BadCorrection`, `BadInsertion`, `DoesNotFit` or `Refusal` |
| `machine.feed(words)` | Queues inputs | |
| `machine.run(max_instructions)` | Carries on, and reports this run's outputs, cycles and added cycles, the spare memory in use and why it stopped | |
| `machine.pc()`, `register(n)`, `ram(address)` | Show the machine's state | |

## Inserting code
A correction can only overwrite. An *insertion* has words to run just before the instruction at an
address, so it needs no room in the firmware. `machine.add` takes them, and each other call that takes
corrections has a twin that does. They may come in any order.

```stet
import station/patchrom { Firmware, Insertion, Op, Plan, assemble }

fn main() {
  // This sends twice each reading, however large.
  image = assemble([
    Op.input.encode(1),           // 0
    Op.set.encode(2, n: 2),       // 1
    Op.multiply.encode(1, 2),     // 3
    Op.add_n.encode(1, 1, n: 0),  // 4
    Op.output.encode(1),          // 6
    Op.jump.encode(n: 0),         // 7
  ])

  // Cap it at 100. The word at index 3 is local, so its 5 counts from the start of these five words,
  // and leads on to the firmware's `output`.
  cap = Insertion {
    address: 6,
    words: Op.set.encode(3, n: 100) + Op.if_less.encode(1, 3, n: 5) + Op.move.encode(1, 3),
    local: [3],
  }

  report = patchrom.run_with_insertions(image, [], [cap], [10, 60], 1000)
  Console.print("{report.outputs} {report.spare_words_used}")  // [20, 100] 5

  // Or read the longer image, or make a plan to install in a machine with the original firmware.
  firmware = Firmware(image)
  Console.print("{firmware.corrected_with_insertions([], [cap]).words.size}")  // 19
  Console.print("{Plan.with_insertions(firmware, [], [cap]).detours[0].added_at}")  // 9
}
```

Corrections apply first, and can't pass the original end. Then, for each insertion in order of address:
- The fewest whole instructions there that fill two words are *moved*. Their first two words become a
  `jump` to the *added code*, and a third stays as it was.
- The added code goes at the image's end. It has your words, the moved instructions, and a `jump` to
  the address after where those were. A plan's `detours` say where each insertion went.
- A moved `here` becomes a `set` of its old address, and a moved `call` becomes a `set` of its old
  return address and a `jump`. Others are copied unchanged.

Every added word counts as changed, even 0, and takes a comparator or spare memory like any other.

Bad corrections are reported first, then bad insertions, and then too little hardware. A `BadInsertion`
refuses the whole set. It has the insertion's `position` in your list, and one of these as its `flaw`.
"Adding a fix" has two more, which only an addition can get.

| Flaw | Why |
|-|-|
| `:illegal_instruction` | A moved instruction is illegal |
| `:past_end` | A moved instruction isn't wholly inside the original image's length |
| `:nothing_follows` | The first is `halt` or `jump_to`, so what follows may not be code |
| `:second_is_here` | Two are moved, and the second is `here`, so the firmware may come back to it |
| `:jump_to_second` | Two are moved, and some two adjacent words of the finished image, even in a table, read as a `jump`, `call` or branch to the second. The refusal's `jump_at` is the first word's address in that image, for the lowest such pair |
| `:overlap` | Two insertions would move the same word |
| `:stray_mark` | An index in `local` isn't that of one of your words |
| `:local_too_far` | A local word exceeds the number of your words |
| `:image_too_large` | The image would exceed 65,536 words |

**Insertions have limits,** and past them even a `nop` may change what the firmware does.
- The package can't see an address that's in the middle of an instruction, whether you insert there or
  the firmware jumps there.
- It can't see a computed jump (`jump_to`) to the second moved instruction, unless that's a `here`.
- Firmware that reads the overwritten words as data sees the `jump`.
- A fetch past the old end may find added code instead of faulting. So firmware that ran off its end may
  loop, and one that read past a table there may send added code as a value. With a `nop` at 1, the demo's
  uncorrected controller opens its valve 256 percent where it used to fault.
- Your words aren't checked as instructions. If they end mid-instruction, the first moved word is taken as
  the operand.
- `:jump_to_second` is cautious, and may refuse a sound insertion. The two words may be a table's, or the first
  may be the address of added code, so even the image's length can decide it.
- An insertion that moves the main loop's `input` leaves an idle machine in added code. It can't be changed
  or removed while the machine waits, and forcing it out can leave the machine faulted. Feed it and install at
  the top of the loop, though that reading still gets the old code.

Your own words share the firmware's registers and RAM, so save any that it still needs.

## Adding a fix
An install replaces the whole patch set. To keep what a machine already has, give `machine.add` just the
new corrections and insertions.

```stet
import station/patchrom { Correction, Firmware, Insertion, Machine, Op, Plan, assemble }

fn main() {
  // This sends twice each reading.
  firmware = Firmware(assemble([
    Op.input.encode(1),           // 0
    Op.set.encode(2, n: 2),       // 1
    Op.multiply.encode(1, 2),     // 3
    Op.add_n.encode(1, 1, n: 0),  // 4
    Op.output.encode(1),          // 6
    Op.jump.encode(n: 0),         // 7
  ]))

  // An earlier fix made it send each reading plus 3.
  plus_three = Correction { address: 1, words: Op.set.encode(2, n: 3) + Op.add.encode(1, 2) }
  var machine = Machine(firmware)
  machine.install(Plan(firmware, [plus_three]))

  // Overrule its 3 with a 5, and send the raw reading first. Its `add` instruction stays.
  echo = Insertion { address: 1, words: Op.output.encode(1) }
  machine.add([Correction { address: 2, words: [5] }], [echo])
  machine.feed([10])
  Console.print("{machine.run(1000).outputs}")  // [10, 15]
}
```

- Where a new correction and an installed one disagree, the new word wins. Every other corrected word
  stays, and so does every installed insertion. Two new corrections that disagree are refused, and so is
  a new insertion that would move the same word as an installed one.
- Each installed insertion's added code starts where it did, so an address in its own words stays good.
  The new insertions' code follows, in order of address.
- Corrections still apply first, so a new one that covers a moved word changes the moved instruction. If
  that would change the length of the added code, and other installed code follows it, it's a `BadInsertion`
  with the flaw `:resized`. That comes after any other, and names the first such insertion by address.
- A new correction that starts before an installed insertion's address, and changes the word there, may
  shift the instructions around it. So that's a `BadInsertion` with the flaw `:correction_runs_in`, which
  comes before any other, and names the first such insertion by address. Each correction counts by itself,
  and is compared with the firmware as the installed corrections leave it, not with the insertion's `jump`.
- The whole is planned afresh for this machine's hardware, so earlier fixes may be regrouped. A word
  that's put back to the original needs no comparator.
- `machine.plan` is then an ordinary plan. Its `corrections` and `insertions` have the new ones first,
  and then the installed ones, and a refusal's positions count the same way. An installed correction
  keeps its address and length, with the new words in place of any that were overruled.
- That plan keeps its layout, in another chip and through later additions. But a plan that's made whole has
  its code in order of address, even if it's made from the same lists, so **installing one can still move
  added code**. `corrected_with_insertions` gives that whole image too, so look in the machine's
  `plan.detours` to see where its code is.
- The plan goes in as any other does, so the check below applies, with its limits. Bad corrections are
  reported first, then bad insertions, too little hardware, and `:inside_correction`. Forcing skips only the
  last. A refused addition changes nothing.

An earlier fix can keep all of its words and still stop working. The top of "What's proved" says how.

## Patching a running machine
A machine carries on from the same address after an install. So the install is refused with
`:inside_correction(pc)` if pc is inside a correction, past its first word, and the chip would read any
word of that correction differently afterward. That goes for the new plan's corrections and for the
installed plan's, however the machine stopped. Each correction counts by itself, over all the words
that you gave, even those that it leaves as they were. To guard a whole routine, give it as one
correction.

An insertion counts as a correction of its moved words. Any correction that covers a word which its
plan moved also takes in that insertion's added code. If pc is anywhere there, even at its first word,
it's partway through the correction, and a change there changes the correction. A word that appears or
disappears is changed. So is added code that moves, as it does if a plan that's made whole has one
insertion more or fewer at a lower address, or resizes one there.

If it's refused, don't just step until it's accepted, since the check has limits. Run on to an address
that you know is safe, such as the top of the main loop, and try again there:

```stet
// Runs until pc is at `safe`, and installs the plan there or not at all. Returns whether it went
// in. What the machine sends in the meantime is added to `outputs`.
fn install_at(edit machine: Machine, plan: Plan, safe: u16, edit outputs: List<u16>) -> Bool {
  // The machine may be in a loop that never gets there, so the steps are limited.
  for _ in 0..1000 {
    if machine.pc() == safe { break }
    report = machine.run(1)
    outputs.extend(report.outputs)
    if report.stop != :paused { break }
  }

  if machine.pc() != safe { return false }
  machine.install(plan) catch :inside_correction(_) { return false }
  true
}
```

A machine that needs input can be fed, and tried again. For one that's stuck inside a correction, use
`machine.install(plan, force: true)`. It skips this check and no other, so it's up to you that pc's
address makes sense in the new code.

**The check has limits,** and past them the machine may do what neither image would.
- It doesn't see a return address. While a corrected routine is calling another, pc is outside the
  correction, and the install goes ahead, even if the other routine is waiting for input. The same goes
  for a `call` among your inserted words, whose return address is in added code.
- It doesn't see a routine that you gave as separate corrections, even if they touch, overlap or share
  a diversion. Between two of them, the install goes ahead. So corrections that are added together can take
  effect halfway through a reading.

## The chip
- It has 16 registers, 65,536 words of RAM, and a separate ROM of up to 65,536 words. Addresses count
  16-bit words, and an image has each word's high byte first. core/isa.stet lists the instructions.
- A fetch is a read of ROM, for an instruction or a table, and takes one cycle. A diverted fetch takes
  one more. A substitution takes no extra time and no spare memory.
- `Hardware` sets the comparators (0 to 32, by default 8), the spare words (by default 128) and the
  longest diversion (1 to 256 words, by default 32).

## What's proved
The claims about running compare the chip with core/model.stet, a short model of a processor that has
no patches. `stet prove --list-claims` lists them all.

For an install or an addition, it's proved which words the chip reads afterward. It isn't proved that
your fixes still do their job, and in these cases one can stop working with no refusal:
- An install moves a fix's added code, because its plan was made whole or by other additions. The fix's local
  words follow, but an address in that code goes stale if it's in a register, in RAM or written into another
  word of yours. That can happen even while the machine waits for input.
- A new correction shifts the instructions around an installed insertion. The insertion keeps its address,
  so it may now come before a different instruction, or in the middle of one. `:correction_runs_in` stops
  only some of those. A correction that starts just at the address, ends before it or leaves its word as it
  was isn't refused, and a new insertion and a whole install aren't checked.
- The machine is partway through a fix in a way that "Patching a running machine" says the check can't see.

**Insertions**
- The longer image is just as "Inserting code" describes it, word for word, and a plan's `detours` say
  where each insertion went.
- Insertions are refused exactly when one of them has a flaw in that table, and the one that's named
  has the flaw that's named. For `:image_too_large`, that's only that the whole set is too long. For
  `:jump_to_second`, `jump_at` is the lowest pair that reads as such a jump. No other flaw has a `jump_at`.
- From an insertion's address, one instruction leads to your words, and changes nothing else.
- From the end of your words, the added code does just what the moved instructions did where they were.
  It has the same outputs, registers, RAM and inputs, and either stops for the same reason or goes on to
  the same address. That's unless a moved instruction reads an overwritten or added word as data.

**Plans**
- With a plan, every address holds just what it would in the corrected image: each correction's
  words, any insertions' jumps and added code, and the original word everywhere else. Its registers are
  in order of address, and no two match the same one.
- A plan stays within the comparators, spare memory and diversion length that it was made for, and a
  machine never holds a plan that exceeds its own.
- Corrections are refused only if one goes past the image's end, if two disagree, if an insertion is
  bad, or if no choice of substitutions and diversions fits the hardware. No other choice that fits takes
  less spare memory. That's among choices in which each diversion has its own spare words, and doesn't
  wrap round to address 0.
- `DoesNotFit` asks for more than the hardware has, and for the least that would do, among the same
  choices: the fewest comparators given unlimited spare memory, or the least spare memory given the
  comparators that there are.

**Machines**
- An install is refused exactly when the plan is for other firmware, doesn't fit, or would change a
  correction or insertion of either plan that pc is partway through. It gives the first of those reasons,
  and forcing skips only the last. So unless it's forced, it never changes or removes added code that pc
  is in.
- After an install the machine runs that plan alone, and a refused one changes nothing. No install touches
  the program counter, registers, RAM or queued inputs. Only `install` and `add` change the plan.
- A run of any length computes just what the model would with the plan's words as its ROM. It has the
  same outputs and reason for stopping, and leaves the same program counter, registers, RAM and unread
  inputs. `feed` adds to the end of the queue, and loses nothing.
- A report is exact. It has a cycle for each fetch of each instruction that was completed, one more
  for each of those fetches that the plan diverts, and the size of the plan's spare memory.
- However a run is cut into pieces, their reports add up to that of the same run made whole, and they
  leave the machine the same.
- A new machine that's been patched differs from one that's made with the corrected image only in its
  added cycles and spare memory, and not in what it computes.

**Additions**
- An addition keeps every installed insertion, and every corrected word that it doesn't overrule. The chip
  then reads the firmware with the installed corrections, the new ones over those, and then all of the
  insertions. The plan's lists are as "Adding a fix" describes them.
- Forced or not, it leaves each installed insertion's `jump` and own words where they were, and as they were.
  The new insertions' code follows the installed code, with no gap and in order of address.
- Apart from that order, all that's proved of insertions and plans holds for its plan too. So in any layout,
  inserted code is reached, moved code does what it did, and the plan takes the least spare memory.
- Forced or not, no added correction starts before an installed insertion and changes the word there.
- It's refused exactly when the new corrections are bad by themselves, one runs into an insertion in that
  way, an insertion has a flaw or is `:resized`, the image doesn't fit the hardware, or an install of the
  plan would be refused, and it gives the first of those reasons.
- A refused addition changes nothing. No addition touches the program counter, registers, RAM or queued
  inputs.

**The whole package**
- `patchrom.run` reports what the model would do with the corrected image and those inputs, with the
  plan's added cycles and spare memory. It fails only if `Firmware` or `Plan` would. The same goes for
  `run_with_insertions` and `Plan.with_insertions`.
- The chip reads back the instruction, registers and `n` that `Op.encode` was given, and the words
  that `assemble` was given, if they fit in ROM.
- An encoded instruction has 0 for each register that it doesn't use. That's because `Op.encode` checks
  its arguments on every call.
- The reason in a `BadImage`, `BadCorrection` or `Refusal` is true, and so is the size, correction or
  address that it names.
- No image, corrections, insertions or inputs cause a panic, and planning and running always end. That assumes
  that memory doesn't run out.

## What's only tested
- That the model and the table of opcodes are the instruction set that core/isa.stet describes. The
  chip is compared with a second plain processor, which has its own opcodes and checks each fetch
  against each register, on random firmware that's paused and patched as it runs.
- That inserting only `nop`s changes nothing over a whole run of a new machine, within the limits in
  "Inserting code". The proofs cover the way into added code and the way out, and random firmware is run
  with and without insertions, side by side.
- Which insertion and flaw are named, when there are several or the image is too long.
- That `install_at`, as it's shown above, installs only at the address that it's given, and keeps the outputs.
- That `Op.encode` accepts every register that an instruction does use, and panics for the others.
- The words of each refusal's message, and of a patch register's.
- That `Machine`, `Plan`, `patchrom.run` and their twins use the default `Hardware` when they're given
  none, and that an install or an addition isn't forced unless you ask.

## What's checked at run time
A caller's own mistakes panic, such as a `Hardware` field that's out of range, or `Op.jump.encode(8)`
for `Op.jump.encode(n: 8)`. NOTES.md lists them. That check has a limit: an `n` that's left out is 0, so
`Op.call.encode(10)` is a call to 0 that links in register 10, and gets no warning.

## Speed
bench/main.stet times the largest job, a full ROM with 8,192 changed words in 32 diversions. On one
x86-64 core it's planned in 2 to 5 ms, is installed in under 1 ms, and runs at 320 to 750 million
instructions a second, depending on the machine. Adding a fix to it takes about as long as planning it.
