# patchrom
This package is a 16-bit processor whose firmware is permanent, and a planner that corrects that firmware
anyway. The chip has a few comparators, which check each fetch against its patch registers. Each register
can *substitute* one word, or *divert* a short range into spare memory.

You supply the original bytes and your fixes. A *correction* overwrites words of the original image, and an
*insertion* runs new code just before an instruction. The planner decides which changed words share a
diversion, and the machine runs the result. Read the [warnings](#warnings) before you patch a machine that's
in service.

## Getting started
Add the package to a project with `stet add PATH/TO/THIS/FOLDER station/patchrom`. Save this program as
src/main.stet, and run it with `stet run`. The comments show what it prints.

```stet
import station/patchrom { Correction, Firmware, Hardware, Insertion, Machine, Op, Plan, assemble }

fn main() {
  // This firmware sends twice each reading.
  image = assemble([
    Op.input.encode(1),           // 0
    Op.set.encode(2, n: 2),       // 1
    Op.multiply.encode(1, 2),     // 3
    Op.add_n.encode(1, 1, n: 0),  // 4
    Op.output.encode(1),          // 6
    Op.jump.encode(n: 0),         // 7
  ])

  // It should have sent each reading plus 3.
  plus_three = Correction { address: 1, words: Op.set.encode(2, n: 3) + Op.add.encode(1, 2) }

  // Plan, patch and run in one call, with the inputs 10 and 60, for at most 1000 instructions.
  report = patchrom.run(image, [plus_three], [10, 60], 1000, Hardware { comparators: 1 })
  Console.print("{report.outputs} {report.spare_words_used} {report.added_cycles}")  // [13, 63] 2 4

  // Or patch a machine that's already running.
  firmware = Firmware(image)
  var machine = Machine(firmware)
  machine.feed([10])
  Console.print("{machine.run(1000).outputs}")  // [20]
  machine.install(Plan(firmware, [plus_three]))

  // This insertion caps the output at 100. The word at index 3 is local, so its 5 counts from the
  // start of these five words, and leads on to the firmware's `output`.
  cap = Insertion {
    address: 6,
    words: Op.set.encode(3, n: 100) + Op.if_less.encode(1, 3, n: 5) + Op.move.encode(1, 3),
    local: [3],
  }

  // Add the cap, and overrule the earlier fix's 3 with a 5. The rest of that fix stays.
  machine.add([Correction { address: 2, words: [5] }], [cap])
  machine.feed([10, 200])
  Console.print("{machine.run(1000).outputs}")  // [15, 100]
}
```

For a longer example, run `stet run demo/main.stet` in this folder. It corrects a geothermal wellhead
controller, on chips with fewer and fewer comparators.

| Call | What it does | It fails with |
|-|-|-|
| `Firmware(image)` | Reads an image's bytes | `BadImage` |
| `firmware.corrected(corrections)` | Makes the corrected image, whose `words` you can read | `BadCorrection` |
| `Plan(firmware, corrections, hardware)` | Chooses the `registers` and the `spare` words | `BadCorrection` or `DoesNotFit` |
| `Plan.empty(firmware)` | Makes the plan that removes all patches | |
| `Machine(firmware, hardware)` | Makes an unpatched machine | |
| `machine.install(plan)` | Replaces the whole patch set, before the next instruction | `Refusal` |
| `machine.add(corrections, insertions)` | Adds to the patch set, before the next instruction. The insertions are optional | `BadCorrection`, `BadInsertion`, `DoesNotFit` or `Refusal` |
| `machine.feed(words)` | Queues inputs | |
| `machine.run(max_instructions)` | Carries on, and reports this run's outputs, cycles and added cycles, the spare memory in use and why it stopped | |
| `machine.pc()`, `register(n)`, `ram(address)` | Show the program counter (pc), registers and RAM | |

`patchrom.run_with_insertions`, `Plan.with_insertions` and `firmware.corrected_with_insertions` take a list
of insertions after the corrections, and can also fail with `BadInsertion`.

## Warnings
The package guarantees which words the chip reads, but not that your fixes do their job. The sections after
this one explain the terms that are used here.

**Patching a running machine can make it do what neither image would.** Install at an address that you know
is safe, as [`install_at`](#patching-a-running-machine) does, and don't just step until the install is accepted.
- The install's guard doesn't see a return address. While a corrected routine or your inserted code is calling
  another routine, the install goes ahead, even if that routine is waiting for input.
- The guard doesn't see a routine that you gave as separate corrections, even if they touch, overlap, share a
  diversion or are added together. They can take effect halfway through a reading, so give a routine as one
  correction.
- If you force an install, it's up to you that pc's address makes sense in the new code.
- An insertion that moves the main loop's `input` leaves an idle machine in added code. It can't be changed
  or removed while the machine waits, and forcing it out can leave the machine faulted. Feed the machine and
  install at the top of the loop, though that reading still gets the old code.

**An earlier fix can keep all of its words and still stop working, with no refusal.**
- An install can move a fix's added code, if its plan was made whole or by other additions. The fix's local
  words follow, but an address in that code goes stale if it's in a register, in RAM or written into another
  word of yours. That can happen even while the machine waits for input.
- A new correction can shift the instructions around an installed insertion. The insertion keeps its address,
  so it may now come before a different instruction, or in the middle of one. `:correction_runs_in` stops
  only some of those. A correction that starts just at the address, ends before it or leaves its word as it
  was isn't refused, and a new insertion and a whole install aren't checked.

**Even an inserted `nop` can change what the firmware does.**
- The package can't see an address that's in the middle of an instruction, whether you insert there or
  the firmware jumps there.
- It can't see a computed jump (`jump_to`) to the second moved instruction, unless that's a `here`.
- Firmware that reads the overwritten words as data sees the `jump`.
- A fetch past the old end may find added code instead of faulting. So firmware that ran off its end may
  loop, and one that read past a table there may send added code as a value. With a `nop` at 1, the demo's
  uncorrected controller opens its valve 256 percent where it used to fault.

**Your own words aren't checked as code.**
- If an insertion ends mid-instruction, the first moved word is taken as the operand.
- Inserted code shares the firmware's registers and RAM, so save any that the firmware still needs.
- An `n` that's left out is 0, so `Op.call.encode(10)` is a call to 0 that links in register 10.

## The chip
- It has 16 registers, 65,536 words of RAM, and a separate ROM of up to 65,536 words. Addresses count
  16-bit words, and an image has each word's high byte first. core/isa.stet lists the instructions.
- A fetch is a read of ROM, for an instruction or a table, and takes one cycle. A diverted fetch takes
  one more. A substitution takes no extra time and no spare memory, and a word that ends up as it was in
  the original needs no comparator.
- `Hardware` sets the comparators (0 to 32, by default 8), the spare words (by default 128) and the
  longest diversion (1 to 256 words, by default 32).

## Inserting code
An insertion needs no room in the firmware, and you may list insertions in any order. The corrections apply
first. Then this is done for each insertion, in order of address:
- The fewest whole instructions at its address that fill two words are *moved*. Their first two words become a
  `jump` to the *added code*, and a third stays as it was.
- The added code goes at the image's end. It has your words, the moved instructions, and a `jump` to
  the address after where those were. Each word whose index is in `local` gets the code's address added to it.
- A moved `here` becomes a `set` of its old address, and a moved `call` becomes a `set` of its old
  return address and a `jump`. Others are copied unchanged.

Every added word counts as changed, even 0, and takes a comparator or spare memory like any other. A plan's
`detours` say where each insertion went.

## Adding a fix
To keep what a machine already has, give `machine.add` just the new corrections and insertions.
- Where a new correction and an installed one disagree, the new word wins. Every other corrected word
  stays, and so does every installed insertion. Corrections still apply first, so a new one that covers a
  moved word changes the moved instruction.
- Each installed insertion's `jump` and own words stay where they were and as they were, so an address in
  them stays good. The new insertions' code follows the installed code, with no gap and in order of address.
- The whole is planned afresh for this machine's hardware, so earlier fixes may be regrouped. The plan is then
  installed like any other.
- The `corrections` and `insertions` of `machine.plan` have the new ones first, and then the installed ones,
  and a refusal's positions count the same way. An installed correction keeps its address and length, with
  the new words in place of any that were overruled.
- That plan keeps its layout, in another chip and through later additions. A plan that's *made whole*, by
  `Plan.with_insertions`, has its code in order of address even if it's made from the same lists, and so does
  the image from `corrected_with_insertions`. So look in `machine.plan.detours` to find a machine's code.

## Patching a running machine
A machine carries on from the same address after an install or an addition. So a *guard* refuses either one if
pc is inside a correction, past its first word, and the chip would read any word of that correction
differently afterward.
- That goes for the new plan's corrections and for the installed plan's, however the machine stopped. Each
  counts by itself, over all the words that you gave, even those that it leaves as they were.
- An insertion counts as a correction of its moved words. A correction that covers a word which its own plan
  moved also takes in that insertion's added code. If pc is anywhere there, even at the first word, it's
  partway through the correction, and a change there changes the correction.
- A word that appears or disappears is changed. So is added code that moves, as it does if a plan that's made
  whole has one insertion more or fewer at a lower address, or resizes one there.

If you're refused, run on to a safe address, such as the top of the main loop, and try again there:

```stet
// Runs until pc is at `safe`, and installs the plan there or not at all. Returns whether it went
// in. What the machine sends in the meantime is added to `outputs`.
fn install_at(edit machine: Machine, plan: Plan, safe: u16, edit outputs: List<u16>) -> Bool {
  // The machine may be in a loop that never gets there, so the steps are limited.
  for _ in 0..1000 {
    if machine.pc() == safe { break }
    report = machine.run(1)
    outputs.extend(report.outputs)
    if report.stop != :paused { break }
  }

  if machine.pc() != safe { return false }
  machine.install(plan) catch :inside_correction(_) { return false }
  true
}
```

A machine that needs input can be fed, and tried again. For one that's stuck inside a correction, pass
`force: true` to `install` or `add`. That skips the guard, and no other check.

## Refusals
A set of fixes is refused whole, for the first of these reasons that applies.
1. `BadCorrection` means that a correction goes past the original image's end, or that two in your list disagree.
2. `BadInsertion` has an insertion's `position` in the list, and a `flaw` from the table below.
3. `DoesNotFit` has the fewest comparators that would do with unlimited spare memory, or the least spare memory
   that would do with the comparators that there are.
4. A `Refusal` comes from the install. It's `:other_firmware` if the plan was made for different firmware, then
   `:exceeds_hardware` if it doesn't fit this chip, and then the guard's `:inside_correction(pc)`.

| Flaw | Why |
|-|-|
| `:correction_runs_in` | A new correction starts before an installed insertion's address, and changes the word there. Each correction counts by itself, and is compared with the firmware as the installed corrections leave it, not with the insertion's `jump` |
| `:overlap` | Two insertions would move the same word, even if one is installed |
| `:past_end` | A moved instruction isn't wholly inside the original image's length |
| `:illegal_instruction` | A moved instruction is illegal |
| `:nothing_follows` | The first moved instruction is `halt` or `jump_to`, so what follows may not be code |
| `:second_is_here` | Two are moved, and the second is `here`, so the firmware may come back to it |
| `:stray_mark` | An index in `local` isn't that of one of your words |
| `:local_too_far` | A local word exceeds the number of your words |
| `:image_too_large` | The image would exceed 65,536 words |
| `:jump_to_second` | Two are moved, and some two adjacent words of the finished image read as a `jump`, `call` or branch to the second. Only this flaw has a `jump_at`, which is the first word's address in that image, for the lowest such pair |
| `:resized` | A new correction would change the length of an installed insertion's added code, and other installed code follows it |

Only an addition can get the first flaw, which is reported before any other, or the last, which is reported
after any other. Each names the first such insertion by address. NOTES.md says which is named for the rest.

`:jump_to_second` is cautious, and may refuse a sound insertion. The two words may be a table's, or the first
may be the address of added code, so even the image's length can decide it.

A caller's own mistakes panic instead, such as a `Hardware` field that's out of range, or `Op.jump.encode(8)`
for `Op.jump.encode(n: 8)`. NOTES.md lists them.

## What's proved
The claims about running compare the chip with core/model.stet, a short model of a processor that has
no patches. `stet prove --list-claims` lists them all.

**Plans and insertions,** whether they're made whole or by additions
- With a plan, every address holds just what it would in the corrected image, which is word for word as
  described above. The plan's `detours` are true. Its registers are in order of address, and no two match the
  same one.
- A plan stays within the hardware that it was made for, and a machine never holds one that exceeds its own.
- Valid fixes are refused only if no choice of substitutions and diversions fits, and no other choice that fits
  takes less spare memory. `DoesNotFit` asks for more than the hardware has, and for the least that would do.
  All of that is among choices in which each diversion has its own spare words, and doesn't wrap round to 0.
- Insertions are refused exactly when one has a flaw in the table. The one that's named has the flaw that's
  named, and `jump_at` is as described. For `:image_too_large`, that's only that the whole set is too long.
- From an insertion's address, one instruction leads to your words, and changes nothing else.
- From the end of your words, the added code does just what the moved instructions did where they were.
  It has the same outputs, registers, RAM and inputs, and either stops for the same reason or goes on to
  the same address. That's unless a moved instruction reads an overwritten or added word as data.

**Installs and additions**
- Each is refused exactly when "Refusals" gives a reason, and for the first in that numbered list. Forcing
  skips only the guard. So unless it's forced, neither changes or removes added code that pc is in.
- A refused one changes nothing. After any other, the machine runs the new plan alone, with pc, the registers,
  RAM and the queued inputs untouched. Nothing else changes a machine's plan.
- Forced or not, an addition keeps the earlier fixes' words, lays out the code and orders the plan's lists as
  "Adding a fix" describes.

**Runs**
- A run of any length computes just what the model would with the plan's words as its ROM. It has the
  same outputs and reason for stopping, and leaves the same pc, registers, RAM and unread inputs. `feed` adds
  to the end of the queue, and loses nothing.
- A report is exact. It has a cycle for each fetch of each instruction that was completed, one more
  for each of those fetches that the plan diverts, and the size of the plan's spare memory.
- However a run is cut into pieces, their reports add up to that of the same run made whole, and they
  leave the machine the same.
- A new machine that's been patched differs from one that's made with the corrected image only in its
  added cycles and spare memory. `patchrom.run` and `run_with_insertions` report what that machine would do, and
  fail only if the image can't be read or gets no plan.

**The whole package**
- The chip reads back the instruction, registers and `n` that `Op.encode` was given, and the words
  that `assemble` was given, if they fit in ROM.
- An encoded instruction has 0 for each register that it doesn't use. That's because `Op.encode` checks
  its arguments on every call.
- The reason in a `BadImage`, `BadCorrection` or `Refusal` is true, and so is the size, correction or
  address that it names.
- No image, corrections, insertions or inputs cause a panic, and planning and running always end. That assumes
  that memory doesn't run out.

## What's only tested
- The model and the table of opcodes are the instruction set that core/isa.stet describes. The
  chip is compared with a second plain processor, which has its own opcodes and checks each fetch
  against each register, on random firmware that's paused and patched as it runs.
- Apart from the cases in "Warnings", inserting only `nop`s changes nothing over a whole run of a new machine.
  The proofs cover the way into added code and the way out, and random firmware is run with and without
  insertions, side by side.
- A refusal names the right insertion and flaw when there are several, or when the image is too long.
- The example prints what its comments say. `install_at`, as it's shown, installs only at the address that
  it's given, and keeps the outputs.
- `Op.encode` accepts every register that an instruction does use, and panics for the others.
- The messages for refusals and patch registers have the right words.
- A call that's given no `Hardware` uses the default, and nothing is forced unless you ask.

## Speed
bench/main.stet times the largest job, a full ROM with 8,192 changed words in 32 diversions. On one
x86-64 core it's planned in 1 to 5 ms, is installed in under 1 ms, and runs at 320 to 780 million
instructions a second, depending on the machine. Adding a fix to it takes about as long as planning it.
