# patchrom
A 16-bit processor whose firmware is permanent, and a planner that corrects it anyway. The chip
compares each fetch with a few patch registers. Each one can *substitute* one word, or *divert* a
short range into spare memory. You supply the original bytes and the corrections. The planner decides
which corrections share a diversion, and the machine runs the result.

Add it to a project with `stet add PATH/TO/THIS/FOLDER station/patchrom`, and then:

```stet
import station/patchrom { Correction, Firmware, Hardware, Machine, Op, Plan, assemble }

fn main() {
  // This sends each input plus 1. It should have sent the input's square.
  image = assemble([
    Op.input.encode(1),
    Op.add_n.encode(1, 1, n: 1),
    Op.output.encode(1),
    Op.jump.encode(n: 0),
  ])

  fix = Correction { address: 1, words: Op.multiply.encode(1, 1) + Op.nop.encode() }
  hardware = Hardware { comparators: 1 }

  // Plan, patch and run in one call, with the inputs 3 and 4, for at most 1000 instructions.
  report = patchrom.run(image, [fix], [3, 4], 1000, hardware)
  Console.print("{report.outputs} {report.spare_words_used} {report.added_cycles}")  // [9, 16] 2 4

  // Or patch a machine that's already running.
  firmware = Firmware(image)
  var machine = Machine(firmware, hardware)
  machine.feed([5])
  Console.print("{machine.run(1000).outputs}")  // [6]
  machine.install(Plan(firmware, [fix], hardware))
  machine.feed([5])
  Console.print("{machine.run(1000).outputs}")  // [25]
}
```

demo/main.stet corrects a geothermal wellhead controller, on chips with fewer and fewer comparators.
Build it with `stet build demo/main.stet -o tmp/demo`, and run `tmp/demo`.

| Call | What it does | It fails with |
|-|-|-|
| `Firmware(image)` | Reads an image's bytes | `BadImage` |
| `Plan(firmware, corrections, hardware)` | Chooses the `registers` and the `spare` words, using the least spare memory | `BadCorrection`, or `DoesNotFit`, which says what's needed |
| `Plan.empty(firmware)` | Makes the plan that removes all patches | |
| `machine.install(plan)` | Replaces the whole patch set, before the next instruction | `Refusal` |
| `machine.feed(words)` | Queues inputs | |
| `machine.run(max_instructions)` | Carries on, and reports this run's outputs, cycles and added cycles, the spare memory in use and why it stopped | |
| `machine.pc()`, `register(n)`, `ram(address)` | Show the machine's state | |

## The chip
- It has 16 registers, 65,536 words of RAM, and a separate ROM of up to 65,536 words. Addresses count
  16-bit words, and an image has each word's high byte first. core/isa.stet lists the instructions.
- A fetch is a read of ROM, for an instruction or a table, and takes one cycle. A diverted fetch takes
  one more. A substitution takes no extra time and no spare memory.
- `Hardware` sets the comparators (0 to 32, by default 8), the spare words (by default 128) and the
  longest diversion (1 to 256 words, by default 32).

## What's proved
- With a plan, every address holds just what it would in the corrected image: each correction's
  words, and the original word everywhere else.
- A plan stays within the comparators, spare memory and diversion length that it was made for, and a
  machine never holds a plan that exceeds its own.
- An install succeeds exactly when the plan fits and was made for the same firmware. Then the
  machine's decoded code is rebuilt from that plan alone, and otherwise nothing changes. Neither way
  touches the program counter, registers, RAM or queued inputs.

## What's only tested
- That the interpreter decodes and runs those words correctly, and counts their cycles. It's compared
  with a plain processor that checks each fetch against each register, and with one that runs the
  corrected image, on random firmware that's paused and patched as it runs.
- That the planner accepts whatever can fit, and uses the least spare memory. It's compared with a
  search of every grouping of up to 12 changed words.
- That no image, corrections or inputs cause a panic. Indexes and counters that aren't proved safe are
  checked at run time.

## Speed
bench/main.stet times the largest job, a full ROM with 8,192 changed words in 32 diversions. On one
x86-64 core it's planned in under 2 ms, is installed in 0.2 ms, and runs at about 750 million
instructions a second.
