// A wellhead controller at a geothermal station has three mistakes in its ROM. It reads the
// pressure in bar, and sends how far to open a relief valve, in percent.

import patchrom { Correction, Firmware, Hardware, Machine, Op, Plan, Report, assemble }

fn controller() -> List<u8> {
  assemble([
    Op.input.encode(1),               // 0: Read the pressure.
    Op.set.encode(2, n: 400),         // 1: The limit should be 40.
    Op.if_less.encode(1, 2, n: 10),   // 3
    Op.set.encode(3, n: 0),           // 5: At the limit, the valve should open fully.
    Op.output.encode(3),              // 7
    Op.jump.encode(n: 0),             // 8
    Op.set.encode(2, n: 10),          // 10: Below it, a table has an entry for each 10 bar.
    Op.divide.encode(1, 2),           // 12
    Op.read_rom.encode(3, 1, n: 18),  // 13
    Op.output.encode(3),              // 15
    Op.jump.encode(n: 0),             // 16
    [0, 10, 60, 30],                  // 18: The last two are swapped.
  ])
}

const corrections: List<Correction> = [
  Correction { address: 1, words: Op.set.encode(2, n: 40) },
  Correction { address: 5, words: Op.set.encode(3, n: 100) },
  Correction { address: 20, words: [30, 60] },
]

const pressures: List<u16> = [5, 15, 25, 35, 45]

fn show(report: Report) {
  Console.print("  valve: {report.outputs}, then {report.stop}")
  Console.print(
    "  {report.cycles} cycles, {report.added_cycles} of them added, and {report.spare_words_used} spare words"
  )
}

fn main() {
  Console.print("As it was made, at {pressures} bar:")
  show(patchrom.run(controller(), [], pressures, 1000))

  // The fewer comparators a chip has, the more corrections have to share.
  firmware = Firmware(controller())
  for comparators in reverse 1..=4 {
    Console.print("With {comparators.with_noun("comparator", "comparators")}:")
    hardware = Hardware { comparators, spare_words: 16 }
    plan = Plan(firmware, corrections, hardware) catch e {
      Console.print("  refused: {e}")
      continue
    }

    for register in plan.registers { Console.print("  {register}") }
    show(patchrom.run(controller(), corrections, pressures, 1000, hardware))
  }

  Console.print("Patched in service, between two readings of 25 bar:")
  var machine = Machine(firmware)
  machine.feed([25])
  show(machine.run(1000))
  machine.install(Plan(firmware, corrections))
  machine.feed([25])
  show(machine.run(1000))
}
