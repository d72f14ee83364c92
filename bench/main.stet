// Times the largest job: a full ROM, and as many changed words as the largest hardware can hold.

import patchrom { Correction, Firmware, Hardware, Machine, Op, Plan, assemble }

const instructions = 500_000_000

// A loop that keeps a checksum of the whole ROM, and counts how often each checksum comes up.
fn image() -> List<u8> {
  code = assemble([
    Op.read_rom.encode(2, 1),
    Op.add.encode(3, 2),
    Op.bit_xor.encode(3, 1),
    Op.load.encode(4, 3),
    Op.add_n.encode(4, 4, n: 1),
    Op.store.encode(4, 3),
    Op.add_n.encode(1, 1, n: 1),
    Op.if_unequal.encode(1, 0, n: 0),
    Op.output.encode(3),
    Op.jump.encode(n: 0),
  ])

  code + List.filled(131_072 - code.size, u8(0xff))
}

fn timed<T: Owned, E>(label: Str, work: fn() -> T fails E) -> T fails E {
  start = Clock.monotonic()
  answer = work()
  Console.print("{label}: {Clock.monotonic() - start}")
  answer
}

fn main() {
  firmware = Firmware(image())
  hardware = Hardware { comparators: 32, spare_words: 8192, longest_diversion: 256 }
  corrections = List.filled_by(8192, i => Correction { address: u16(1000 + i), words: [u16(i)] })

  plan = timed("plan", () => Plan(firmware, corrections, hardware))
  var machine = timed("new machine", () => Machine(firmware, hardware))
  timed("install", () => machine.install(plan))
  report = timed("run", () => machine.run(instructions))
  Console.print(
    "{report.instructions} instructions, {report.added_cycles} added cycles, {report.spare_words_used} spare words"
  )

  timed("add", () => machine.add([Correction { address: 1000, words: [1] }]))
}
