// The firmware, patches and shorthands that several test files use.

import patchrom { Correction, Firmware, Hardware, Insertion, Machine, Op, Plan, Report, assemble }

pub const nop: u16 = 0x0100

pub fn nops(count: Size) -> List<u16> { List.filled(count, nop) }

pub fn jump(to: u16) -> List<u16> { Op.jump.encode(n: to) }

pub fn fix(address: u16, words: [u16]) -> Correction { Correction { address, words } }

pub fn nop_at(address: u16) -> Insertion { Insertion { address, words: [nop] } }

// Sends twice each reading.
pub fn valve_image() -> List<u8> {
  assemble([
    Op.input.encode(1),           // 0
    Op.set.encode(2, n: 2),       // 1
    Op.multiply.encode(1, 2),     // 3
    Op.add_n.encode(1, 1, n: 0),  // 4
    Op.output.encode(1),          // 6
    Op.jump.encode(n: 0),         // 7
  ])
}

pub fn valve() -> Firmware { Firmware(valve_image()) }

// Makes the valve send three times each reading.
pub const triple = Correction { address: 2, words: [3] }

// Makes the valve send 37 for a reading of 10. It has addresses 1 to 5, but changes only 2 and 5.
pub const routine = Correction {
  address: 1,
  words: Op.set.encode(2, n: 3) + Op.multiply.encode(1, 2) + Op.add_n.encode(1, 1, n: 7),
}

// Limits what the valve sends to 100.
pub const cap = Insertion {
  address: 6,
  words: Op.set.encode(3, n: 100) + Op.if_less.encode(1, 3, n: 5) + Op.move.encode(1, 3),
  local: [3],
}

// Makes the valve send each reading as it came, too.
pub const echo = Insertion { address: 1, words: Op.output.encode(1) }

// Returns a new machine with the valve's firmware and these patches.
pub fn patched(
  corrections: [Correction],
  insertions: [Insertion] = [],
  hardware: Hardware = Hardware {},
) -> Machine {
  var machine = Machine(valve(), hardware)
  machine.install(Plan.with_insertions(valve(), corrections, insertions, hardware))
  machine
}

// Feeds a reading of 10, and runs this many instructions.
pub fn start_reading(edit machine: Machine, instructions: Size) {
  machine.feed([10])
  _ = machine.run(instructions)
}

// Feeds the inputs, and runs until the machine waits for more.
pub fn run_on(edit machine: Machine, inputs: [u16]) -> Report {
  machine.feed(inputs)
  report = machine.run(99)
  expect report.stop == :needs_input
  report
}
