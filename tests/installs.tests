// Installs into a machine that's partway through its firmware.

import patchrom { Correction, Firmware, Machine, Op, Plan, assemble }

// Sends 20 for a reading of 10, which should have been 37.
fn routine() -> Firmware {
  Firmware(assemble([
    Op.input.encode(1),           // 0
    Op.set.encode(2, n: 2),       // 1
    Op.multiply.encode(1, 2),     // 3
    Op.add_n.encode(1, 1, n: 0),  // 4
    Op.output.encode(1),          // 6
    Op.jump.encode(n: 0),         // 7
  ]))
}

// It has addresses 1 to 5, but changes only words 2 and 5.
const fix = Correction {
  address: 1,
  words: Op.set.encode(2, n: 3) + Op.multiply.encode(1, 2) + Op.add_n.encode(1, 1, n: 7),
}

fn start_reading(edit machine: Machine, instructions: Size) {
  machine.feed([10])
  _ = machine.run(instructions)
}

test "a routine isn't corrected halfway through, and is once it has ended" {
  var machine = Machine(routine())
  start_reading(edit machine, 3)
  plan = Plan(routine(), [fix])
  expect machine.install(plan) fails _
  expect machine.plan == Plan.empty(routine())

  report = machine.run(99)
  expect report.outputs == [20] and report.stop == :needs_input
  machine.install(plan)
  machine.feed([10])
  expect machine.run(99).outputs == [37]
}

test "a correction's operand isn't run as an instruction" {
  firmware = Firmware(assemble([Op.nop.encode(), Op.nop.encode(), Op.halt.encode()]))
  plan = Plan(firmware, [Correction { address: 0, words: Op.set.encode(1, n: 0x0f10) }])
  var machine = Machine(firmware)
  _ = machine.run(1)
  expect machine.install(plan) fails _

  report = machine.run(99)
  expect report.outputs.is_empty() and report.stop == :halted
  machine.install(plan)
  expect machine.pc() == 2
}
