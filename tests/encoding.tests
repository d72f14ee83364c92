// What Op.encode takes for a caller's mistake.

import patchrom { Op, RegisterNumber }
import sim
import tasks
import ./plain { PlainMachine }

fn is_mistake(op: Op, a: RegisterNumber, b: RegisterNumber = 0, n: u16 = 0) -> Bool {
  sim.allow_panics(1)
  _ = tasks.isolated(() => op.encode(a, b, n)) catch _ { return true }
  false
}

test "a number for a register that the instruction doesn't use is a mistake" {
  expect is_mistake(:jump, 8)
  expect is_mistake(:set, 1, 5)
  expect is_mistake(:output, 1, 2)
  expect is_mistake(:halt, 0, 1)
}

test "an n for a one-word instruction is a mistake" { expect is_mistake(:output, 1, n: 5) }

// Whether the plain machine ever does anything different when these fields aren't 0.
fn is_felt(op: Op, a: RegisterNumber, b: RegisterNumber) -> Bool {
  word = 256 * u16(op.opcode)
  [(2, 40), (40, 2)].any(((first, second)) => {
    var bare = PlainMachine { rom: [word, 0, 9], ram: Map.of_pairs([(2, 7)]), inputs: [9] }
    (bare.registers[0], bare.registers[max(a, b)]) = (first, second)
    var filled = PlainMachine { ..bare, rom: [word + 16 * u16(a) + u16(b), 0, 9] }
    bare.run(1) != filled.run(1) or bare != PlainMachine { ..filled, rom: bare.rom }
  })
}

test "a register is accepted just where the chip would take notice of it" {
  for op in Op.all {
    for number in [u8(1), 15] {
      expect is_mistake(op, number, 0) == not is_felt(op, number, 0)
      expect is_mistake(op, 0, number) == not is_felt(op, 0, number)
    }
  }
}

test "the chip still ignores an unused field in a word that it runs" {
  report = patchrom.run(patchrom.assemble([[0x1580, 3, 0, 0x0f00, 0]]), [], [], 99)
  expect report.outputs == [0] and report.stop == :halted and report.instructions == 2
}
