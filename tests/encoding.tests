// What Op.encode takes for a caller's mistake.

import patchrom { Op, RegisterNumber }
import sim
import tasks

fn is_mistake(op: Op, a: RegisterNumber, b: RegisterNumber = 0, n: u16 = 0) -> Bool {
  sim.allow_panics(1)
  _ = tasks.isolated(() => op.encode(a, b, n)) catch _ { return true }
  false
}

test "a number for a register that the instruction doesn't use is a mistake" {
  expect is_mistake(:jump, 8)
  expect is_mistake(:set, 1, 5)
  expect is_mistake(:output, 1, 2)
  expect is_mistake(:halt, 0, 1)
}

test "an n for a one-word instruction is a mistake" { expect is_mistake(:output, 1, n: 5) }
