// Runs the real machine beside the plain one.

import patchrom { Firmware, Machine, Op, assemble }
import random
import ./plain { PlainMachine }
import ./programs { image_size, random_code, random_word }

fn expect_same_run(edit machine: Machine, edit plain: PlainMachine, max_instructions: Size) {
  expect machine.run(max_instructions) == plain.run(max_instructions)
  expect machine.pc() == plain.pc
  for number in 0..16 {
    expect machine.register(u8(number)) == plain.registers[number]
  }

  for address, word in plain.ram { expect machine.ram(u16(address)) == word }
}

test "every instruction agrees with the plain machine on awkward values" {
  values: List<u16> = [0, 1, 7, 15, 16, 0x8000, 0xffff]
  for op in Op.all {
    for a in values {
      for b in values {
        rom = Op.set.encode(1, n: a)
          + Op.set.encode(2, n: b)
          + op.encode(1, 2, if op.size == 2 { 3 } else { 0 })

        var machine = Machine(Firmware(assemble([rom]))), plain = PlainMachine { rom, inputs: [9] }
        machine.feed([9])
        expect_same_run(edit machine, edit plain, 4)
      }
    }
  }
}

test "random firmware agrees with the plain machine, wherever it's paused" (seed: u32) {
  var rng = random.new(seed)
  rom = random_code(edit rng, image_size)
  var machine = Machine(Firmware(assemble([rom]))), plain = PlainMachine { rom }
  for _ in 0..20 {
    inputs = List.filled_by(rng.below(3), _ => random_word(edit rng))
    machine.feed(inputs)
    plain.inputs.extend(inputs)
    expect_same_run(edit machine, edit plain, rng.below(30))
  }
}
