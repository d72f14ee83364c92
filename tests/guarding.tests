// Compares random installs with a plain reading of the rule, which goes by whole images and calls
// none of the package's functions.

import patchrom { Correction, Firmware, Hardware, Machine, Plan, Refusal, assemble }
import random { Rng }

// The firmware is a loop of this many nops, so pc visits every address that a correction can have.
const size = 10
const nop: u16 = 0x0100

data Patched { corrections: List<Correction> = [], words: List<u16> = List.filled(size, nop) }

// The corrections may touch, overlap, be empty, or leave words as they were. A changed word is
// still a nop, since the chip ignores its register fields.
fn random_patch(edit rng: Rng) -> Patched {
  wanted = List.filled_by(size, _ => if rng.below(3) == 0 { nop + 1 } else { nop })
  var patched = Patched {}
  for _ in 0..rng.below(4) {
    start = rng.below(size)
    end = start + rng.below(size - start + 1)
    patched.corrections.push(Correction { address: u16(start), words: wanted[start..end] })
    patched.words[start..end].copy_from(wanted[start..end])
  }

  patched
}

fn would_tear(installed: Patched, next: Patched, pc: u16) -> Bool {
  for correction in installed.corrections + next.corrections {
    addresses = List.filled_by(correction.words.size, i => correction.address + i)
    is_changed = addresses.any(address => installed.words[address] != next.words[address])
    if addresses.has(pc) and addresses[0] != pc and is_changed { return true }
  }

  false
}

data Tally { installed: Int = 0, too_large: Int = 0, torn: Int = 0, forced: Int = 0 }

fn install_at_random(seed: Int, edit tally: Tally) {
  var rng = random.new(seed)
  firmware = Firmware(assemble([List.filled(size, nop), [0x1500, 0]]))
  var machine = Machine(firmware, Hardware { comparators: 2 }), installed = Patched {}
  for _ in 0..30 {
    _ = machine.run(rng.below(4))
    next = random_patch(edit rng)
    plan = Plan(firmware, next.corrections, Hardware { comparators: 1 + rng.below(3) })
    force = rng.below(4) == 0
    pc = machine.pc()
    earlier = copy machine.plan
    is_torn = would_tear(installed, next, pc)

    if plan.registers.size > 2 {
      expect machine.install(plan, force) fails Refusal.exceeds_hardware
      expect machine.plan == earlier
      tally.too_large += 1
    } else if is_torn and not force {
      expect machine.install(plan) fails :inside_correction(at) and at == pc
      expect machine.plan == earlier
      tally.torn += 1
    } else {
      machine.install(plan, force)
      expect machine.plan == plan
      installed = next
      if is_torn { tally.forced += 1 } else { tally.installed += 1 }
    }

    expect machine.pc() == pc
  }
}

test "an install is refused just when it would tear a correction, or doesn't fit" (seed: u32) {
  var tally = Tally {}
  install_at_random(seed, edit tally)
}

test "those random installs reach every outcome" {
  var tally = Tally {}
  for seed in 0..200 { install_at_random(seed, edit tally) }
  expect tally.installed > 1000
    and tally.too_large > 100
    and tally.torn > 500
    and tally.forced > 100
}
