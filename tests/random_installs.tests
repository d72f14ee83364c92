// Compares random installs with a plain reading of the rules.

import patchrom { Firmware, Hardware, Insertion, Machine, Plan, Refusal, assemble }
import random { Rng }
import ./fixtures { nop }
import ./plain_image { plain_image }
import ./plain_patches { PatchSet, before_insertions, random_corrections, rom, size, would_tear }

// Half the time it starts from the installed insertions, so that added code often stays as it was.
fn random_insertions(edit rng: Rng, corrected: [u16], installed: [Insertion]) -> List<Insertion> {
  var insertions = List<Insertion>()
  if rng.below(2) == 0 { insertions.extend(installed) }
  for _ in 0..rng.below(3) {
    words = List.filled_by(rng.below(3), _ => nop + u16(rng.below(2)))
    longer = insertions + [Insertion { address: u16(rng.below(size + 1)), words }]
    if longer.size <= 2 and plain_image(corrected, longer).faults.is_empty() { insertions = longer }
  }

  if not insertions.is_empty() and rng.below(4) == 0 { insertions[0].words.reverse() }
  insertions
}

data Tally {
  installed: Int = 0,
  too_large: Int = 0,
  torn: Int = 0,
  forced: Int = 0,
  kept_added_code: Int = 0,
  torn_added_code: Int = 0,
}

fn install_at_random(seed: Int, edit tally: Tally, inserts: Bool = false) {
  var rng = random.new(seed)
  firmware = Firmware(assemble([rom]))
  var machine = Machine(firmware, Hardware { comparators: 2 }), installed = PatchSet([], [])
  for _ in 0..30 {
    _ = machine.run(rng.below(4))
    corrections = random_corrections(edit rng)
    insertions: List<Insertion> = if inserts {
      random_insertions(edit rng, before_insertions(corrections), installed.insertions)
    } else {
      []
    }

    next = PatchSet(corrections, insertions)
    hardware = Hardware { comparators: 1 + rng.below(3) }
    plan = Plan.with_insertions(firmware, corrections, insertions, hardware)
    force = rng.below(4) == 0
    pc = machine.pc()
    earlier = copy machine.plan
    is_torn = would_tear(installed, next, pc)

    if plan.registers.size > 2 {
      expect machine.install(plan, force) fails Refusal.exceeds_hardware
      expect machine.plan == earlier
      tally.too_large += 1
    } else if is_torn and not force {
      expect machine.install(plan) fails :inside_correction(at) and at == pc
      expect machine.plan == earlier
      tally.torn += 1
      if pc >= rom.size { tally.torn_added_code += 1 }
    } else {
      machine.install(plan, force)
      expect machine.plan == plan
      if not force
          and installed.finished.places.first_where(place => place.added.has(pc)) is some(place) {
        expect place.added.all(at => next.finished.words.get(at) == installed.finished.words[at])
        tally.kept_added_code += 1
      }

      installed = next
      if is_torn { tally.forced += 1 } else { tally.installed += 1 }
    }

    expect machine.pc() == pc
  }
}

test "an install is refused just when it would tear a correction, or doesn't fit" (seed: u32) {
  var tally = Tally {}
  install_at_random(seed, edit tally)
}

test "those random installs reach every outcome" {
  var tally = Tally {}
  for seed in 0..200 { install_at_random(seed, edit tally) }
  expect tally.installed > 1000
    and tally.too_large > 100
    and tally.torn > 500
    and tally.forced > 100
}

test "with insertions too, an install is refused just when it would tear one, or doesn't fit" (
  seed: u32,
) {
  var tally = Tally {}
  install_at_random(seed, edit tally, inserts: true)
}

test "those random installs find the machine in added code, both kept and torn" {
  var tally = Tally {}
  for seed in 0..300 { install_at_random(seed, edit tally, inserts: true) }
  expect tally.kept_added_code > 100 and tally.torn_added_code > 500 and tally.installed > 500
}
