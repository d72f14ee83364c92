// Compares random installs and additions with a plain reading of the rules, which goes by whole
// images and calls none of the package's functions.

import patchrom {
  BadCorrection, BadInsertion, Correction, DoesNotFit, Firmware, Hardware, Insertion, Machine, Plan,
  Refusal, assemble,
}
import random { Rng }
import ./fixtures { nop, nops }
import ./plain_image { Placed, plain_image, words_fetched }

// The firmware is a loop of this many nops, so pc visits every address that a correction can have.
const size = 10
const here: u16 = 0x0c00

const rom: List<u16> = nops(size) + [0x1500, 0]

data Patched {
  corrections: List<Correction> = [],
  insertions: List<Insertion> = [],
  words: List<u16> = rom,
  places: List<Placed> = [],
}

// The corrections may touch, overlap, be empty, or leave words as they were. A changed word is
// still a nop, since the chip ignores its register fields.
fn random_patch(edit rng: Rng) -> Patched {
  wanted = List.filled_by(size, _ => if rng.below(3) == 0 { nop + 1 } else { nop })
  var patched = Patched {}
  for _ in 0..rng.below(4) {
    start = rng.below(size)
    end = start + rng.below(size - start + 1)
    patched.corrections.push(Correction { address: u16(start), words: wanted[start..end] })
    patched.words[start..end].copy_from(wanted[start..end])
  }

  patched
}

// Half the time it starts from the installed insertions, so that added code often stays as it was.
fn Patched.add_insertions(edit self, edit rng: Rng, installed: Patched) {
  if rng.below(2) == 0 { @insertions = installed.insertions }
  for _ in 0..rng.below(3) {
    words = List.filled_by(rng.below(3), _ => nop + u16(rng.below(2)))
    insertions = @insertions + [Insertion { address: u16(rng.below(size + 1)), words }]
    if insertions.size <= 2 and plain_image(@words, insertions).faults.is_empty() {
      @insertions = insertions
    }
  }

  if not @insertions.is_empty() and rng.below(4) == 0 { @insertions[0].words.reverse() }
  image = plain_image(@words, @insertions)
  (@words, @places) = (image.words, image.places)
}

fn would_tear(installed: Patched, next: Patched, pc: u16) -> Bool {
  for patched in [installed, next] {
    corrected = patched.corrections.map(one => List.filled_by(one.words.size, i => one.address + i))
    for own in corrected + patched.places.map(place => copy place.moved) {
      added = patched.places
        .filter(place => place.moved.any(at => own.has(at)))
        .flat_map(place => copy place.added)
      is_changed = (own + added).any(at => installed.words.get(at) != next.words.get(at))
      is_partway = (own.has(pc) and own[0] != pc) or added.has(pc)
      if is_partway and is_changed { return true }
    }
  }

  false
}

data Tally {
  installed: Int = 0,
  too_large: Int = 0,
  torn: Int = 0,
  forced: Int = 0,
  kept_added_code: Int = 0,
  torn_added_code: Int = 0,
}

fn install_at_random(seed: Int, edit tally: Tally, inserts: Bool = false) {
  var rng = random.new(seed)
  firmware = Firmware(assemble([rom]))
  var machine = Machine(firmware, Hardware { comparators: 2 }), installed = Patched {}
  for _ in 0..30 {
    _ = machine.run(rng.below(4))
    var next = random_patch(edit rng)
    if inserts { next.add_insertions(edit rng, installed) }
    hardware = Hardware { comparators: 1 + rng.below(3) }
    plan = Plan.with_insertions(firmware, next.corrections, next.insertions, hardware)
    force = rng.below(4) == 0
    pc = machine.pc()
    earlier = copy machine.plan
    is_torn = would_tear(installed, next, pc)

    if plan.registers.size > 2 {
      expect machine.install(plan, force) fails Refusal.exceeds_hardware
      expect machine.plan == earlier
      tally.too_large += 1
    } else if is_torn and not force {
      expect machine.install(plan) fails :inside_correction(at) and at == pc
      expect machine.plan == earlier
      tally.torn += 1
      if pc >= rom.size { tally.torn_added_code += 1 }
    } else {
      machine.install(plan, force)
      expect machine.plan == plan
      if not force and installed.places.first_where(place => place.added.has(pc)) is some(place) {
        expect place.added.all(at => next.words.get(at) == installed.words[at])
        tally.kept_added_code += 1
      }

      installed = next
      if is_torn { tally.forced += 1 } else { tally.installed += 1 }
    }

    expect machine.pc() == pc
  }
}

test "an install is refused just when it would tear a correction, or doesn't fit" (seed: u32) {
  var tally = Tally {}
  install_at_random(seed, edit tally)
}

test "those random installs reach every outcome" {
  var tally = Tally {}
  for seed in 0..200 { install_at_random(seed, edit tally) }
  expect tally.installed > 1000
    and tally.too_large > 100
    and tally.torn > 500
    and tally.forced > 100
}

test "with insertions too, an install is refused just when it would tear one, or doesn't fit" (
  seed: u32,
) {
  var tally = Tally {}
  install_at_random(seed, edit tally, inserts: true)
}

test "those random installs find the machine in added code, both kept and torn" {
  var tally = Tally {}
  for seed in 0..300 { install_at_random(seed, edit tally, inserts: true) }
  expect tally.kept_added_code > 100 and tally.torn_added_code > 500 and tally.installed > 500
}

fn words_given(corrections: [Correction], address: Int) -> Set<u16> {
  Set.of(corrections.filter_map(one => one.words.get(address - one.address)))
}

// Returns the patches with these added, and with the image as it is before any insertions.
fn Patched.plus(self, corrections: [Correction], insertions: [Insertion]) -> Patched {
  var next = Patched {
    corrections: corrections + @corrections,
    insertions: insertions + @insertions,
  }

  for edit one in next.corrections {
    for i in 0..one.words.size {
      for word in words_given(corrections, one.address + i) { one.words[i] = word }
      next.words[one.address + i] = one.words[i]
    }
  }

  next
}

// Returns the position of the lowest insertion whose word is changed by a correction from before
// it.
fn Patched.lowest_run_into(self, corrections: [Correction]) -> Int? {
  words = @plus([], []).words
  for address in 0..size + 1 {
    from_before = corrections.filter(one => one.address < address)
    if words_given(from_before, address).any(word => word != words[address])
        and @insertions.find_where(one => one.address == address) is some(position) {
      return position
    }
  }

  none
}

type Outcome =
  | added
  | overruled
  | forced
  | conflict
  | runs_in
  | resized
  | bad_insertion
  | too_large
  | torn

fn add_at_random(seed: Int) -> List<Outcome> {
  var rng = random.new(seed), outcomes = List<Outcome>()
  hardware = Hardware { comparators: 1, spare_words: 24, longest_diversion: 256 }
  var machine = Machine(Firmware(assemble([rom])), hardware), installed = Patched {}
  for _ in 0..15 {
    _ = machine.run(rng.below(4))
    var corrections = random_patch(edit rng).corrections
    if rng.below(4) == 0 { corrections += random_patch(edit rng).corrections }

    // A `here` does no harm where it is, but it takes two words once it's moved.
    if not installed.insertions.is_empty() and rng.below(3) == 0 {
      address = installed.insertions[rng.below(installed.insertions.size)].address
      if address < size { corrections.push(Correction { address, words: [here] }) }
    }

    var insertions = List<Insertion>()
    if rng.below(3) == 0 {
      insertions.push(Insertion { address: u16(rng.below(size + 1)), words: [nop] })
    }

    force = rng.below(4) == 0
    pc = machine.pc()
    earlier = copy machine.plan
    corrected = installed.plus(corrections, insertions)
    image = plain_image(corrected.words, corrected.insertions, installed.places)
    next = Patched { ..corrected, words: image.words, places: image.places }

    // The one comparator has to reach from the first changed word to the last.
    addresses = List.filled_by(next.words.size, at => at)
    changed = addresses.filter(at => rom.get(at) != next.words[at])
    reach = if changed.is_empty() { 0 } else { changed[changed.size - 1] - changed[0] + 1 }

    outcome: Outcome = if addresses.any(at => words_given(corrections, at).size > 1) {
      expect machine.add(corrections, insertions, force) fails BadCorrection.conflict(at)
        and words_given(corrections, at).size > 1
      :conflict
    } else if installed.lowest_run_into(corrections) is some(position) {
      expect machine.add(corrections, insertions, force) fails BadInsertion(bad)
        and bad == BadInsertion { position: insertions.size + position, flaw: :correction_runs_in }
      :runs_in
    } else if not image.faults.is_empty() {
      expect machine.add(corrections, insertions, force) fails BadInsertion(bad)
        and bad == image.faults[0]
      if image.faults[0].flaw == :resized { :resized } else { :bad_insertion }
    } else if reach > hardware.spare_words {
      expect machine.add(corrections, insertions, force) fails DoesNotFit.needs_spare_words(count)
        and count == reach
      :too_large
    } else if would_tear(installed, next, pc) and not force {
      expect machine.add(corrections, insertions) fails :inside_correction(at) and at == pc
      :torn
    } else {
      machine.add(corrections, insertions, force)
      is_torn = would_tear(installed, next, pc)
      overrules = next.corrections[corrections.size..] != installed.corrections
      installed = next
      if is_torn { :forced } else if overrules { :overruled } else { :added }
    }

    expect outcome is :added | :overruled | :forced or machine.plan == earlier
    expect machine.plan.corrections == installed.corrections
    expect machine.plan.insertions == installed.insertions
    expect words_fetched(machine.plan) == installed.words and machine.pc() == pc
    outcomes.push(outcome)
  }

  outcomes
}

test "additions keep every word that they don't overrule, and are refused just when they should be" (
  seed: u32,
) {
  _ = add_at_random(seed)
}

test "those random additions reach every outcome" {
  var outcomes = List<Outcome>()
  for seed in 0..400 { outcomes += add_at_random(seed) }
  for outcome in Outcome.all { expect outcomes.count(one => one == outcome) > 100 }
}
