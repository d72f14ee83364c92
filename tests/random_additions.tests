// Compares random additions with a plain reading of the rules, which goes by whole images and calls
// none of the package's functions.

import patchrom {
  BadCorrection, BadInsertion, Correction, DoesNotFit, Firmware, Hardware, Insertion, Machine,
  assemble,
}
import random
import ./fixtures { nop }
import ./plain_image { words_fetched }
import ./plain_patches { PatchSet, before_insertions, random_corrections, rom, size, would_tear }

const here: u16 = 0x0c00

fn words_given(corrections: [Correction], address: Int) -> Set<u16> {
  Set.of(corrections.filter_map(one => one.words.get(address - one.address)))
}

// Returns the patches with these added. Their words overrule those of the installed corrections.
fn PatchSet.plus(self, corrections: [Correction], insertions: [Insertion]) -> PatchSet {
  var all_corrections = corrections + @corrections
  for edit one in all_corrections {
    for i in 0..one.words.size {
      for word in words_given(corrections, one.address + i) { one.words[i] = word }
    }
  }

  PatchSet(all_corrections, insertions + @insertions, @finished.places)
}

// Returns the position of the lowest insertion whose word is changed by a correction from before
// it.
fn PatchSet.lowest_run_into(self, corrections: [Correction]) -> Int? {
  words = before_insertions(@corrections)
  for address in 0..size + 1 {
    from_before = corrections.filter(one => one.address < address)
    if words_given(from_before, address).any(word => word != words[address])
        and @insertions.find_where(one => one.address == address) is some(position) {
      return position
    }
  }

  none
}

type Outcome =
  | added
  | overruled
  | forced
  | conflict
  | runs_in
  | resized
  | bad_insertion
  | too_large
  | torn

fn add_at_random(seed: Int) -> List<Outcome> {
  var rng = random.new(seed), outcomes = List<Outcome>()
  hardware = Hardware { comparators: 1, spare_words: 24, longest_diversion: 256 }
  var machine = Machine(Firmware(assemble([rom])), hardware), installed = PatchSet([], [])
  for _ in 0..15 {
    _ = machine.run(rng.below(4))
    var corrections = random_corrections(edit rng)
    if rng.below(4) == 0 { corrections += random_corrections(edit rng) }

    // A `here` does no harm where it is, but it takes two words once it's moved.
    if not installed.insertions.is_empty() and rng.below(3) == 0 {
      address = installed.insertions[rng.below(installed.insertions.size)].address
      if address < size { corrections.push(Correction { address, words: [here] }) }
    }

    var insertions = List<Insertion>()
    if rng.below(3) == 0 {
      insertions.push(Insertion { address: u16(rng.below(size + 1)), words: [nop] })
    }

    force = rng.below(4) == 0
    pc = machine.pc()
    earlier = copy machine.plan
    next = installed.plus(corrections, insertions)
    image = next.finished

    // The one comparator has to reach from the first changed word to the last.
    addresses = List.filled_by(image.words.size, at => at)
    changed = addresses.filter(at => rom.get(at) != image.words[at])
    reach = if changed.is_empty() { 0 } else { changed[changed.size - 1] - changed[0] + 1 }

    outcome: Outcome = if addresses.any(at => words_given(corrections, at).size > 1) {
      expect machine.add(corrections, insertions, force) fails BadCorrection.conflict(at)
        and words_given(corrections, at).size > 1
      :conflict
    } else if installed.lowest_run_into(corrections) is some(position) {
      expect machine.add(corrections, insertions, force) fails BadInsertion(bad)
        and bad == BadInsertion { position: insertions.size + position, flaw: :correction_runs_in }
      :runs_in
    } else if not image.faults.is_empty() {
      expect machine.add(corrections, insertions, force) fails BadInsertion(bad)
        and bad == image.faults[0]
      if image.faults[0].flaw == :resized { :resized } else { :bad_insertion }
    } else if reach > hardware.spare_words {
      expect machine.add(corrections, insertions, force) fails DoesNotFit.needs_spare_words(count)
        and count == reach
      :too_large
    } else if would_tear(installed, next, pc) and not force {
      expect machine.add(corrections, insertions) fails :inside_correction(at) and at == pc
      :torn
    } else {
      machine.add(corrections, insertions, force)
      is_torn = would_tear(installed, next, pc)
      overrules = next.corrections[corrections.size..] != installed.corrections
      installed = next
      if is_torn { :forced } else if overrules { :overruled } else { :added }
    }

    expect outcome is :added | :overruled | :forced or machine.plan == earlier
    expect machine.plan.corrections == installed.corrections
    expect machine.plan.insertions == installed.insertions
    expect words_fetched(machine.plan) == installed.finished.words and machine.pc() == pc
    outcomes.push(outcome)
  }

  outcomes
}

test "additions keep every word that they don't overrule, and are refused just when they should be" (
  seed: u32,
) {
  _ = add_at_random(seed)
}

test "those random additions reach every outcome" {
  var outcomes = List<Outcome>()
  for seed in 0..400 { outcomes += add_at_random(seed) }
  for outcome in Outcome.all { expect outcomes.count(one => one == outcome) > 100 }
}
