// Additions: how new fixes join those that a chip already has.
//
// A new correction's words overrule the installed ones, and every other fix stays. Installed added
// code stays where it is too, since the firmware may be holding an address in it. The flaws
// `:correction_runs_in` and `:resized` protect installed insertions, and are only found here.

part proofs/addition

import ./firmware { BadCorrection, Correction, Firmware, are_valid, is_in_place }
import ./grouping { DoesNotFit, Hardware, is_shortfall }
import ./insertion {
  BadInsertion, Detour, Insertion, Layout, added_size, are_by_address, are_packed, detour_at,
  has_own_words, insert, is_code_in_order,
}
import ./isa { address_count }
import ./plan { Plan, can_fit, differences, fit }

// Plans the installed fixes and these new ones afresh. The new ones come first in the plan's lists,
// and in a refusal's positions.
internal fn plan_addition(
  installed: Plan,
  corrections: [Correction],
  insertions: [Insertion],
  hardware: Hardware,
) -> Plan fails BadCorrection | BadInsertion | DoesNotFit {
  spec rom = installed.firmware
  spec before = rom.corrected(installed.corrections)
  spec after = before.corrected(corrections)
  spec all = insertions + installed.insertions
  spec finished = insert(after.words, all, installed.detours)
  spec runs_in = any one in installed.insertions {
    run_into(corrections, before.words, one.address)
  }

  spec resizes = any one in all { is_resized(after.words, one, installed.detours) }

  claim never panics
  claim terminates
  claim if succeeds { result.firmware == rom and result.insertions == all }
  claim if succeeds {
    is_merged(corrections, installed.corrections, result.corrections)
      and rom.corrected(result.corrections) == after
  }

  claim if succeeds {
    finished returns image
      and result.is_best_for(image.words, hardware)
      and result.detours == image.detours
  }

  // Installed code stays where it was, and so do its own words.
  claim if succeeds { start_as_installed(result.detours, installed.detours) }
  claim if succeeds {
    has_own_words(installed.insertions, installed.detours, result.words_seen())
  }

  // It's refused for just these reasons, and gives the first of them that's true.
  spec is_sound = after succeeds and not runs_in and finished succeeds and not resizes
  claim if is_sound and can_fit(rom.words, finished.words, hardware) { succeeds }
  claim is_sound == (succeeds or fails DoesNotFit)
  claim (fails BadCorrection) == not are_valid(corrections, rom.words.size)
  claim if fails BadCorrection(reason) { after fails reason }
  claim if fails BadInsertion(bad) {
    if first_run_into(installed, before.words, corrections) is some(position) {
      bad.flaw == :correction_runs_in and bad.position == insertions.size + position
    } else if finished succeeds {
      bad.flaw == :resized and is_resized(after.words, all[bad.position], installed.detours)
    } else {
      finished fails bad
    }
  }

  claim if fails BadInsertion(bad) { bad.flaw == :jump_to_second or bad.jump_at is none }
  claim if fails DoesNotFit(reason) {
    is_shortfall(reason, differences(rom.words, finished.words), hardware)
  }

  earlier = installed.firmware.corrected(installed.corrections) catch bad {
    panic("a plan's corrections are valid, but {bad}")
  }

  // From here on, the order of the steps is the order of the refusals.
  corrected = earlier.corrected(corrections)
  if first_run_into(installed, earlier.words, corrections) is some(position) {
    fail BadInsertion { position: insertions.size + position, flaw: :correction_runs_in }
  }

  all_insertions = insertions + installed.insertions
  image = insert(corrected.words, all_insertions, installed.detours)
  if first_resized(image.detours, installed.detours) is some(detour) {
    fail BadInsertion { position: detour.position, flaw: :resized }
  }

  proof installed_code_stays(corrected.words.size, installed.detours, image.detours, address_count)
  proof own_words_stay(installed, insertions, image)
  all_corrections = merge(corrections, installed.corrections, corrected.words)
  proof merging_loses_nothing(
    installed.firmware, corrections, installed.corrections, all_corrections,
  )
  fit(installed.firmware, all_corrections, all_insertions, image, hardware)
}

// Returns the added corrections and then the installed ones, which take their words from the image
// that has had both. An overruled one isn't cut or dropped, since an install guards it as a whole.
fn merge(added: [Correction], installed: [Correction], corrected: [u16]) -> List<Correction> {
  proved require are_valid(installed, corrected.size)
  proved require every one in added { is_in_place(one, corrected) }
  claim every one in result { is_in_place(one, corrected) }
  claim are_valid(result, corrected.size)

  added + installed.map(one => Correction { ..one, words: corrected[one.address..one.end()] })
}

// Returns the position of the plan's first insertion, by address, whose word would be changed by an
// added correction that starts before it. That may shift the instructions around the insertion.
// `earlier` is the firmware as the plan's corrections leave it.
fn first_run_into(plan: Plan, earlier: [u16], added: [Correction]) -> Size? {
  proved require earlier.size == plan.firmware.words.size, are_valid(added, earlier.size)
  claim if result is some(position) {
    plan.insertions.get(position) is some(named) and run_into(added, earlier, named.address)
  }

  claim every one in plan.insertions {
    if run_into(added, earlier, one.address) {
      result is some(position) and plan.insertions[position].address <= one.address
    }
  }

  if plan.detours.is_empty() { return none }
  is_run_into = words_run_into(earlier, added)
  plan.detours.first_where(detour => is_run_into[detour.address])?.position
}

// Returns whether each word would be changed by a correction that starts before it.
fn words_run_into(words: [u16], corrections: [Correction]) -> List<Bool> {
  proved require are_valid(corrections, words.size)
  claim result.size == words.size
  claim every address, is_run_into in result {
    is_run_into == run_into(corrections, words, address)
  }

  var is_run_into = List.filled(words.size, false)
  for correction in corrections {
    for i in 1..correction.words.size {
      address = correction.address + i
      if words[address] != correction.words[i] { is_run_into[address] = true }
    }
  }

  is_run_into
}

// Returns the first of these detours whose code is installed with another length. That would move
// the installed code that follows, so the last installed code doesn't count.
fn first_resized(detours: [Detour], installed: [Detour]) -> Detour? {
  proved require are_by_address(installed)
  claim if result is some(found) { detours.has(found) and changes_length(found, installed) }
  claim if result is none {
    every detour in detours { not changes_length(detour, installed) }
  }

  last_start = try installed.map(earlier => earlier.added_at).max()
  for detour in detours {
    earlier = detour_at(installed, detour.address) else continue
    if earlier.added_at < last_start and code_size(earlier) != code_size(detour) { return detour }
  }

  none
}

fn code_size(detour: Detour) -> Int { detour.added_end - detour.added_at }

// Below are the rules as the claims state them. They're never built, and call none of the code.

// Whether `merged` has the added corrections, and then each installed one at its full length, with
// all of its words that no added one covers.
pub spec fn is_merged(added: [Correction], installed: [Correction], merged: [Correction]) -> Bool {
  merged.size == added.size + installed.size
    and merged[..added.size] == added
    and every position, earlier in installed {
      is_kept(earlier, merged[added.size + position], added)
    }
}

spec fn is_kept(earlier: Correction, kept: Correction, added: [Correction]) -> Bool {
  kept.address == earlier.address
    and kept.words.size == earlier.words.size
    and every i, word in earlier.words {
      kept.words[i] == word or any one in added { one.covers(earlier.address + i) }
    }
}

// Whether one of the corrections starts before this address, and changes the word there.
pub spec fn run_into(corrections: [Correction], words: [u16], address: Int) -> Bool {
  any one in corrections {
    one.address < address
      and one.covers(address)
      and words.get(address) != one.words[address - one.address]
  }
}

// Whether it's installed with added code of another length, and other installed code follows that.
spec fn is_resized(image: [u16], insertion: Insertion, installed: [Detour]) -> Bool {
  any earlier in installed {
    earlier.address == insertion.address
      and earlier.added_end - earlier.added_at != added_size(image, insertion)
      and any other in installed { other.added_at > earlier.added_at }
  }
}

// The same as `is_resized`, but going by where the insertion has been laid out.
spec fn changes_length(detour: Detour, installed: [Detour]) -> Bool {
  any earlier in installed {
    earlier.address == detour.address
      and earlier.added_end - earlier.added_at != detour.added_end - detour.added_at
      and any other in installed { other.added_at > earlier.added_at }
  }
}

spec fn start_as_installed(detours: [Detour], installed: [Detour]) -> Bool {
  every earlier in installed {
    every detour in detours {
      if detour.address == earlier.address { detour.added_at == earlier.added_at }
    }
  }
}
