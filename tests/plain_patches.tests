// Random patch sets, and a plain reading of the install's guard. It goes by whole images, and calls
// none of the package's functions.

import patchrom { Correction, Insertion }
import random { Rng }
import ./fixtures { nop, nops }
import ./plain_image { Placed, PlainImage, plain_image }

// The firmware is a loop of this many nops, so pc visits every address that a correction can have.
pub const size = 10

pub const rom: List<u16> = nops(size) + [0x1500, 0]

// `finished` is the image with both the corrections and the insertions.
pub data PatchSet {
  corrections: List<Correction>,
  insertions: List<Insertion>,
  finished: PlainImage,
}

// For an addition, `installed` has the places that there were before.
pub fn PatchSet.new(
  corrections: [Correction],
  insertions: [Insertion],
  installed: [Placed] = [],
) -> PatchSet {
  finished = plain_image(before_insertions(corrections), insertions, installed)
  PatchSet { corrections, insertions, finished }
}

// Returns the ROM's words with just the corrections.
pub fn before_insertions(corrections: [Correction]) -> List<u16> {
  var words = copy rom
  for one in corrections {
    for i, word in one.words { words[one.address + i] = word }
  }

  words
}

// The corrections may touch, overlap, be empty, or leave words as they were. A changed word is
// still a nop, since the chip ignores its register fields.
pub fn random_corrections(edit rng: Rng) -> List<Correction> {
  wanted = List.filled_by(size, _ => if rng.below(3) == 0 { nop + 1 } else { nop })
  var corrections = List<Correction>()
  for _ in 0..rng.below(4) {
    start = rng.below(size)
    end = start + rng.below(size - start + 1)
    corrections.push(Correction { address: u16(start), words: wanted[start..end] })
  }

  corrections
}

pub fn would_tear(installed: PatchSet, next: PatchSet, pc: u16) -> Bool {
  (before, after) = (installed.finished.words, next.finished.words)
  for patches in [installed, next] {
    corrected = patches.corrections.map(one => List.filled_by(one.words.size, i => one.address + i))
    for own in corrected + patches.finished.places.map(place => copy place.moved) {
      added = patches.finished.places
        .filter(place => place.moved.any(at => own.has(at)))
        .flat_map(place => copy place.added)
      is_changed = (own + added).any(at => before.get(at) != after.get(at))
      is_partway = (own.has(pc) and own[0] != pc) or added.has(pc)
      if is_partway and is_changed { return true }
    }
  }

  false
}
