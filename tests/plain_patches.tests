// Random patch sets, and a plain reading of the install's guard. It goes by whole images, and calls
// none of the package's functions.

import patchrom { Correction, Insertion }
import random { Rng }
import ./fixtures { nop, nops }
import ./plain_image { Placed }

// The firmware is a loop of this many nops, so pc visits every address that a correction can have.
pub const size = 10

pub const rom: List<u16> = nops(size) + [0x1500, 0]

pub data Patched {
  corrections: List<Correction> = [],
  insertions: List<Insertion> = [],
  words: List<u16> = rom,
  places: List<Placed> = [],
}

// The corrections may touch, overlap, be empty, or leave words as they were. A changed word is
// still a nop, since the chip ignores its register fields.
pub fn random_patch(edit rng: Rng) -> Patched {
  wanted = List.filled_by(size, _ => if rng.below(3) == 0 { nop + 1 } else { nop })
  var patched = Patched {}
  for _ in 0..rng.below(4) {
    start = rng.below(size)
    end = start + rng.below(size - start + 1)
    patched.corrections.push(Correction { address: u16(start), words: wanted[start..end] })
    patched.words[start..end].copy_from(wanted[start..end])
  }

  patched
}

pub fn would_tear(installed: Patched, next: Patched, pc: u16) -> Bool {
  for patched in [installed, next] {
    corrected = patched.corrections.map(one => List.filled_by(one.words.size, i => one.address + i))
    for own in corrected + patched.places.map(place => copy place.moved) {
      added = patched.places
        .filter(place => place.moved.any(at => own.has(at)))
        .flat_map(place => copy place.added)
      is_changed = (own + added).any(at => installed.words.get(at) != next.words.get(at))
      is_partway = (own.has(pc) and own[0] != pc) or added.has(pc)
      if is_partway and is_changed { return true }
    }
  }

  false
}
