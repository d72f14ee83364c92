// Firmware images, which hold 16-bit words with the high byte first, and the corrections that
// overwrite them.

import ./insertion { BadInsertion, Insertion, insert }
import ./isa { address_count }

// Each case has the image's size in bytes.
pub type BadImage = odd_size(Size) | too_large(Size)

BadImage is Shown {
  fn text(self) -> Text {
    match self {
      :odd_size(size) => "an image of {size.with_noun("byte")} ends partway through a word"
      :too_large(size) => "an image of {size} bytes doesn't fit in {address_count} words of ROM"
    }
  }
}

pub type Firmware { pub readonly words: List<u16> } where words.size <= address_count

pub fn Firmware.new(image: [u8]) -> Firmware fails BadImage {
  claim fails == (image.size % 2 == 1 or image.size > 131_072)
  claim if succeeds { is_image_of(image, result.words) }

  // A refusal's reason is true.
  claim if fails :odd_size(size) { size == image.size and size % 2 == 1 }
  claim if fails :too_large(size) { size == image.size and size > 131_072 }

  if image.size % 2 == 1 { fail :odd_size(image.size) }
  if image.size > 2 * address_count { fail :too_large(image.size) }
  Firmware { words: List.filled_by(image.size / 2, address => image.load_be16(2 * address)) }
}

// Returns the bytes of an image that has these instructions and tables, one after another.
pub fn assemble(parts: [List<u16>]) -> List<u8> {
  claim is_image_of(result, parts.flat_map(part => part))

  var image = List<u8>()
  for part in parts {
    for word in part { image.put_be16(word) }
  }

  image
}

spec fn is_image_of(image: [u8], words: [u16]) -> Bool {
  2 * words.size == image.size and every address, word in words {
    word == 256 * Int(image[2 * address]) + image[2 * address + 1]
  }
}

// Words that replace those from an address on. Addresses count words, and not bytes.
pub data Correction { address: u16, words: List<u16> }

// The address after its last word.
internal fn Correction.end(self) -> Int { @address + @words.size }

// `outside_image` has the correction's position in the list, and `conflict` has an address.
pub type BadCorrection = outside_image(Size) | conflict(u16)

BadCorrection is Shown {
  fn text(self) -> Text {
    match self {
      :outside_image(position) => "the correction at index {position} goes past the image's end"
      :conflict(address) => "two corrections give different words for address 0x{address.hex(4)}"
    }
  }
}

internal spec fn Correction.covers(self, address: Int) -> Bool {
  @address <= address < @address + @words.size
}

// Whether `after` has each correction's words, and is the same as `before` everywhere else.
pub spec fn is_corrected(before: [u16], corrections: [Correction], after: [u16]) -> Bool {
  after.size == before.size
    and (every correction in corrections { is_in_place(correction, after) })
    and every address in 0..before.size {
      after[address] == before[address]
        or any correction in corrections { correction.covers(address) }
    }
}

internal spec fn is_in_place(correction: Correction, words: [u16]) -> Bool {
  correction.address + correction.words.size <= words.size
    and every i, word in correction.words { words[correction.address + i] == word }
}

// Whether the corrections stay inside an image of this size, and agree wherever they overlap.
pub spec fn are_valid(corrections: [Correction], size: Int) -> Bool {
  every one in corrections {
    one.address + one.words.size <= size and every other in corrections { one.agrees_with(other) }
  }
}

spec fn Correction.agrees_with(self, other: Correction) -> Bool {
  every i, word in @words {
    if other.covers(@address + i) { other.words[@address + i - other.address] == word }
  }
}

spec fn disagree_at(corrections: [Correction], address: Int) -> Bool {
  any one in corrections {
    one.covers(address) and any other in corrections {
      other.covers(address)
        and one.words[address - one.address] != other.words[address - other.address]
    }
  }
}

// Returns the firmware that the chip should have been made with. Corrections may come in any order,
// and may overlap where they agree.
pub fn Firmware.corrected(self, corrections: [Correction]) -> Firmware fails BadCorrection {
  claim succeeds == are_valid(corrections, @words.size)
  claim if succeeds { is_corrected(@words, corrections, result.words) }

  // A refusal never sends the caller to a correction or an address that has nothing wrong with it.
  claim if fails :outside_image(position) {
    corrections.get(position) is some(stray) and stray.address + stray.words.size > @words.size
  }

  claim if fails :conflict(address) { disagree_at(corrections, address) }

  var words = copy @words
  for position, correction in corrections {
    // A word that has been written to holds what one of the corrections gave it.
    invariant every address, word in words {
      if any earlier in corrections[..position] { earlier.covers(address) } {
        any earlier in corrections[..position] {
          earlier.covers(address) and earlier.words[address - earlier.address] == word
        }
      }
    }

    start = Int(correction.address)
    if correction.words.size > words.size - start { fail :outside_image(position) }
    words[start..start + correction.words.size].copy_from(correction.words)
  }

  // Where two disagree, the later one has overwritten the earlier.
  for correction in corrections {
    for i, word in correction.words {
      address = correction.address + i
      if words[address] != word { fail :conflict(u16(address)) }
    }
  }

  prove every correction in corrections { is_in_place(correction, words) }
  Firmware { words }
}

// The same, but then it adds the insertions, which may also come in any order and make it longer.
pub fn Firmware.corrected_with_insertions(
  self,
  corrections: [Correction],
  insertions: [Insertion],
) -> Firmware fails BadCorrection | BadInsertion {
  // The corrections apply first, and are the first to be refused.
  claim (fails BadCorrection) == not are_valid(corrections, @words.size)
  claim if fails BadCorrection(reason) { @corrected(corrections) fails reason }
  claim if fails BadInsertion(reason) {
    insert(@corrected(corrections).words, insertions) fails reason
  }

  claim if succeeds {
    result.words == insert(@corrected(corrections).words, insertions).words
  }

  Firmware { words: insert(@corrected(corrections).words, insertions).words }
}
