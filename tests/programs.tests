// Random firmware. Words that are wholly random would fault at once, so these are mostly
// instructions, with few registers and with operands that are mostly addresses in the image.

import random { Rng }

pub const image_size = 64

pub fn random_word(edit rng: Rng) -> u16 { u16(rng.below(65_536)) }

pub fn random_code(edit rng: Rng, size: Size) -> List<u16> {
  var words = List<u16>()
  while words.size < size {
    opcode = rng.below(0x1c)
    registers = if rng.below(8) == 0 { 16 } else { 3 }
    words.push(u16(256 * opcode + 16 * rng.below(registers) + rng.below(registers)))
    if opcode >= 0x10 {
      words.push(if rng.below(8) == 0 { random_word(edit rng) } else { u16(rng.below(image_size)) })
    }
  }

  words.truncate(size)
  words
}
