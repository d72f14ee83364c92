// Random firmware. Words that are wholly random would fault at once, so these are mostly
// instructions that carry on, with few registers and with operands that are addresses in the image.

import random { Rng }

pub const image_size = 0x140

pub fn random_word(edit rng: Rng) -> u16 { u16(rng.below(65_536)) }

// If a jump lands on a word that holds one of these addresses, it's run as a nop.
pub fn random_address(edit rng: Rng) -> u16 { u16(0x100 + rng.below(0x40)) }

pub fn random_code(edit rng: Rng, size: Size) -> List<u16> {
  var words = List<u16>()
  while words.size < size {
    opcode = rng.below(0x1c)

    // These are halt, divide, read_rom and an illegal opcode, which tend to end a run.
    if opcode is 0x00 | 0x06 | 0x14 | 0x1b and rng.below(4) > 0 { continue }
    registers = if rng.below(8) == 0 { 16 } else { 4 }
    a = rng.below(registers)

    // No patch can bring back a program that has left the image, so jump_to is given an address.
    if opcode == 0x0d {
      words.extend([u16(0x1000 + 16 * a), random_address(edit rng)])
    }

    words.push(u16(256 * opcode + 16 * a + rng.below(registers)))
    if opcode >= 0x10 {
      words.push(if rng.below(100) == 0 { random_word(edit rng) } else { random_address(edit rng) })
    }
  }

  words.truncate(size)
  words
}

// The last instruction jumps back, so that the program doesn't run off the end.
pub fn random_image(edit rng: Rng) -> List<u16> {
  random_code(edit rng, image_size - 2) + [0x1500, 0x100]
}
