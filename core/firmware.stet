// Firmware images, which hold 16-bit words with the high byte first.

import ./isa { address_count }

// Each case has the image's size in bytes.
pub type BadImage = odd_size(Size) | too_large(Size)

BadImage is Shown {
  fn text(self) -> Text {
    match self {
      :odd_size(size) => "an image of {size} bytes ends partway through a word"
      :too_large(size) => "an image of {size} bytes doesn't fit in {address_count} words of ROM"
    }
  }
}

pub type Firmware { pub readonly words: List<u16> } where words.size <= address_count

pub fn Firmware.new(image: [u8]) -> Firmware fails BadImage {
  claim fails == (image.size % 2 == 1 or image.size > 131_072)
  claim if succeeds {
    2 * result.words.size == image.size and every address, word in result.words {
      word == 256 * Int(image[2 * address]) + image[2 * address + 1]
    }
  }

  if image.size % 2 == 1 { fail :odd_size(image.size) }
  if image.size > 2 * address_count { fail :too_large(image.size) }
  Firmware { words: List.filled_by(image.size / 2, address => image.load_be16(2 * address)) }
}

// Returns the bytes of an image that has these instructions and tables, one after another.
pub fn assemble(parts: [List<u16>]) -> List<u8> {
  var image = List<u8>()
  for part in parts {
    for word in part { image.put_be16(word) }
  }

  image
}
