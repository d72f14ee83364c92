import /tests/fixtures { fix }

expect Firmware([0x12, 0x34, 0x00, 0xff]).words == [0x1234, 0x00ff]
expect Firmware([]).words.is_empty()
expect Firmware([1, 2, 3]) fails :odd_size(3)
expect Firmware(List.filled(131_072, u8(0))).words.size == 65_536
expect Firmware(List.filled(131_074, u8(0))) fails :too_large(131_074)

test "an assembled image reads back as the same words" (first: List<u16>, second: List<u16>) {
  expect Firmware(assemble([first, second])).words == first + second
}

// An image that's too large isn't cut down to fit.
expect Firmware(assemble([List.filled(70_000, u16(1))])) fails :too_large(140_000)

fn corrected(corrections: [Correction]) -> List<u16> {
  Firmware { words: [10, 11, 12, 13] }.corrected(corrections).words
}

expect corrected([]) == [10, 11, 12, 13]
expect corrected([fix(3, [7]), fix(0, [5, 6]), fix(2, [])]) == [5, 6, 12, 7]
expect corrected([fix(0, [5, 6]), fix(1, [6, 7])]) == [5, 6, 7, 13]
expect corrected([fix(0, [5]), fix(3, [6, 7])]) fails :outside_image(1)
expect corrected([fix(0xffff, [5, 6])]) fails :outside_image(0)
expect corrected([fix(0, [5, 6]), fix(1, [7])]) fails :conflict(1)
expect corrected([fix(0, [5]), fix(4, [6]), fix(1, [7])]) fails :outside_image(1)

// A correction that asks for the original word has still had its say.
expect corrected([fix(1, [11]), fix(1, [7])]) fails :conflict(1)

test "a conflict is reported where it is, even at the end of a full ROM" {
  full = Firmware { words: List.filled(65_536, u16(0)) }
  expect full.corrected([fix(0xfffd, [1, 2, 3]), fix(0xfffe, [2, 4])]) fails :conflict(0xffff)
}
