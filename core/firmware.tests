expect Firmware([0x12, 0x34, 0x00, 0xff]).words == [0x1234, 0x00ff]
expect Firmware([]).words.is_empty()
expect Firmware([1, 2, 3]) fails :odd_size(3)
expect Firmware(List.filled(131_072, u8(0))).words.size == 65_536
expect Firmware(List.filled(131_074, u8(0))) fails :too_large(131_074)

test "an assembled image reads back as the same words" (first: List<u16>, second: List<u16>) {
  expect Firmware(assemble([first, second])).words == first + second
}
