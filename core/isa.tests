expect Op.add.encode(1, 2) == [0x0312]
expect Op.set.encode(15, n: 0xbeef) == [0x10f0, 0xbeef]
expect Op.jump.encode(8) == [0x1580, 0]
expect decode(0x1b00).0 is none and decode(0xffff).0 is none

test "a second word is kept whole" (op: Op, n: u16) {
  if op.size == 2 { expect op.encode(n: n)[1] == n }
}

test "every instruction decodes to what was encoded" {
  for op in Op.all {
    for a in 0..16 {
      for b in 0..16 {
        words = op.encode(u8(a), u8(b))
        expect words.size == op.size
        expect decode(words[0]) == (some(op), u8(a), u8(b))
      }
    }
  }
}
