expect Op.add.encode(1, 2) == [0x0312]
expect Op.set.encode(15, n: 0xbeef) == [0x10f0, 0xbeef]
expect Op.jump.encode(n: 8) == [0x1500, 8]
expect Op.set.encode(1, 0, n: 5) == [0x1010, 5]
expect Op.set.encode(1) == [0x1010, 0]
expect decode(0x1b00).0 is none and decode(0xffff).0 is none

test "a second word is kept whole" (op: Op, n: u16) {
  if op.size == 2 { expect op.encode(n: n)[1] == n }
}

test "every instruction decodes to what was encoded" {
  for op in Op.all {
    for a in 0..16 {
      for b in 0..16 {
        word = u16(256 * Int(op.opcode) + 16 * a + b)
        expect decode(word) == (some(op), u8(a), u8(b))
        if (op.registers_used < 1 and a != 0) or (op.registers_used < 2 and b != 0) { continue }

        words = op.encode(u8(a), u8(b))
        expect words.size == op.size and words[0] == word
      }
    }
  }
}
