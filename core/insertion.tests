import /tests/fixtures { jump, nop, nop_at, nops }

fn refusal(image: [u16], insertions: [Insertion]) -> (Int, Flaw)? {
  _ = insert(image, insertions) catch bad { return (bad.position, bad.flaw) }
  none
}

test "the fewest instructions that fill two words are moved, and a third word stays" {
  set = Op.set.encode(1, n: 7)
  expect insert(set + [9], [nop_at(0)]).words == jump(3) + [9, nop] + set + jump(2)
  expect insert([0x0101, 0, 9], [nop_at(0)]).words == jump(3) + [9, nop, 0x0101, 0] + jump(2)
  expect insert([0x0101] + set, [nop_at(0)]).words == jump(3) + [7, nop, 0x0101] + set + jump(3)
}

test "a moved here or call keeps its old address, and drops a register that it doesn't use" {
  added = insert([nop, 0x0c17, 0x16f7, 40], [nop_at(1)]).words[4..]
  expect added == [nop] + Op.set.encode(1, n: 1) + Op.set.encode(15, n: 4) + jump(40) + jump(4)

  expect insert([0x16f0, 40], [nop_at(0)]).words[3..]
    == Op.set.encode(15, n: 2) + jump(40) + jump(2)
}

test "added code goes in order of address, and insertions may touch or be empty" {
  layout = insert(nops(4), [nop_at(2), Insertion { address: 0, words: [] }])
  expect layout.words == jump(4) + jump(8) + nops(2) + jump(2) + nops(3) + jump(4)
  expect layout.detours == [
    Detour { position: 1, address: 0, moved_end: 2, added_at: 4, added_end: 8 },
    Detour { position: 0, address: 2, moved_end: 4, added_at: 8, added_end: 13 },
  ]
}

test "a local word gets the start of the added code added to it, once" {
  marked = Insertion { address: 0, words: [0, 1, 3], local: [2, 0, 2] }
  expect insert(nops(10), [marked]).words[10..13] == [10, 1, 13]
}

// A moved instruction has to be legal and whole.
expect refusal([0x1b00, nop], [nop_at(0)]) == (0, :illegal_instruction)
expect refusal([nop, 0xffff], [nop_at(0)]) == (0, :illegal_instruction)
expect refusal([0x1010, 0xffff, 0xffff], [nop_at(0)]) is none
expect refusal([], [nop_at(0)]) == (0, :past_end)
expect refusal([nop], [nop_at(0)]) == (0, :past_end)
expect refusal([nop, 0x1010], [nop_at(each(0, 1, 2, 0xffff))]) == (0, :past_end)
expect refusal(nops(65_536), [nop_at(0xffff)]) == (0, :past_end)

// Another insertion's added code isn't part of the image.
expect refusal(nops(3), [nop_at(each(2, 3)), nop_at(0)]) == (0, :past_end)

// A halt or a jump_to may be moved second, but not first.
expect refusal([each(0x0000, 0x0d10), nop], [nop_at(0)]) == (0, :nothing_follows)
expect refusal([nop, each(0x0000, 0x0d10)], [nop_at(0)]) is none

// A here may be moved first, but not second. One that's an operand, or isn't moved, does no harm.
expect refusal([each(nop, 0x0c10), each(0x0c00, 0x0cff)], [nop_at(0)]) == (0, :second_is_here)
expect refusal([0x1010, 0x0c10, 0x0c10], [nop_at(0)]) is none
expect refusal([nop, 0x1010, 0x0c10], [nop_at(0)]) is none

test "a second here ranks as an illegal second instruction does" {
  (second, flaw) = each((u16(0x0c10), Flaw.second_is_here), (u16(0xffff), Flaw.illegal_instruction))
  marked = Insertion { address: 0, words: [], local: [0] }
  expect refusal([0x0000, second], [nop_at(0)]) == (0, :nothing_follows)
  expect refusal([nop, nop, second], [nop_at(1), nop_at(0)]) == (0, :overlap)
  expect refusal(nops(3) + [second], [nop_at(2), marked]) == (1, :stray_mark)
  expect refusal([nop, second] + jump(1), [nop_at(9), marked]) == (1, flaw)
}

// A third word is moved too, though it stays.
expect refusal(nops(9), [nop_at(0), nop_at(each(0, 1))]) == (1, :overlap)
expect refusal([nop, 0x1010, nop, nop], [nop_at(2), nop_at(0)]) == (0, :overlap)

test "a mark has to be on a word, which can't count past the insertion's end" {
  insertion = Insertion { address: 0, words: [2, 3] }
  expect refusal(nops(2), [Insertion { ..insertion, local: [0] }]) is none
  expect refusal(nops(2), [Insertion { ..insertion, local: [0, 1] }]) == (0, :local_too_far)
  expect refusal(nops(2), [Insertion { ..insertion, local: [each(-1, 2)] }]) == (0, :stray_mark)
}

test "the insertion that passes the end of the ROM is the one that's named" {
  expect insert(nops(65_526), [nop_at(2), nop_at(0)]).words.size == 65_536
  expect refusal(nops(65_527), [nop_at(2), nop_at(0)]) == (0, :image_too_large)
  expect refusal(nops(65_534) + [0x1600, 0], [nop_at(0xfffe)]) == (0, :image_too_large)

  huge = Insertion { address: 0, words: List.filled(70_000, u16(0xffff)), local: [0] }
  expect refusal(nops(2), [huge]) == (0, :image_too_large)
}

test "only a jump, call or branch to the second moved instruction is refused" {
  for opcode in 0..256 {
    // The register fields make no difference.
    image = nops(3) + [u16(256 * opcode + 0x12), 1]
    expect refusal(image, [nop_at(0)])
      == if 0x15 <= opcode <= 0x1a { (0, :jump_to_second) } else { none }
  }
}

// A jump may go to the first, past the last, or to what was an operand.
expect refusal(nops(2) + jump(each(0, 2)), [nop_at(0)]) is none
expect refusal(Op.set.encode(1) + jump(1), [nop_at(0)]) is none

test "a jump to the second is found anywhere in the finished image" {
  // It's the second instruction itself.
  expect refusal([nop] + jump(1), [nop_at(0)]) == (0, :jump_to_second)

  // It's an operand and the word after it.
  expect refusal(nops(2) + [0x1010, 0x1500, 1], [nop_at(0)]) == (0, :jump_to_second)

  // It's among another insertion's words.
  jumper = Insertion { address: 0, words: jump(3) }
  expect refusal(nops(4), [jumper, nop_at(2)]) == (1, :jump_to_second)

  // It's the old last word and the first added one.
  expect refusal(nops(2) + [0x1500], [Insertion { address: 0, words: [1] }]) == (0, :jump_to_second)

  // It's the address of the added code, and the third word.
  image = [nop, 0x1010, 1] + nops(0x1500 - 3)
  expect refusal(image, [nop_at(0)]) == (0, :jump_to_second)
}

test "the pair that's given leads to the insertion that's named, though another is lower" {
  expect insert(nops(4) + jump(3) + jump(1), [nop_at(2), nop_at(0)]) fails BadInsertion(bad)
    and bad == BadInsertion { position: 1, flaw: :jump_to_second, jump_at: 6 }
}

test "words that only looked like such a jump before the image was finished don't count" {
  expect refusal(nops(9), [Insertion { address: 0, words: jump(1), local: [1] }]) is none
  expect refusal(nops(2) + [0x1010, 0x1500, 1], [nop_at(0), nop_at(2)]) is none
}

test "the last word of a full ROM isn't adjacent to the first" {
  image = [u16(0x14ff)] + nops(65_530)
  words = insert(image, [nop_at(0x14fe)]).words
  expect words.size == 65_536 and [words[0xffff], words[0]] == jump(0x14ff)
}
