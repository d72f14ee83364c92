// Makes room for new code. The instructions at an insertion's address give way to a jump, which
// leads to added code at the image's end: the new words, those instructions, and a jump back.

import ./isa { Op, address_count }

// Words to run just before the instruction at an address. `local` has the indexes of those that
// count from the start of `words`. Each of them gets the address where the words land added to it.
pub data Insertion { address: u16, words: List<u16>, local: List<Int> = [] }

// `position` is the insertion's, in the list that was given.
pub data BadInsertion { position: Size, flaw: Flaw }

pub table Flaw        | description: Str {
  illegal_instruction | "would move an illegal instruction"
  past_end            | "would move an instruction that isn't wholly inside the image"
  nothing_follows     | "is at a halt or a jump_to, so what follows may not be code"
  jump_to_second      | "would move two instructions, and something jumps to the second"
  overlap             | "would move a word that another insertion moves"
  stray_mark          | "marks a word that it doesn't have as local"
  local_too_far       | "has a local word that exceeds its length"
  image_too_large     | "would make the image longer than 65536 words"
}

BadInsertion is Shown {
  fn text(self) -> Text { "the insertion at index {@position} {@flaw.description}" }
}

// Where the insertion at a position in the list went. Each end is the address after the last word.
pub data Detour { position: Size, address: u16, moved_end: Size, added_at: Size, added_end: Size }

// Whether it moved any of the words from `start` up to `end`.
internal fn Detour.moved_any(self, start: Int, end: Int) -> Bool {
  start < end and start < @moved_end and @address < end
}

internal spec fn Detour.is_in_bounds(self, image_size: Int) -> Bool {
  @address < @moved_end <= @added_at < @added_end <= image_size
}

// An image with its added code. The detours are in order of address.
pub data Layout { words: List<u16>, detours: List<Detour> }

// Adds the insertions, which may come in any order, to an image that has had its corrections.
pub fn insert(image: [u16], insertions: [Insertion]) -> Layout fails BadInsertion {
  require image.size <= address_count

  layout = lay_out(image, insertions)
  if insertions.is_empty() { return layout }

  // A second moved instruction has been overwritten by the jump's operand, so nothing may go there.
  is_target = jump_targets(layout.words)
  for detour in layout.detours {
    moves_two = isa.decode(image[detour.address]).0 is some(first) and first.size == 1
    if moves_two and is_target[detour.address +% 1] {
      fail BadInsertion { position: detour.position, flaw: :jump_to_second }
    }
  }

  layout
}

// Returns whether a jump, call or branch goes to each address. Code can't be told from tables and
// operands, so any two adjacent words count.
fn jump_targets(words: [u16]) -> List<Bool> {
  var is_target = List.filled(address_count, false)
  for at in 1..words.size {
    if isa.decode(words[at - 1]).0 is some(op) and op.has_target() { is_target[words[at]] = true }
  }

  is_target
}

fn lay_out(image: [u16], insertions: [Insertion]) -> Layout fails BadInsertion {
  require image.size <= address_count

  var words = copy image, detours = List<Detour>()
  positions = List.filled_by(insertions.size, position => position)
  for position in positions.sorted_by(position => insertions[position].address) {
    insertion = insertions[position]
    address = insertion.address
    if detours.last() is some(earlier) and address < earlier.moved_end {
      fail BadInsertion { position, flaw: :overlap }
    }

    (moved_end, code) = insertion.detour_from(image, words.size) catch flaw {
      fail BadInsertion { position, flaw }
    }

    added_at = words.size
    words[address..address + 2].copy_from(Op.jump.encode(n: u16(added_at)))
    words.extend(code)
    detours.push(Detour { position, address, moved_end, added_at, added_end: words.size })
  }

  Layout { words, detours }
}

// Returns the address after the moved instructions, and the added code that would go at `start`.
fn Insertion.detour_from(self, image: [u16], start: Size) -> (Size, List<u16>) fails Flaw {
  first = op_at(image, @address)
  if first is :halt | :jump_to { fail :nothing_follows }

  var moved = relocated(image, @address, first), moved_end = @address + Int(first.size)
  if first.size == 1 {
    second = op_at(image, moved_end)
    moved.extend(relocated(image, u16(moved_end), second))
    moved_end += second.size
  }

  for mark in @local {
    word = @words.get(mark) else fail :stray_mark
    if word > @words.size { fail :local_too_far }
  }

  if @words.size + moved.size + 2 > address_count - start { fail :image_too_large }

  // This sets a word and doesn't add to it, so it's harmless to mark one twice.
  var own = copy @words
  for mark in @local { own[mark] = u16(start + @words[mark]) }
  (moved_end, own + moved + Op.jump.encode(n: u16(moved_end)))
}

fn op_at(image: [u16], address: Size) -> Op fails Flaw {
  word = image.get(address) else fail :past_end
  op = isa.decode(word).0 else fail :illegal_instruction
  if address + op.size > image.size { fail :past_end }
  op
}

// Returns words that do what the instruction at this address does, wherever they're put.
fn relocated(image: [u16], address: u16, op: Op) -> List<u16> {
  require address + Int(op.size) <= image.size

  a = isa.decode(image[address]).1
  match op {
    :here => Op.set.encode(a, n: address)
    :call => Op.set.encode(a, n: address +% 2) + Op.jump.encode(n: image[Int(address) + 1])
    else => copy image[address..address + Int(op.size)]
  }
}
