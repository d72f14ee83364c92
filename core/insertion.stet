// Makes room for new code. The instructions at an insertion's address give way to a jump, which
// leads to added code at the image's end: the new words, those instructions, and a jump back.

part insertion_rules, proofs/insertion, proofs/detours

import ./isa { Op, address_count }
import ./model { State, Trace }

// Words to run just before the instruction at an address. `local` has the indexes of those that
// count from the start of `words`. Each of them gets the address where the words land added to it.
pub data Insertion { address: u16, words: List<u16>, local: List<Int> = [] }

// `position` is the insertion's, in the list that was given. Only `jump_to_second` has a
// `jump_at`, which is the lowest address in the finished image from which two words read as one.
pub data BadInsertion { position: Size, flaw: Flaw, jump_at: u16? = none }

pub table Flaw        | description: Str {
  illegal_instruction | "would move an illegal instruction"
  past_end            | "would move an instruction that isn't wholly inside the image"
  nothing_follows     | "is at a halt or a jump_to, so what follows may not be code"
  jump_to_second      | "would move two instructions, and two words read as a jump to the second"
  overlap             | "would move a word that another insertion moves"
  stray_mark          | "marks a word that it doesn't have as local"
  local_too_far       | "has a local word that exceeds its length"
  image_too_large     | "would make the image longer than 65536 words"
  second_is_here      | "would move two instructions, and the second is a here"
  correction_runs_in  | "is installed at a word that a new correction would run into and change"
  resized             | "would change length, and other installed code follows its own"
}

BadInsertion is Shown {
  fn text(self) -> Text {
    reason = "the insertion at index {@position} {@flaw.description}"
    at = @jump_at else return reason
    "{reason} (the first word is at 0x{at.hex(4)} in the finished image)"
  }
}

// Where the insertion at a position in the list went. Each end is the address after the last word.
pub data Detour { position: Size, address: u16, moved_end: Size, added_at: Size, added_end: Size }

internal spec fn Detour.is_in_bounds(self, old_size: Int, new_size: Int) -> Bool {
  @address < @moved_end <= old_size <= @added_at < @added_end <= new_size
}

// An image with its added code. The detours are in order of address.
pub data Layout { words: List<u16>, detours: List<Detour> }

// Adds the insertions, which may come in any order, to an image that has had its corrections.
// `installed` has the detours of any that are already in a chip. Their added code goes first, in
// the order that it had, and the others' follows in order of address.
pub fn insert(image: [u16], insertions: [Insertion], installed: [Detour] = []) -> Layout
    fails BadInsertion {
  require image.size <= address_count
  proved require are_installed(installed, insertions, image.size)
  claim never panics
  claim terminates
  claim if succeeds { is_laid_out(image, insertions, result.words, result.detours) }
  claim if succeeds { is_code_in_order(result.detours, installed) }
  claim if succeeds { has_own_words(insertions, result.detours, result.words) }
  claim if insertions.is_empty() {
    succeeds and result.words == image and result.detours.is_empty()
  }

  // Nothing's wrong with a set that's accepted, and a refusal names a real flaw.
  claim if succeeds {
    are_sound(image, insertions) and every insertion in insertions {
      not jumps_to_second(image, insertion.address, result.words)
    }
  }

  claim if fails BadInsertion(bad) {
    if bad.flaw == :jump_to_second {
      insertions.get(bad.position) is some(insertion)
        and lay_out(image, insertions, installed) returns finished
        and jumps_to_second(image, insertion.address, finished.words)
        and is_first_jump(finished.words, bad.jump_at, insertion.address + 1)
    } else {
      has_flaw(image, insertions, bad.position, bad.flaw) and bad.jump_at is none
    }
  }

  layout = lay_out(image, insertions, installed)
  if insertions.is_empty() { return layout }

  // A second moved instruction has been overwritten by the jump's operand, so nothing may go there.
  jumps = first_jumps(layout.words)
  for detour in layout.detours {
    moves_two = isa.decode(image[detour.address]).0 is some(first) and first.size == 1
    if moves_two and jumps[detour.address + 1] is some(at) {
      fail BadInsertion { position: detour.position, flaw: :jump_to_second, jump_at: at }
    }
  }

  layout
}

internal fn detour_at(detours: [Detour], address: u16) -> Detour? {
  proved require are_by_address(detours)
  claim if result is some(found) { detours.has(found) and found.address == address }
  claim every detour in detours {
    if detour.address == address { result == detour }
  }

  found = try detours.get(detours.partition_point(detour => detour.address < address))
  if found.address == address { found } else { none }
}

// Returns where the first jump, call or branch to each of these words is. Code can't be told from
// tables and operands, so any two adjacent words count.
fn first_jumps(words: [u16]) -> List<u16?> {
  require words.size <= address_count
  claim result.size == words.size
  claim every address, found in result { is_first_jump(words, found, address) }

  var jumps: List<u16?> = List.filled(words.size, none)
  for at, target in words {
    invariant every address, found in jumps { is_first_jump(words[..at], found, address) }

    is_operand = at > 0 and isa.decode(words[at - 1]).0 is some(op) and op.has_target()
    if is_operand and target < words.size and jumps[target] is none { jumps[target] = u16(at - 1) }
  }

  jumps
}

// Finishes the image, and finds every flaw that it doesn't take a finished image to see.
fn lay_out(image: [u16], insertions: [Insertion], installed: [Detour]) -> Layout
    fails BadInsertion {
  require image.size <= address_count
  proved require are_installed(installed, insertions, image.size)
  claim never panics
  claim terminates
  claim if succeeds { is_laid_out(image, insertions, result.words, result.detours) }
  claim if succeeds { is_code_in_order(result.detours, installed) }
  claim if succeeds { are_sound(image, insertions) }
  claim if fails BadInsertion(bad) {
    has_flaw(image, insertions, bad.position, bad.flaw) and bad.jump_at is none
  }

  by_address = positions_by_address(insertions)
  check(image, insertions, by_address)
  order = by_address.sorted_by(position => rank(insertions[position].address, installed))
  layout = place(image, insertions, order)
  proof ranks_give_order(image, insertions, installed, order, layout.detours)
  layout
}

// Added code goes in order of this: the installed code as it was, and then the rest by address.
fn rank(address: u16, installed: [Detour]) -> Int {
  proved require are_by_address(installed)

  detour_at(installed, address)?.added_at else (address_count + address)
}

// Fails with the first flaw, by address, of those that `lay_out` finds.
fn check(image: [u16], insertions: [Insertion], by_address: [Int]) fails BadInsertion {
  require image.size <= address_count
  proved require is_address_order(insertions, by_address)
  claim if succeeds { are_sound(image, insertions) }
  claim if fails BadInsertion(bad) {
    has_flaw(image, insertions, bad.position, bad.flaw) and bad.jump_at is none
  }

  var size = image.size, last_moved_end = 0
  proof order_is_ignored(image, insertions, by_address)
  for done, position in by_address {
    invariant size == image.size + added_by(image, insertions, by_address[..done])
    invariant 0 <= size <= address_count
    invariant last_moved_end
      == if done == 0 {
        0
      } else {
        moved_end_of(image, insertions[by_address[done - 1]].address)
      }

    invariant every j in 0..done { is_sound_alone(image, insertions[by_address[j]]) }
    invariant every j in 0..done {
      every i in 0..j {
        moved_end_of(image, insertions[by_address[i]].address) <= insertions[by_address[j]].address
      }
    }

    insertion = insertions[position]
    if insertion.address < last_moved_end { fail BadInsertion { position, flaw: :overlap } }

    (moved_end, code) = insertion.detour_from(image, size) catch flaw {
      fail BadInsertion { position, flaw }
    }

    size += code.size
    last_moved_end = moved_end
  }

  prove every insertion in insertions { is_sound_alone(image, insertion) }
  prove every position in 0..insertions.size { not has_flaw(image, insertions, position, :overlap) }
}

// Adds the insertions' code to the image, in this order of their positions.
fn place(image: [u16], insertions: [Insertion], order: [Int]) -> Layout {
  require image.size <= address_count
  proved require are_sound(image, insertions), is_order_of(insertions, order)
  claim is_laid_out(image, insertions, result.words, result.detours)
  claim follow_order(result.detours, order)

  var words = copy image, detours = List<Detour>()
  proof order_is_ignored(image, insertions, order)
  for done, position in order {
    invariant detours.size == done and every i, detour in detours { detour.position == order[i] }
    invariant words.size == image.size + added_by(image, insertions, order[..done])
    invariant are_in_sequence(detours, image.size, words.size)
    invariant every detour in detours { is_in_place(image, insertions, detour, words) }
    invariant keeps_the_rest(image, detours, words)

    insertion = insertions[position]
    address = insertion.address
    prove words.size + added_size(image, insertion)
      == image.size + added_by(image, insertions, order[..done + 1])
    (moved_end, code) = insertion.detour_from(image, words.size) catch flaw {
      panic("an insertion was checked, but {flaw.description}")
    }

    prove every detour in detours { detour.moved_end <= address or moved_end <= detour.address }
    added_at = words.size
    words[address..address + 2].copy_from(Op.jump.encode(n: u16(added_at)))
    words.extend(code)
    detours.push(Detour { position, address, moved_end, added_at, added_end: words.size })
  }

  spec placed = detours
  detours.sort_by(detour => detour.address)
  proof sorting_keeps_layout(image, insertions, order, words, placed, detours)
  Layout { words, detours }
}

fn positions_by_address(insertions: [Insertion]) -> List<Int> {
  claim is_address_order(insertions, result)

  positions = List.filled_by(insertions.size, position => position)
  positions.sorted_by(position => insertions[position].address)
}

// Returns the address after the moved instructions, and the added code that would go at `start`.
fn Insertion.detour_from(self, image: [u16], start: Size) -> (Size, List<u16>) fails Flaw {
  require image.size <= address_count
  claim if succeeds {
    is_sound_alone(image, self) and start + result.1.size <= address_count
  }

  claim if succeeds {
    result.0 == moved_end_of(image, @address) and result.1 == added_code(image, self, start)
  }

  claim if fails Flaw(flaw) {
    if flaw == :image_too_large {
      start + added_size(image, self) > address_count
    } else {
      has_own_flaw(image, self, flaw)
    }
  }

  first = op_at(image, @address)
  if first is :halt | :jump_to { fail :nothing_follows }

  var moved = relocated(image, @address, first), moved_end = @address + Int(first.size)
  if first.size == 1 {
    second = op_at(image, moved_end)

    // It would tell the firmware to come back to what's now the jump's operand.
    if second == :here { fail :second_is_here }
    moved.extend(relocated(image, u16(moved_end), second))
    moved_end += second.size
  }

  for mark in @local {
    word = @words.get(mark) else fail :stray_mark
    if word > @words.size { fail :local_too_far }
  }

  if @words.size + moved.size + 2 > address_count - start { fail :image_too_large }

  // This sets a word and doesn't add to it, so it's harmless to mark one twice.
  var own = copy @words
  for mark in @local { own[mark] = u16(start + @words[mark]) }
  prove own == placed_words(self, start)
  (moved_end, own + moved + Op.jump.encode(n: u16(moved_end)))
}

fn op_at(image: [u16], address: Size) -> Op fails Flaw {
  claim if succeeds {
    op_in(image, address) == result and address + result.size <= image.size
  }

  claim if fails Flaw(flaw) {
    (flaw == :past_end and end_of(image, address) > image.size)
      or (flaw == :illegal_instruction and is_illegal(image, address))
  }

  word = image.get(address) else fail :past_end
  op = isa.decode(word).0 else fail :illegal_instruction
  if address + op.size > image.size { fail :past_end }
  op
}

// Returns words that do what the instruction at this address does, wherever they're put.
fn relocated(image: [u16], address: u16, op: Op) -> List<u16> {
  require address + Int(op.size) <= image.size
  proved require op_in(image, address) == op
  claim result == moved_copy(image, address)

  a = isa.decode(image[address]).1
  match op {
    :here => Op.set.encode(a, n: address)
    :call => Op.set.encode(a, n: address +% 2) + Op.jump.encode(n: image[Int(address) + 1])
    else => copy image[address..address + Int(op.size)]
  }
}
