// Makes room for new code. The instructions at an insertion's address give way to a jump, which
// leads to added code at the image's end: the new words, those instructions, and a jump back.
//
// This file decides which insertions are refused, and insertion_layout.stet builds the image.
// An addition has one more check before these and one after, which are in addition.stet.

part insertion_layout, insertion_rules, proofs/insertion, proofs/detours

import ./isa { Op, address_count }
import ./model { State, Trace }

// Words to run just before the instruction at an address. `local` has the indexes of those that
// count from the start of `words`. Each of them gets the address where the words land added to it.
pub data Insertion { address: u16, words: List<u16>, local: List<Int> = [] }

// `position` is the insertion's, in the list that was given. Only `jump_to_second` has a
// `jump_at`, which is the lowest address in the finished image from which two words read as one.
pub data BadInsertion { position: Size, flaw: Flaw, jump_at: u16? = none }

// Callers can see the order of these rows, so a new one goes last. `insert` has the order in which
// they're looked for.
pub table Flaw        | description: Str {
  illegal_instruction | "would move an illegal instruction"
  past_end            | "would move an instruction that isn't wholly inside the image"
  nothing_follows     | "is at a halt or a jump_to, so what follows may not be code"
  jump_to_second      | "would move two instructions, and two words read as a jump to the second"
  overlap             | "would move a word that another insertion moves"
  stray_mark          | "marks a word that it doesn't have as local"
  local_too_far       | "has a local word that exceeds its length"
  image_too_large     | "would make the image longer than 65536 words"
  second_is_here      | "would move two instructions, and the second is a here"
  correction_runs_in  | "is installed at a word that a new correction would run into and change"
  resized             | "would change length, and other installed code follows its own"
}

BadInsertion is Shown {
  fn text(self) -> Text {
    reason = "the insertion at index {@position} {@flaw.description}"
    at = @jump_at else return reason
    "{reason} (the first word is at 0x{at.hex(4)} in the finished image)"
  }
}

// Where the insertion at a position in the list went. Each end is the address after the last word.
pub data Detour { position: Size, address: u16, moved_end: Size, added_at: Size, added_end: Size }

internal spec fn Detour.is_in_bounds(self, old_size: Int, new_size: Int) -> Bool {
  @address < @moved_end <= old_size <= @added_at < @added_end <= new_size
}

// An image with its added code. The detours are in order of address.
pub data Layout { words: List<u16>, detours: List<Detour> }

// Adds the insertions, which may come in any order, to an image that has had its corrections.
// `installed` has the detours of any that are already in a chip. Their added code goes first, in
// the order that it had, and the others' follows in order of address.
pub fn insert(image: [u16], insertions: [Insertion], installed: [Detour] = []) -> Layout
    fails BadInsertion {
  require image.size <= address_count
  proved require are_installed(installed, insertions, image.size)
  claim never panics
  claim terminates
  claim if succeeds { is_laid_out(image, insertions, result.words, result.detours) }
  claim if succeeds { is_code_in_order(result.detours, installed) }
  claim if succeeds { has_own_words(insertions, result.detours, result.words) }
  claim if insertions.is_empty() {
    succeeds and result.words == image and result.detours.is_empty()
  }

  // Nothing's wrong with a set that's accepted, and a refusal names a real flaw.
  claim if succeeds { are_sound(image, insertions) }
  claim if succeeds { have_no_jump_to_second(image, insertions, result.words) }
  claim if fails BadInsertion(bad) {
    if are_sound(image, insertions) {
      names_jump_to_second(bad, image, insertions, lay_out(image, insertions, installed).words)
    } else {
      names_flaw(bad, image, insertions)
    }
  }

  // The order of these steps is the order of the refusals.
  check_before_layout(image, insertions)
  layout = lay_out(image, insertions, installed)
  check_jumps_to_second(image, layout)
  layout
}

// Fails with the first flaw that can be seen without a finished image. It goes through the
// insertions by address, and looks at each for an overlap, then a flaw of its own, and then room.
fn check_before_layout(image: [u16], insertions: [Insertion]) fails BadInsertion {
  require image.size <= address_count
  claim succeeds == are_sound(image, insertions)
  claim if fails BadInsertion(bad) { names_flaw(bad, image, insertions) }

  by_address = positions_by_address(insertions)
  var size = image.size, last_moved_end = 0
  proof order_is_ignored(image, insertions, by_address)
  for done, position in by_address {
    invariant size == image.size + added_by(image, insertions, by_address[..done])
    invariant 0 <= size <= address_count
    invariant last_moved_end
      == if done == 0 {
        0
      } else {
        moved_end_of(image, insertions[by_address[done - 1]].address)
      }

    invariant every j in 0..done { is_sound_alone(image, insertions[by_address[j]]) }
    invariant every j in 0..done {
      every i in 0..j {
        moved_end_of(image, insertions[by_address[i]].address) <= insertions[by_address[j]].address
      }
    }

    insertion = insertions[position]
    if insertion.address < last_moved_end { fail BadInsertion { position, flaw: :overlap } }
    insertion.check_alone(image) catch flaw { fail BadInsertion { position, flaw } }
    size += insertion.code_size(image)
    if size > address_count { fail BadInsertion { position, flaw: :image_too_large } }
    last_moved_end = insertion.moved_end(image)
  }

  prove every insertion in insertions { is_sound_alone(image, insertion) }
  prove every position in 0..insertions.size { not has_flaw(image, insertions, position, :overlap) }
}

fn positions_by_address(insertions: [Insertion]) -> List<Int> {
  claim is_address_order(insertions, result)

  positions = List.filled_by(insertions.size, position => position)
  positions.sorted_by(position => insertions[position].address)
}

// Fails with the first flaw that doesn't depend on the other insertions.
fn Insertion.check_alone(self, image: [u16]) fails Flaw {
  claim if succeeds { is_sound_alone(image, self) }
  claim if fails Flaw(flaw) { has_own_flaw(image, self, flaw) }

  first = op_at(image, @address)
  if first is :halt | :jump_to { fail :nothing_follows }

  // It would tell the firmware to come back to what's now the jump's operand.
  if first.size == 1 and op_at(image, @address + 1) == :here { fail :second_is_here }

  for mark in @local {
    word = @words.get(mark) else fail :stray_mark
    if word > @words.size { fail :local_too_far }
  }
}

// Fails unless there's a legal instruction at this address, wholly inside the image.
fn op_at(image: [u16], address: Size) -> Op fails Flaw {
  claim if succeeds {
    op_in(image, address) == result and address + result.size <= image.size
  }

  claim if fails Flaw(flaw) {
    (flaw == :past_end and end_of(image, address) > image.size)
      or (flaw == :illegal_instruction and is_illegal(image, address))
  }

  word = image.get(address) else fail :past_end
  op = isa.decode(word).0 else fail :illegal_instruction
  if address + op.size > image.size { fail :past_end }
  op
}

// A second moved instruction has been overwritten by the jump's operand, so nothing may go there.
// Fails for the first insertion, by address, where something does.
fn check_jumps_to_second(image: [u16], layout: Layout) fails BadInsertion {
  require layout.words.size <= address_count
  proved require every detour in layout.detours {
    detour.is_in_bounds(image.size, layout.words.size)
  }

  claim if succeeds {
    every detour in layout.detours { not jumps_to_second(image, detour.address, layout.words) }
  }

  claim if fails BadInsertion(bad) {
    bad.flaw == :jump_to_second and any detour in layout.detours {
      detour.position == bad.position
        and jumps_to_second(image, detour.address, layout.words)
        and is_first_jump(layout.words, bad.jump_at, detour.address + 1)
    }
  }

  if layout.detours.is_empty() { return }
  jumps = first_jumps(layout.words)
  for detour in layout.detours {
    if is_one_word(image[detour.address]) and jumps[detour.address + 1] is some(at) {
      fail BadInsertion { position: detour.position, flaw: :jump_to_second, jump_at: at }
    }
  }
}

// Returns where the first jump, call or branch to each of these words is. Code can't be told from
// tables and operands, so any two adjacent words count.
fn first_jumps(words: [u16]) -> List<u16?> {
  require words.size <= address_count
  claim result.size == words.size
  claim every address, found in result { is_first_jump(words, found, address) }

  var jumps: List<u16?> = List.filled(words.size, none)
  for at, target in words {
    invariant every address, found in jumps { is_first_jump(words[..at], found, address) }

    is_operand = at > 0 and isa.decode(words[at - 1]).0 is some(op) and op.has_target()
    if is_operand and target < words.size and jumps[target] is none { jumps[target] = u16(at - 1) }
  }

  jumps
}
