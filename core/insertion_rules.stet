// What the claims mean by a finished image and by each flaw. This is never built, and all that it
// shares with the code is the table of opcodes.

part of insertion

// Whether `words` is the image with just these insertions, and the detours say where each went.
// Their added code may be in any order.
pub spec fn is_laid_out(
  image: [u16],
  insertions: [Insertion],
  words: [u16],
  detours: [Detour],
) -> Bool {
  detours.size == insertions.size
    and are_detours_of(insertions, detours)
    and are_packed(detours, image.size)
    and is_boundary(detours, image.size, words.size)
    and image.size <= words.size <= 65_536
    and (every detour in detours { is_in_place(image, insertions, detour, words) })
    and keeps_the_rest(image, detours, words)
}

// What a plan needs to know of an image that these insertions lengthened from `old_size` words.
internal spec fn Layout.holds(self, insertions: [Insertion], old_size: Int) -> Bool {
  old_size <= @words.size <= 65_536
    and (every detour in @detours { detour.is_in_bounds(old_size, @words.size) })
    and are_detours_of(insertions, @detours)
    and are_packed(@detours, old_size)
    and has_own_words(insertions, @detours, @words)
}

// Whether each insertion has a detour at its address, and those are in order of address.
pub spec fn are_detours_of(insertions: [Insertion], detours: [Detour]) -> Bool {
  (every position in 0..insertions.size {
    any detour in detours { detour.position == position }
  })
    and (every detour in detours {
      insertions.get(detour.position) is some(insertion) and detour.address == insertion.address
    })
    and are_by_address(detours)
}

internal spec fn are_by_address(detours: [Detour]) -> Bool {
  every j, detour in detours {
    every i in 0..j { detours[i].address < detours[i].moved_end <= detour.address }
  }
}

// Whether these could be the detours of a plan that has some of the insertions.
spec fn are_installed(installed: [Detour], insertions: [Insertion], old_size: Int) -> Bool {
  are_by_address(installed) and are_packed(installed, old_size) and every earlier in installed {
    any one in insertions { one.address == earlier.address }
  }
}

// Whether their added code runs on from the old end, with no gap and no word used twice.
pub spec fn are_packed(detours: [Detour], old_size: Int) -> Bool {
  every one in detours {
    old_size <= one.added_at < one.added_end <= 65_536
      and is_boundary(detours, old_size, one.added_at)
      and every other in detours {
        one == other or one.added_end <= other.added_at or other.added_end <= one.added_at
      }
  }
}

spec fn is_boundary(detours: [Detour], old_size: Int, address: Int) -> Bool {
  address == old_size or any detour in detours { detour.added_end == address }
}

internal spec fn is_code_in_order(detours: [Detour], installed: [Detour]) -> Bool {
  every one in detours {
    every other in detours {
      if comes_first(one.address, other.address, installed) { one.added_end <= other.added_at }
    }
  }
}

// Installed code keeps its order, and new code follows it in order of address.
spec fn comes_first(address: Int, other: Int, installed: [Detour]) -> Bool {
  if any later in installed { later.address == other } {
    any earlier in installed {
      earlier.address == address
        and any later in installed { later.address == other and earlier.added_at < later.added_at }
    }
  } else {
    address < other or any earlier in installed { earlier.address == address }
  }
}

// The word that an insertion has at this address, if that's in its jump or its own words. No
// correction has any say in those.
pub spec fn own_word(insertions: [Insertion], detour: Detour, address: Int) -> u16? {
  insertion = try insertions.get(detour.position)
  if address == detour.address { return 0x1500 }
  if address == detour.address + 1 { return u16.wrap(detour.added_at) }
  placed_words(insertion, detour.added_at).get(address - detour.added_at)
}

pub spec fn has_own_words(insertions: [Insertion], detours: [Detour], words: [u16]) -> Bool {
  every detour in detours {
    every address: Int {
      if own_word(insertions, detour, address) is some(word) { words.get(address) == word }
    }
  }
}

spec fn is_in_place(image: [u16], insertions: [Insertion], detour: Detour, words: [u16]) -> Bool {
  insertions.get(detour.position) is some(insertion)
    and detour.address == insertion.address
    and detour.moved_end == moved_end_of(image, detour.address)
    and detour.address + 2
      <= detour.moved_end
      <= image.size
      <= detour.added_at
      < detour.added_end
      <= words.size
    and words[detour.address] == 0x1500
    and words[detour.address + 1] == detour.added_at
    and words[detour.added_at..detour.added_end] == added_code(image, insertion, detour.added_at)
}

spec fn keeps_the_rest(image: [u16], detours: [Detour], words: [u16]) -> Bool {
  every address, word in image {
    words.get(address) == word
      or any detour in detours { detour.address <= address < detour.address + 2 }
  }
}

spec fn added_code(image: [u16], insertion: Insertion, start: Int) -> [u16] {
  claim result.size == added_size(image, insertion)

  back = [0x1500, u16.wrap(moved_end_of(image, insertion.address))]
  placed_words(insertion, start) + moved_code(image, insertion.address) + back
}

internal spec fn added_size(image: [u16], insertion: Insertion) -> Int {
  insertion.words.size + moved_code(image, insertion.address).size + 2
}

spec fn placed_words(insertion: Insertion, start: Int) -> [u16] {
  range_list(0, insertion.words.size).map(i => {
    u16.wrap((insertion.words.get(i) else 0) + if insertion.local.has(i) { start } else { 0 })
  })
}

spec fn moved_code(image: [u16], address: Int) -> [u16] {
  moved_copy(image, address)
    + if moves_two(image, address) { moved_copy(image, address + 1) } else { [] }
}

// 0x10 is the opcode of `set`, and 0x15 is that of `jump`.
spec fn moved_copy(image: [u16], address: Int) -> [u16] {
  op = op_in(image, address) else return []
  if address + op.size > image.size { return [] }
  set = u16(0x1000 + image[address] / 16 % 16 * 16)
  match op {
    :here => [set, u16.wrap(address)]
    :call => [set, u16.wrap(address + 2), 0x1500, image[address + 1]]
    else => image[address..address + op.size]
  }
}

spec fn op_in(image: [u16], address: Int) -> Op? { isa.op_of(try image.get(address)) }

// What's illegal or outside the image counts as one word.
spec fn end_of(image: [u16], address: Int) -> Int {
  address + if op_in(image, address) is some(op) { Int(op.size) } else { 1 }
}

spec fn moves_two(image: [u16], address: Int) -> Bool {
  op_in(image, address) is some(op) and op.size == 1
}

spec fn moved_end_of(image: [u16], address: Int) -> Int {
  end_of(image, if moves_two(image, address) { address + 1 } else { address })
}

spec fn is_illegal(image: [u16], address: Int) -> Bool {
  image.get(address) is some(word) and isa.op_of(word) is none
}

// Whether they can be laid out. That leaves aside `:jump_to_second`, which takes a finished image
// to see, and `:correction_runs_in` and `:resized`, which are in addition.stet.
spec fn are_sound(image: [u16], insertions: [Insertion]) -> Bool {
  every position, insertion in insertions {
    is_sound_alone(image, insertion)
      and not has_flaw(image, insertions, position, :overlap)
      and not has_flaw(image, insertions, position, :image_too_large)
  }
}

spec fn is_sound_alone(image: [u16], insertion: Insertion) -> Bool {
  not has_own_flaw(image, insertion, :illegal_instruction)
    and not has_own_flaw(image, insertion, :past_end)
    and not has_own_flaw(image, insertion, :nothing_follows)
    and not has_own_flaw(image, insertion, :second_is_here)
    and not has_own_flaw(image, insertion, :stray_mark)
    and not has_own_flaw(image, insertion, :local_too_far)
}

// Whether the refusal is true, and is for one of the flaws that `are_sound` rules out.
spec fn names_flaw(bad: BadInsertion, image: [u16], insertions: [Insertion]) -> Bool {
  has_flaw(image, insertions, bad.position, bad.flaw) and bad.jump_at is none
}

spec fn has_flaw(image: [u16], insertions: [Insertion], position: Int, flaw: Flaw) -> Bool {
  insertion = insertions.get(position) else return false
  match flaw {
    :overlap => any i, other in insertions {
      i != position and other.address <= insertion.address < moved_end_of(image, other.address)
    }
    :image_too_large => image.size + insertions.sum(one => added_size(image, one)) > 65_536
    else => has_own_flaw(image, insertion, flaw)
  }
}

// The flaws that don't depend on the other insertions, or on what's installed.
spec fn has_own_flaw(image: [u16], insertion: Insertion, flaw: Flaw) -> Bool {
  Insertion { address, words, local } = insertion
  match flaw {
    :illegal_instruction =>
      is_illegal(image, address) or (moves_two(image, address) and is_illegal(image, address + 1))
    :past_end => moved_end_of(image, address) > image.size
    :nothing_follows => op_in(image, address) is some(:halt | :jump_to)
    :second_is_here => moves_two(image, address) and op_in(image, address + 1) == :here
    :stray_mark => any mark in local { mark < 0 or mark >= words.size }
    :local_too_far => any mark in local { words.get(mark) is some(word) and word > words.size }
    :jump_to_second | :overlap | :image_too_large | :correction_runs_in | :resized => false
  }
}

spec fn have_no_jump_to_second(image: [u16], insertions: [Insertion], finished: [u16]) -> Bool {
  every insertion in insertions { not jumps_to_second(image, insertion.address, finished) }
}

// Whether the refusal is truly for such a jump, and gives the lowest pair that reads as one.
spec fn names_jump_to_second(
  bad: BadInsertion,
  image: [u16],
  insertions: [Insertion],
  finished: [u16],
) -> Bool {
  bad.flaw == :jump_to_second
    and insertions.get(bad.position) is some(insertion)
    and jumps_to_second(image, insertion.address, finished)
    and is_first_jump(finished, bad.jump_at, insertion.address + 1)
}

spec fn jumps_to_second(image: [u16], address: Int, finished: [u16]) -> Bool {
  moves_two(image, address) and any at in 0..finished.size { is_jump(finished, at, address + 1) }
}

// Whether `found` is where the lowest pair that reads as a jump to `target` is, or none if none
// does.
spec fn is_first_jump(words: [u16], found: u16?, target: Int) -> Bool {
  match found {
    some(first) => is_jump(words, first, target)
      and every at in 0..first { not is_jump(words, at, target) }
    none => every at in 0..words.size { not is_jump(words, at, target) }
  }
}

// The opcodes from 0x15 to 0x1a are those of `jump`, `call` and the four branches.
spec fn is_jump(words: [u16], at: Int, target: Int) -> Bool {
  0 <= at < words.size - 1 and 0x15 <= words[at] / 256 <= 0x1a and words[at + 1] == target
}
