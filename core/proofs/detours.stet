// What a finished image does when it's run, going by the model processor. These don't restate how
// code is moved, so they'd fail if the rules for that were wrong. They hold whatever is installed.

part of insertion

// Reaching an insertion's address leads straight to its words, and changes nothing on the way.
pub proof fn inserted_code_is_reached(
  image: [u16],
  insertions: [Insertion],
  installed: [Detour],
  state: State,
) {
  require image.size <= address_count, are_installed(installed, insertions, image.size)
  claim if insert(image, insertions, installed) returns finished {
    every insertion in insertions {
      if state.pc == insertion.address {
        next = model.step(finished.words, state)
        start = Int(next.state.pc)
        next.stop == :paused
          and next.outputs.is_empty()
          and next.state == State { ..state, pc: next.state.pc }
          and start + insertion.words.size < finished.words.size
          and finished.words[start..start + insertion.words.size] == placed_words(insertion, start)
      }
    }
  }

  if insert(image, insertions, installed) returns finished {
    prove every position, insertion in insertions {
      any detour in finished.detours {
        detour.position == position and detour.address == insertion.address
      }
    }

    if detour_at(finished.detours, state.pc) is some(detour) {
      inserted = insertions[detour.position]
      jump_goes(finished.words, state, u16(detour.added_at))
      prove every insertion in insertions {
        if state.pc == insertion.address { insertion == inserted }
      }

      prove finished.words[detour.added_at..detour.added_at + inserted.words.size]
        == placed_words(inserted, detour.added_at)
    }
  }
}

// From the end of an insertion's words, a few instructions do just what the moved ones did where
// they were, and then it's back where those would have led.
pub proof fn moved_code_does_the_same(
  image: [u16],
  insertions: [Insertion],
  installed: [Detour],
  state: State,
) {
  require image.size <= address_count, are_installed(installed, insertions, image.size)
  claim if insert(image, insertions, installed) returns finished {
    every detour in finished.detours {
      start = detour.added_at + insertions[detour.position].words.size
      if state.pc == detour.address { does_as_moved(image, finished.words, state, start) }
    }
  }

  if insert(image, insertions, installed) returns finished {
    prove every detour in finished.detours {
      start = detour.added_at + insertions[detour.position].words.size
      if state.pc == detour.address { does_as_moved(image, finished.words, state, start) }
    } by {
      start = detour.added_at + insertions[detour.position].words.size
      if state.pc == detour.address and reads_no_changed_word(image, finished.words, state) {
        tail_does_the_same(image, finished.words, state, start)
      }
    }
  }
}

// Whether the code at `start` in `words` does what the instructions that are moved from pc do.
spec fn does_as_moved(image: [u16], words: [u16], state: State, start: Int) -> Bool {
  wanted = model.run(image, state, if moves_two(image, state.pc) { 2 } else { 1 })
  not reads_no_changed_word(image, words, state)
    or comes_to(words, State { ..state, pc: u16.wrap(start) }, wanted)
}

// Whether neither moved instruction is a `read_rom` of a word that's been overwritten or added.
spec fn reads_no_changed_word(image: [u16], words: [u16], state: State) -> Bool {
  reads_alike(image, words, state)
    and if moves_two(image, state.pc) { reads_alike(image, words, model.step(image, state).state) }
}

spec fn reads_alike(image: [u16], words: [u16], state: State) -> Bool {
  if op_in(image, state.pc) == :read_rom and image.get(Int(state.pc) + 1) is some(n) {
    address = state.registers[image[state.pc] % 16] +% n
    words.get(address) == image.get(address)
  } else {
    true
  }
}

// Whether at most three instructions have this effect. If it stops, pc may be in the added code.
spec fn comes_to(words: [u16], start: State, wanted: Trace) -> Bool {
  any count in 1..=3 {
    got = model.run(words, start, count)
    has_same_effect(got, wanted) and if wanted.stop == :paused { got.state.pc == wanted.state.pc }
  }
}

spec fn has_same_effect(got: Trace, wanted: Trace) -> Bool {
  got.stop == wanted.stop
    and got.outputs == wanted.outputs
    and got.state == State { ..wanted.state, pc: got.state.pc }
}

spec fn holds_at(words: [u16], at: Int, code: [u16]) -> Bool {
  0 <= at and at + code.size <= words.size and words[at..at + code.size] == code
}

proof fn jump_goes(words: [u16], state: State, to: u16) {
  require words.size <= 65_536, holds_at(words, state.pc, [0x1500, to])

  spec got = model.step(words, state)
  claim got.stop == :paused and got.outputs.is_empty() and got.state == State { ..state, pc: to }

  prove words[state.pc] == 0x1500 and words[Int(state.pc) + 1] == to
}

// The copy of any instruction but a call is one instruction. It either goes where the original
// does, or they both carry straight on.
proof fn copy_does_the_same(image: [u16], words: [u16], state: State, at: u16, op: Op) {
  require op_in(image, state.pc) == op, op != :call, end_of(image, state.pc) <= image.size
  require image.size < 65_536, words.size <= 65_536, reads_alike(image, words, state)
  require holds_at(words, at, moved_copy(image, state.pc))

  spec wanted = model.step(image, state)
  spec got = model.step(words, State { ..state, pc: at })
  spec both_carry_on = wanted.state.pc == end_of(image, state.pc)
    and got.state.pc == at +% u16(moved_copy(image, state.pc).size)
  claim has_same_effect(got, wanted)
  claim if wanted.stop == :paused {
    both_carry_on or (got.state.pc == wanted.state.pc and (op.size == 2 or op == :jump_to))
  }

  prove words[at] == moved_copy(image, state.pc)[0]
  prove if moved_copy(image, state.pc).size == 2 {
    words[Int(at) + 1] == moved_copy(image, state.pc)[1]
  }

  prove has_same_effect(got, wanted) by { cases op }
  prove if wanted.stop == :paused {
    both_carry_on or (got.state.pc == wanted.state.pc and (op.size == 2 or op == :jump_to))
  } by {
    cases op
  }
}

proof fn call_does_the_same(image: [u16], words: [u16], state: State, at: u16) {
  require op_in(image, state.pc) == :call, end_of(image, state.pc) <= image.size
  require image.size < 65_536, words.size <= 65_536
  require holds_at(words, at, moved_copy(image, state.pc))

  spec wanted = model.step(image, state)
  spec linked = model.step(words, State { ..state, pc: at })
  spec got = model.step(words, linked.state)
  claim linked.stop == :paused and linked.outputs.is_empty()
  claim has_same_effect(got, wanted) and got.state.pc == wanted.state.pc

  spec code = moved_copy(image, state.pc)
  prove words[at] == code[0]
    and words[Int(at) + 1] == code[1]
    and words[Int(at) + 2] == code[2]
    and words[Int(at) + 3] == code[3]
  prove isa.op_of(words[at]) == :set
  prove linked.state.pc == Int(at) + 2
  jump_goes(words, linked.state, code[3])
}

// The last moved instruction, with the jump back after it, takes one instruction or two.
proof fn last_does_the_same(image: [u16], words: [u16], state: State, at: u16) {
  require op_in(image, state.pc) is not none, end_of(image, state.pc) <= image.size
  require image.size < 65_536, words.size <= 65_536, reads_alike(image, words, state)
  require holds_at(words, at, moved_copy(image, state.pc))
  require holds_at(words, at + moved_copy(image, state.pc).size, [
    0x1500,
    u16.wrap(end_of(image, state.pc)),
  ])

  spec wanted = model.step(image, state)
  spec one = model.step(words, State { ..state, pc: at })
  spec two = one.then(model.step(words, one.state))
  claim (has_same_effect(one, wanted)
      and if wanted.stop == :paused { one.state.pc == wanted.state.pc })
    or (one.stop == :paused and has_same_effect(two, wanted) and two.state.pc == wanted.state.pc)

  if op_in(image, state.pc) is some(op) {
    if op == :call {
      call_does_the_same(image, words, state, at)
    } else {
      copy_does_the_same(image, words, state, at, op)
      if wanted.stop == :paused and one.state.pc != wanted.state.pc {
        jump_goes(words, one.state, u16.wrap(end_of(image, state.pc)))
      }
    }
  }
}

proof fn tail_does_the_same(image: [u16], words: [u16], state: State, start: Int) {
  require op_in(image, state.pc) is some(first) and first is not :halt | :jump_to
  require if moves_two(image, state.pc) { op_in(image, Int(state.pc) + 1) is not none }
  require moved_end_of(image, state.pc) <= image.size
  require image.size < 65_536, words.size <= 65_536, reads_no_changed_word(image, words, state)
  require holds_at(
    words,
    start,
    moved_code(image, state.pc) + [0x1500, u16.wrap(moved_end_of(image, state.pc))],
  )

  spec wanted = model.run(image, state, if moves_two(image, state.pc) { 2 } else { 1 })
  spec begun = State { ..state, pc: u16.wrap(start) }
  claim comes_to(words, begun, wanted)

  first_steps(image, state)
  first_steps(words, begun)
  prove holds_at(words, start, moved_copy(image, state.pc))
  if moves_two(image, state.pc) and op_in(image, state.pc) is some(op) {
    copy_does_the_same(image, words, state, begun.pc, op)
    if model.step(image, state).stop == :paused {
      last_does_the_same(
        image,
        words,
        model.step(image, state).state,
        model.step(words, begun).state.pc,
      )
    }
  } else {
    last_does_the_same(image, words, state, begun.pc)
  }
}

proof fn first_steps(rom: [u16], start: State) {
  spec one = model.step(rom, start)
  spec two = one.then(model.step(rom, one.state))
  claim model.run(rom, start, 1) == one
  claim model.run(rom, start, 2) == if one.stop == :paused { two } else { one }
  claim if one.stop == :paused and two.stop == :paused {
    model.run(rom, start, 3) == two.then(model.step(rom, two.state))
  }
}
