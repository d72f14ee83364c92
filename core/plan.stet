// Plans: what to load into the patch registers and the spare memory, so that a chip shows a
// finished image. `fit` chooses that, both for a plan that's made whole and for an addition.

import ./firmware { BadCorrection, Correction, Firmware, are_valid, is_corrected }
import ./grouping { DiversionSize, DoesNotFit, Hardware, Span, is_shortfall }
import ./insertion {
  BadInsertion, Detour, Insertion, Layout, are_detours_of, are_packed, has_own_words, insert,
  own_word,
}
import ./isa

// A fetch from this address gets this word, and takes no longer.
pub data Substitution { address: u16, word: u16 }

// A fetch from these addresses is served by spare memory, from `spare_at` on, and takes an extra
// cycle. The program counter isn't changed, so code can't tell.
pub data Diversion { address: u16, size: DiversionSize, spare_at: Size }

// Each takes one comparator.
pub type PatchRegister = substitute(Substitution) | divert(Diversion)

PatchRegister is Shown {
  fn text(self) -> Text {
    match self {
      :substitute(one) => "substitute 0x{one.word.hex(4)} at 0x{one.address.hex(4)}"
      :divert(Diversion { address, size, spare_at }) =>
        "divert {size.with_noun("word")} from 0x{address.hex(4)} to spare word {spare_at}"
    }
  }
}

// A plan keeps the firmware that it was made for, since its diversions hold copies of that
// firmware's words. It keeps the corrections and insertions as they were given, and where the
// insertions went, since an install guards each one and an addition leaves them there.
pub type Plan {
  pub readonly firmware: Firmware,
  pub readonly corrections: List<Correction>,
  pub readonly insertions: List<Insertion>,
  pub readonly detours: List<Detour>,
  pub readonly image_size: Size,  // In words, with the added code
  pub readonly registers: List<PatchRegister>,
  pub readonly spare: List<u16>,
}
  claim @firmware.words.size <= @image_size <= isa.address_count
  claim are_valid(@corrections, @firmware.words.size)
  claim every detour in @detours { detour.is_in_bounds(@firmware.words.size, @image_size) }
  claim are_detours_of(@insertions, @detours) and are_packed(@detours, @firmware.words.size)
  claim every register in @registers { register.is_in_bounds(@image_size, @spare.size) }

  // The ROM has nothing past the firmware's end, so a register supplies each added word.
  claim every address in @firmware.words.size..@image_size {
    any register in @registers { register.matches(address) }
  }

  // Each insertion's jump and own words are served from where its detour says.
  claim every detour in @detours {
    every address: Int {
      if own_word(@insertions, detour, address) is some(word) {
        0 <= address < @image_size and @may_serve(@registers, address, word)
      }
    }
  }

  // The registers are in order of address, and no two match the same one.
  claim every j in 0..@registers.size {
    every i in 0..j { @registers[i].last() < @registers[j].first() }
  }

// Fits the corrections into the hardware, with as little spare memory as possible. A word that's
// "corrected" to what it already was needs nothing.
pub fn Plan.new(
  firmware: Firmware,
  corrections: [Correction],
  hardware: Hardware = Hardware {},
) -> Plan fails BadCorrection | DoesNotFit {
  spec image = firmware.corrected(corrections).words

  claim never panics
  claim terminates
  claim if succeeds {
    is_corrected(firmware.words, corrections, result.words_seen())
  }

  claim if succeeds { result.is_best_for(image, hardware) }
  claim if succeeds {
    result.is_made_from(firmware, corrections, []) and result.detours.is_empty()
  }

  claim if succeeds {
    result == Plan.with_insertions(firmware, corrections, [], hardware)
  }

  // Corrections that can be made to fit are never turned away, and a refusal's reason is true.
  claim if are_valid(corrections, firmware.words.size)
      and can_fit(firmware.words, image, hardware) {
    succeeds
  }

  claim (fails BadCorrection) == not are_valid(corrections, firmware.words.size)
  claim if fails BadCorrection(reason) { firmware.corrected(corrections) fails reason }
  claim if fails DoesNotFit(reason) {
    is_shortfall(reason, differences(firmware.words, image), hardware)
  }

  Plan.with_insertions(firmware, corrections, [], hardware) catch BadInsertion(bad) {
    panic("there were no insertions, but {bad}")
  }
}

// The same, with insertions too. Every added word counts as changed. It's a call of its own so that
// those who give no insertions don't have to handle BadInsertion.
pub fn Plan.with_insertions(
  firmware: Firmware,
  corrections: [Correction],
  insertions: [Insertion],
  hardware: Hardware = Hardware {},
) -> Plan fails BadCorrection | BadInsertion | DoesNotFit {
  spec finished = firmware.corrected_with_insertions(corrections, insertions)

  claim never panics
  claim terminates
  claim if succeeds { result.is_best_for(finished.words, hardware) }
  claim if succeeds {
    result.is_made_from(firmware, corrections, insertions)
      and result.detours == insert(firmware.corrected(corrections).words, insertions).detours
  }

  // An image that can be made to fit is never turned away, and a refusal's reason is true.
  claim if finished succeeds and can_fit(firmware.words, finished.words, hardware) { succeeds }
  claim (fails BadCorrection) == not are_valid(corrections, firmware.words.size)
  claim if fails BadCorrection(reason) { finished fails BadCorrection(reason) }
  claim if fails BadInsertion(reason) { finished fails BadInsertion(reason) }
  claim if fails DoesNotFit(reason) {
    is_shortfall(reason, differences(firmware.words, finished.words), hardware)
  }

  image = insert(firmware.corrected(corrections).words, insertions)
  fit(firmware, corrections, insertions, image, hardware)
}

// Fits a finished image into the hardware. The plan keeps the corrections and insertions that the
// image was made from.
internal fn fit(
  firmware: Firmware,
  corrections: [Correction],
  insertions: [Insertion],
  image: Layout,
  hardware: Hardware,
) -> Plan fails DoesNotFit {
  proved require are_valid(corrections, firmware.words.size)
  proved require image.holds(insertions, firmware.words.size)
  claim if succeeds { result.is_best_for(image.words, hardware) }
  claim if succeeds {
    result.is_made_from(firmware, corrections, insertions) and result.detours == image.detours
  }

  claim if can_fit(firmware.words, image.words, hardware) { succeeds }

  // A refusal asks for just as many comparators or spare words as the changed words would take.
  claim if fails DoesNotFit(reason) {
    is_shortfall(reason, differences(firmware.words, image.words), hardware)
  }

  spans = grouping.group(differences(firmware.words, image.words), hardware)
  fill_registers(firmware, corrections, insertions, spans, image)
}

// The plan that patches nothing. Installing it takes a chip back to its original firmware.
pub fn Plan.empty(firmware: Firmware) -> Plan {
  claim result.firmware == firmware and result.words_seen() == firmware.words
  claim result.corrections.is_empty() and result.registers.is_empty() and result.spare.is_empty()
  claim result.insertions.is_empty() and result.detours.is_empty()

  Plan {
    firmware,
    corrections: [],
    insertions: [],
    detours: [],
    image_size: firmware.words.size,
    registers: [],
    spare: [],
  }
}

// Whether a chip with this hardware has room for the plan.
pub fn Plan.fits(self, hardware: Hardware) -> Bool {
  claim result == @stays_within(hardware)

  @registers.size <= hardware.comparators
    and @spare.size <= hardware.spare_words
    and @registers.all(
      register => register is not :divert(range) or range.size <= hardware.longest_diversion
    )
}

internal fn differences(before: [u16], after: [u16]) -> List<u16> {
  require before.size <= after.size <= isa.address_count
  claim grouping.is_rising(result)
  claim every address, word in after { before.get(address) == word or result.has(u16(address)) }
  claim every address in result {
    address < after.size and before.get(address) != after[address]
  }

  var addresses = List<u16>()
  for address, word in before {
    if word != after[address] { addresses.push(u16(address)) }
  }

  for address in before.size..after.size { addresses.push(u16(address)) }
  addresses
}

// Gives each span a patch register, and copies the diverted words to spare memory.
fn fill_registers(
  firmware: Firmware,
  corrections: [Correction],
  insertions: [Insertion],
  spans: [Span],
  image: Layout,
) -> Plan {
  require firmware.words.size <= image.words.size <= isa.address_count
  proved require are_valid(corrections, firmware.words.size)
  proved require image.holds(insertions, firmware.words.size)
  proved require grouping.are_in_order(spans)
  proved require every span in spans { span.last < image.words.size and span.size() <= 256 }
  proved require covers_changes(spans, firmware.words, image.words)
  claim result.firmware == firmware and result.corrections == corrections
  claim result.insertions == insertions and result.detours == image.detours
  claim result.image_size == image.words.size and result.words_seen() == image.words
  claim result.registers.size == spans.size
  claim result.spare.size == grouping.spare_words_of(spans)
  claim every i, register in result.registers {
    if register is :divert(range) { range.size == spans[i].size() }
  }

  claim every i, span in spans {
    result.registers[i].first() == span.first and result.registers[i].last() == span.last
  }

  claim every register in result.registers { register.agrees_with(image.words, result.spare) }

  Layout { words: corrected, detours } = image
  var registers = List<PatchRegister>(), spare = List<u16>()
  for span in spans {
    address = span.first
    if span.size() == 1 {
      registers.push(:substitute(Substitution { address, word: corrected[address] }))
    } else {
      registers.push(:divert(Diversion { address, size: span.size(), spare_at: spare.size }))
      spare.extend(corrected[address..address + span.size()])
    }
  }

  Plan { firmware, corrections, insertions, detours, image_size: corrected.size, registers, spare }
}

// Returns the word that a fetch gets from each address.
internal fn Plan.words_seen(self) -> List<u16> {
  claim never panics
  claim result.size == @image_size
  claim every address, word in result { @may_serve(@registers, address, word) }
  claim has_own_words(@insertions, @detours, result)

  var words = copy @firmware.words
  words.grow_to(@image_size, 0)
  for register in @registers {
    match register {
      :substitute(one) => words[one.address] = one.word
      :divert(Diversion { address, size, spare_at }) =>
        words[address..address + size].copy_from(@spare[spare_at..spare_at + size])
    }
  }

  words
}

// Returns whether a fetch from each address is diverted.
internal fn Plan.diverted(self) -> List<Bool> {
  claim result.size == @image_size
  claim every address, is_diverted in result { is_diverted == @diverts(address) }

  var diverted = List.filled(@image_size, false)
  for register in @registers {
    if register is :divert(range) {
      diverted[range.address..range.address + range.size].fill(true)
    }
  }

  diverted
}

pub spec fn Plan.diverts(self, address: Int) -> Bool {
  any register in @registers { register is :divert(_) and register.matches(address) }
}

pub spec fn Plan.stays_within(self, hardware: Hardware) -> Bool {
  @registers.size <= hardware.comparators
    and @spare.size <= hardware.spare_words
    and every register in @registers {
      if register is :divert(range) { range.size <= hardware.longest_diversion }
    }
}

internal spec fn Plan.is_made_from(
  self,
  firmware: Firmware,
  corrections: [Correction],
  insertions: [Insertion],
) -> Bool {
  @firmware == firmware and @corrections == corrections and @insertions == insertions
}

// Whether it shows this image within the hardware, and no other choice of addresses for the
// comparators would take less spare memory, given that each diversion has its own.
internal spec fn Plan.is_best_for(self, image: [u16], hardware: Hardware) -> Bool {
  @words_seen() == image and @stays_within(hardware) and every rival: List<Span> {
    if would_do(rival, @firmware.words, image, hardware) {
      @spare.size <= grouping.spare_words_of(rival)
    }
  }
}

internal spec fn can_fit(rom: [u16], image: [u16], hardware: Hardware) -> Bool {
  any spans: List<Span> { would_do(spans, rom, image, hardware) }
}

spec fn would_do(spans: [Span], rom: [u16], image: [u16], hardware: Hardware) -> Bool {
  covers_changes(spans, rom, image) and grouping.have_room(spans, hardware)
}

// Whether the spans include each address at which the image differs from the ROM, or goes past it.
spec fn covers_changes(spans: [Span], rom: [u16], image: [u16]) -> Bool {
  every address, word in image {
    rom.get(address) == word or any span in spans { span.covers(address) }
  }
}

spec fn PatchRegister.first(self) -> Int {
  match self {
    :substitute(one) => one.address
    :divert(range) => range.address
  }
}

spec fn PatchRegister.last(self) -> Int {
  match self {
    :substitute(one) => one.address
    :divert(range) => Int(range.address) + range.size - 1
  }
}

spec fn PatchRegister.is_in_bounds(self, rom_size: Int, spare_size: Int) -> Bool {
  @last() < rom_size and if self is :divert(range) { range.spare_at + range.size <= spare_size }
}

spec fn PatchRegister.matches(self, address: Int) -> Bool { @first() <= address <= @last() }

spec fn PatchRegister.word_at(self, address: Int, spare: [u16]) -> u16? {
  match self {
    :substitute(one) => one.word
    :divert(range) => spare.get(range.spare_at + address - range.address)
  }
}

spec fn PatchRegister.agrees_with(self, image: [u16], spare: [u16]) -> Bool {
  every address, word in image {
    if @matches(address) { @word_at(address, spare) == word }
  }
}

// A fetch is served by a register that matches it, or by the ROM if none does.
spec fn Plan.may_serve(self, registers: [PatchRegister], address: Int, word: u16) -> Bool {
  if any register in registers { register.matches(address) } {
    any register in registers {
      register.matches(address) and register.word_at(address, @spare) == word
    }
  } else {
    @firmware.words.get(address) == word
  }
}
