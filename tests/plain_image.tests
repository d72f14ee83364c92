// A slow and obvious reading of how insertions make an image. It has its own opcodes, works in
// Ints, and calls none of the package's functions.

import patchrom { BadInsertion, Insertion, InsertionFlaw, Plan }

// The addresses that one insertion moved, and those of its added code.
pub data Placed { moved: List<Int>, added: List<Int> }

// The words and places only count if there are no faults. The places are in order of added code.
pub data PlainImage { words: List<u16>, places: List<Placed> = [], faults: List<BadInsertion> = [] }

fn size_of(word: Int) -> Int {
  if word / 256 >= 0x10 { 2 } else { 1 }
}

fn addresses(start: Int, end: Int) -> List<Int> { List.filled_by(end - start, i => start + i) }

// `rom` has had its corrections. For an addition, `installed` has the places that there were
// before.
pub fn plain_image(rom: [u16], insertions: [Insertion], installed: [Placed] = []) -> PlainImage {
  by_address = Set.of(insertions.map(insertion => Int(insertion.address))).keys().sorted()
  whole = laid_out(rom, insertions, by_address)
  if not whole.faults.is_empty() { return whole }

  kept = installed.map(place => place.moved[0])
  var image = laid_out(rom, insertions, kept + by_address.filter(address => not kept.has(address)))
  positions = by_address.filter_map(address => insertions.find_where(one => one.address == address))
  for position in positions {
    address = Int(insertions[position].address)
    pairs = addresses(0, image.words.size - 1)
      .filter(at => 0x15 <= image.words[at] / 256 <= 0x1a and image.words[at + 1] == address + 1)
    if size_of(rom[address]) == 1 and pairs.min() is some(lowest) {
      image.faults.push(BadInsertion { position, flaw: :jump_to_second, jump_at: u16(lowest) })
    }
  }

  for position in positions {
    i = kept.find(insertions[position].address) else continue
    if i < kept.size - 1 and image.places[i].added.size != installed[i].added.size {
      image.faults.push(BadInsertion { position, flaw: :resized })
    }
  }

  image
}

// Adds the insertions in this order of their addresses.
fn laid_out(rom: [u16], insertions: [Insertion], order: [Int]) -> PlainImage {
  var image = PlainImage { words: copy rom }
  for address in order {
    for position, insertion in insertions {
      if insertion.address != address { continue }
      image.add(rom, insertion) catch flaw { image.faults.push(BadInsertion { position, flaw }) }
    }
  }

  image
}

fn PlainImage.add(edit self, rom: [u16], insertion: Insertion) fails InsertionFlaw {
  start = @words.size
  address = Int(insertion.address)
  if @places.any(place => place.moved.has(address)) { fail :overlap }

  var moved = List<Int>(), at = address
  while at < address + 2 {
    word = Int(rom.get(at) else fail :past_end)
    opcode = word / 256
    set = 0x1000 + word / 16 % 16 * 16
    if opcode > 0x1a { fail :illegal_instruction }
    if at + size_of(word) > rom.size { fail :past_end }
    if at == address and opcode is 0x00 | 0x0d { fail :nothing_follows }
    if at > address and opcode == 0x0c { fail :second_is_here }
    match opcode {
      0x0c => moved.extend([set, at])
      0x16 => moved.extend([set, at + 2, 0x1500, Int(rom[at + 1])])
      else => moved.extend(rom[at..at + size_of(word)].map(part => Int(part)))
    }

    at += size_of(word)
  }

  for mark in insertion.local {
    if not 0 <= mark < insertion.words.size { fail :stray_mark }
    if insertion.words[mark] > insertion.words.size { fail :local_too_far }
  }

  own = List.filled_by(
    insertion.words.size,
    i => insertion.words[i] + if insertion.local.has(i) { start } else { 0 },
  )
  added = own + moved + [0x1500, at]
  if start + added.size > 65_536 { fail :image_too_large }

  (@words[address], @words[address + 1]) = (0x1500, u16(start))
  @words.extend(added.map(word => u16(word)))
  @places.push(Placed { moved: addresses(address, at), added: addresses(start, @words.size) })
}

// The image that a chip with this plan reads.
pub fn words_fetched(plan: Plan) -> List<u16> {
  rom = plan.firmware.words
  var words = rom + List.filled(plan.image_size - rom.size, u16(0xffff))
  for register in plan.registers {
    match register {
      :substitute(one) => words[one.address] = one.word
      :divert(range) => {
        for i in 0..range.size { words[range.address + i] = plan.spare[range.spare_at + i] }
      }
    }
  }

  words
}
