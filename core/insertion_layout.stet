// Builds the image for insertions that have passed their checks, so nothing here can fail.

part of insertion

// Finishes the image, with the installed code first.
fn lay_out(image: [u16], insertions: [Insertion], installed: [Detour]) -> Layout {
  require image.size <= address_count
  proved require are_sound(image, insertions), are_installed(installed, insertions, image.size)
  claim never panics
  claim terminates
  claim is_laid_out(image, insertions, result.words, result.detours)
  claim is_code_in_order(result.detours, installed)

  positions = List.filled_by(insertions.size, position => position)
  order = positions.sorted_by(position => rank(insertions[position].address, installed))
  layout = place(image, insertions, order)
  proof ranks_give_order(image, insertions, installed, order, layout.detours)
  layout
}

// Added code goes in order of this. Installed code ranks by where it starts, and new code by its
// insertion's address. No code starts as high as `address_count`, so adding that to the address
// puts all of the new code after all of the installed code.
fn rank(address: u16, installed: [Detour]) -> Int {
  proved require are_by_address(installed)

  detour_at(installed, address)?.added_at else (address_count + address)
}

internal fn detour_at(detours: [Detour], address: u16) -> Detour? {
  proved require are_by_address(detours)
  claim if result is some(found) { detours.has(found) and found.address == address }
  claim every detour in detours {
    if detour.address == address { result == detour }
  }

  found = try detours.get(detours.partition_point(detour => detour.address < address))
  if found.address == address { found } else { none }
}

// Adds the insertions' code to the image, in this order of their positions.
fn place(image: [u16], insertions: [Insertion], order: [Int]) -> Layout {
  require image.size <= address_count
  proved require are_sound(image, insertions), is_order_of(insertions, order)
  claim is_laid_out(image, insertions, result.words, result.detours)
  claim follow_order(result.detours, order)

  var words = copy image, detours = List<Detour>()
  proof order_is_ignored(image, insertions, order)
  for done, position in order {
    invariant detours.size == done and every i, detour in detours { detour.position == order[i] }
    invariant words.size == image.size + added_by(image, insertions, order[..done])
    invariant are_in_sequence(detours, image.size, words.size)
    invariant every detour in detours { is_in_place(image, insertions, detour, words) }
    invariant keeps_the_rest(image, detours, words)

    insertion = insertions[position]
    address = insertion.address
    prove words.size + added_size(image, insertion)
      == image.size + added_by(image, insertions, order[..done + 1])
    moved_end = insertion.moved_end(image)
    code = insertion.code_at(image, words.size)
    prove every detour in detours { detour.moved_end <= address or moved_end <= detour.address }
    added_at = words.size
    words[address..address + 2].copy_from(Op.jump.encode(n: u16(added_at)))
    words.extend(code)
    detours.push(Detour { position, address, moved_end, added_at, added_end: words.size })
  }

  spec placed = detours
  detours.sort_by(detour => detour.address)
  proof sorting_keeps_layout(image, insertions, order, words, placed, detours)
  Layout { words, detours }
}

// Returns the added code that goes at `start`: its own words, the moved ones and the jump back.
fn Insertion.code_at(self, image: [u16], start: Size) -> List<u16> {
  proved require is_sound_alone(image, self)
  proved require image.size <= start, start + added_size(image, self) <= address_count
  claim result == added_code(image, self, start)

  // This sets a word and doesn't add to it, so it's harmless to mark one twice.
  var own = copy @words
  for mark in @local { own[mark] = u16(start + @words[mark]) }
  prove own == placed_words(self, start)

  var moved = relocated(image, @address)
  if is_one_word(image[@address]) { moved.extend(relocated(image, @address + 1)) }
  own + moved + Op.jump.encode(n: u16(@moved_end(image)))
}

// Returns the size of that code, without building it.
fn Insertion.code_size(self, image: [u16]) -> Int {
  proved require is_sound_alone(image, self)
  claim result == added_size(image, self)

  var moved = relocated_size(image[@address])
  if is_one_word(image[@address]) { moved += relocated_size(image[@address + 1]) }
  @words.size + moved + 2
}

// Returns the address after the moved instructions, which are the fewest that fill two words.
fn Insertion.moved_end(self, image: [u16]) -> Size {
  proved require is_sound_alone(image, self)
  claim result == moved_end_of(image, @address)

  moves_three_words = is_one_word(image[@address]) and not is_one_word(image[@address + 1])
  Int(@address) + if moves_three_words { 3 } else { 2 }
}

// Returns words that do what the instruction at this address does, wherever they're put.
fn relocated(image: [u16], address: u16) -> List<u16> {
  proved require op_in(image, address) is not none, end_of(image, address) <= image.size
  claim result == moved_copy(image, address)

  word = image[address]
  (op, a, _) = isa.decode(word)
  match op {
    some(:here) => Op.set.encode(a, n: address)
    some(:call) => Op.set.encode(a, n: address +% 2) + Op.jump.encode(n: image[Int(address) + 1])
    else => if is_one_word(word) { [word] } else { [word, image[Int(address) + 1]] }
  }
}

// Returns how many of those there are, for the instruction that starts with this word.
fn relocated_size(word: u16) -> Int {
  match isa.decode(word).0 {
    some(:here) => 2
    some(:call) => 4
    else => if is_one_word(word) { 1 } else { 2 }
  }
}

// Whether this word is a whole instruction.
fn is_one_word(word: u16) -> Bool { isa.decode(word).0 is some(op) and op.size == 1 }
