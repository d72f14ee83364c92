// Why going through the insertions in order of address finds the flaws of the whole set.

part of insertion

// How many words the insertions at these positions add.
spec fn added_by(image: [u16], insertions: [Insertion], positions: [Int]) -> Int {
  positions.sum(position => if insertions.get(position) is some(one) {
    added_size(image, one)
  } else {
    0
  })
}

proof fn order_is_ignored(image: [u16], insertions: [Insertion], order: [Int]) {
  require is_permutation(order, range_list(0, insertions.size))
  claim added_by(image, insertions, order) == insertions.sum(one => added_size(image, one))
  claim every done in 0..=order.size {
    added_by(image, insertions, order[..done]) <= added_by(image, insertions, order)
  }

  prove added_by(image, insertions, order)
    == added_by(image, insertions, range_list(0, insertions.size))
}

proof fn none_overlap(image: [u16], insertions: [Insertion], words: [u16], detours: [Detour]) {
  require is_laid_out(image, insertions, words, detours)
  claim every position in 0..insertions.size { not has_flaw(image, insertions, position, :overlap) }

  prove every position, insertion in insertions {
    any detour in detours {
      detour.position == position
        and detour.address == insertion.address
        and detour.moved_end == moved_end_of(image, insertion.address)
        and detour.address < detour.moved_end
    }
  }
}
