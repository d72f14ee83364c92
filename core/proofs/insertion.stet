// Why going through the insertions one at a time, in any order, lays out the whole set.

part of insertion

// Whether it has each insertion's position once.
spec fn is_order_of(insertions: [Insertion], order: [Int]) -> Bool {
  is_permutation(order, range_list(0, insertions.size))
    and order.size == insertions.size
    and (every position in order { 0 <= position < insertions.size })
    and (every position in 0..insertions.size { order.has(position) })
    and every j in 0..order.size {
      every i in 0..j { order[i] != order[j] }
    }
}

spec fn is_address_order(insertions: [Insertion], order: [Int]) -> Bool {
  is_order_of(insertions, order) and every j in 0..order.size {
    every i in 0..j { insertions[order[i]].address <= insertions[order[j]].address }
  }
}

// How many words the insertions at these positions add.
spec fn added_by(image: [u16], insertions: [Insertion], positions: [Int]) -> Int {
  positions.sum(position => if insertions.get(position) is some(one) {
    added_size(image, one)
  } else {
    0
  })
}

proof fn order_is_ignored(image: [u16], insertions: [Insertion], order: [Int]) {
  require is_permutation(order, range_list(0, insertions.size))
  claim added_by(image, insertions, order) == insertions.sum(one => added_size(image, one))
  claim every done in 0..=order.size {
    added_by(image, insertions, order[..done]) <= added_by(image, insertions, order)
  }

  prove added_by(image, insertions, order)
    == added_by(image, insertions, range_list(0, insertions.size))
}

// Their added code fills all from the old end to the new one, in the order that they're listed.
spec fn are_in_sequence(detours: [Detour], old_size: Int, new_size: Int) -> Bool {
  old_size <= new_size <= 65_536
    and new_size
      == (if detours.is_empty() { old_size } else { detours[detours.size - 1].added_end })
    and every j, detour in detours {
      detour.added_at == (if j == 0 { old_size } else { detours[j - 1].added_end })
        and every i in 0..j { detours[i].added_end <= detour.added_at }
    }
}

// Whether their added code is in this order of their positions.
spec fn follow_order(detours: [Detour], order: [Int]) -> Bool {
  every one in detours {
    every other in detours {
      every j in 0..order.size {
        every i in 0..j {
          if one.position == order[i] and other.position == order[j] {
            one.added_end <= other.added_at
          }
        }
      }
    }
  }
}

proof fn sorting_keeps_layout(
  image: [u16],
  insertions: [Insertion],
  order: [Int],
  words: [u16],
  placed: [Detour],
  sorted: [Detour],
) {
  require are_sound(image, insertions), is_order_of(insertions, order)
  require placed.size == order.size and every i, detour in placed { detour.position == order[i] }
  require are_in_sequence(placed, image.size, words.size), keeps_the_rest(image, placed, words)
  require every detour in placed { is_in_place(image, insertions, detour, words) }
  require is_permutation(sorted, placed)
  require every j in 0..sorted.size {
    every i in 0..j { sorted[i].address <= sorted[j].address }
  }

  claim is_laid_out(image, insertions, words, sorted) and follow_order(sorted, order)

  prove every detour in sorted { is_in_place(image, insertions, detour, words) }
  prove every j in 0..sorted.size {
    every i in 0..j { sorted[i].position != sorted[j].position }
  }

  prove are_detours_of(insertions, sorted)
}

proof fn ranks_give_order(
  image: [u16],
  insertions: [Insertion],
  installed: [Detour],
  order: [Int],
  detours: [Detour],
) {
  require are_installed(installed, insertions, image.size), is_order_of(insertions, order)
  require are_detours_of(insertions, detours), follow_order(detours, order)
  require every j in 0..order.size {
    every i in 0..j {
      rank(insertions[order[i]].address, installed) <= rank(insertions[order[j]].address, installed)
    }
  }

  claim is_code_in_order(detours, installed)

  prove every one in detours {
    every other in detours {
      if comes_first(one.address, other.address, installed) {
        rank(one.address, installed) < rank(other.address, installed)
      }
    }
  }

  prove every one in detours { order.has(one.position) }
}
