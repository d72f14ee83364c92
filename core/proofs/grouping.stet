// Why no other grouping needs fewer comparators or less spare memory.

part of grouping

// No span can cover two of these addresses.
spec fn are_apart(addresses: [u16], longest: Int) -> Bool {
  every j in 0..addresses.size {
    every i in 0..j { addresses[i] + longest <= addresses[j] }
  }
}

proof fn each_needs_a_span(addresses: [u16], spans: [Span], longest: Int) {
  require are_apart(addresses, longest), all_covered(addresses, spans), are_short(spans, longest)
  decreases addresses.size
  claim addresses.size <= spans.size

  if addresses.last() is some(last) and spans.find_where(span => span.covers(last)) is some(i) {
    earlier = addresses[..addresses.size - 1]
    each_needs_a_span(earlier, spans.without(i), longest)
  }
}

// The spare words of a span that starts at change `from`, and ends with the first n changes.
spec fn cost_of(changed: [u16], from: Int, n: Int) -> Int {
  require 0 <= from < n <= changed.size

  if from == n - 1 { 0 } else { changed[n - 1] - changed[from] + 1 }
}

// No cover takes more spare words than there are addresses up to its last change.
spec fn is_bounded(row: [Cover], changed: [u16]) -> Bool {
  1 <= row.size <= changed.size + 1
    and row[0].spare_words == 0
    and every n in 1..row.size { 0 <= row[n].spare_words <= changed[n - 1] + 1 }
}

// Each cover in `next` is one from `row` and one more span, and costs what they do.
spec fn builds_on(next: [Cover], row: [Cover], changed: [u16], longest: Int) -> Bool {
  1 <= next.size <= changed.size + 1
    and row.size >= 1
    and next[0] == row[0]
    and every n in 1..next.size {
      from = next[n].final_from
      from < min(n, row.size)
        and changed[n - 1] - changed[from] < longest
        and next[n].spare_words == row[from].spare_words + cost_of(changed, from, n)
    }
}

// No cover from `row` and one more span do better for the first n changes than `next` does.
spec fn is_cheapest_at(next: [Cover], n: Int, row: [Cover], changed: [u16], longest: Int) -> Bool {
  require 1 <= n <= changed.size

  every from in 0..min(n, row.size) {
    if changed[n - 1] - changed[from] < longest {
      n < next.size and next[n].spare_words <= row[from].spare_words + cost_of(changed, from, n)
    }
  }
}

spec fn is_table(rows: [List<Cover>], changed: [u16], longest: Int) -> Bool {
  rows.size >= 1
    and rows[0].size == 1
    and (every row in rows { row.size >= 1 and row[0].spare_words == 0 })
    and every k in 1..rows.size {
      builds_on(rows[k], rows[k - 1], changed, longest) and every n in 1..=changed.size {
        is_cheapest_at(rows[k], n, rows[k - 1], changed, longest)
      }
    }
}

// Take away the rival's span that covers the last change. The rest of the rival does no better than
// the row before, and that span does no better than the one which the table tried in its place.
proof fn none_is_cheaper(
  rows: [List<Cover>],
  k: Int,
  changed: [u16],
  n: Int,
  rival: [Span],
  longest: Int,
) {
  require is_rising(changed), is_table(rows, changed, longest)
  require rival.size <= k < rows.size, 0 <= n <= changed.size
  require all_covered(changed[..n], rival), are_short(rival, longest)
  decreases k
  claim n < rows[k].size and rows[k][n].spare_words <= spare_words_of(rival)

  if n > 0 {
    if rival.find_where(span => span.covers(changed[n - 1])) is some(i)
        and changed.find_where(address => address >= rival[i].first) is some(from) {
      none_is_cheaper(rows, k - 1, changed, from, rival.without(i), longest)

      // The table's span is the rival's, trimmed to the changes that it covers.
      prove cost_of(changed, from, n) <= rival[i].spare_words()
    }
  }
}

spec fn base_of(from: Int, row: [Cover], changed: [u16]) -> Int {
  require 0 <= from < min(row.size, changed.size)

  row[from].spare_words - changed[from] + 1
}

// The starts are all before change `at`, and the cheapest is first.
spec fn is_queue(starts: [Start], at: Int, row: [Cover], changed: [u16]) -> Bool {
  (every start in starts {
    start.from < min(at, min(row.size, changed.size))
      and start.base == base_of(start.from, row, changed)
  })
    and every j in 0..starts.size {
      every i in 0..j { starts[i].base <= starts[j].base }
    }
}

// Some start is no earlier and no dearer than one at change `from` would be.
spec fn has_as_good(starts: [Start], from: Int, row: [Cover], changed: [u16]) -> Bool {
  require 0 <= from < min(row.size, changed.size)

  any start in starts {
    start.from >= from and start.base <= base_of(from, row, changed)
  }
}
