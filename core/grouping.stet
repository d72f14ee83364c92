// Chooses which changed words share a comparator.
//
// A word that has a comparator to itself is substituted, which is free. Words that share one are
// diverted, along with the unchanged words between them, and all of those take spare memory.

pub type ComparatorCount = Int where 0 <= it <= 32
pub type DiversionSize = Int where 1 <= it <= 256

// What a chip has for patching. The sizes are in words.
pub data Hardware {
  comparators: ComparatorCount = 8,
  spare_words: Size = 128,
  longest_diversion: DiversionSize = 32,
}

// `needs_comparators` has the fewest that would do with unlimited spare memory, and
// `needs_spare_words` has the least that would do with the comparators that there are.
pub type DoesNotFit = needs_comparators(Size) | needs_spare_words(Size)

DoesNotFit is Shown {
  fn text(self) -> Text {
    match self {
      :needs_comparators(count) =>
        "the corrections need at least {count.with_noun("comparator", "comparators")}"
      :needs_spare_words(count) => "the corrections need {count} words of spare memory"
    }
  }
}

// The addresses that one comparator matches, including both ends.
internal data Span { first: u16, last: u16 } where first <= last

internal fn Span.size(self) -> Size { Int(@last) - @first + 1 }

internal fn Span.spare_words(self) -> Size {
  if @first == @last { 0 } else { @size() }
}

// Returns the spans, in order, that cover these addresses with the least spare memory. The
// addresses have to be in rising order.
internal fn group(changed: [u16], hardware: Hardware) -> List<Span> fails DoesNotFit {
  proved require is_rising(changed)
  claim if succeeds { all_covered(changed, result) and are_in_order(result) }
  claim if succeeds {
    result.size <= hardware.comparators
      and result.sum(span => span.spare_words()) <= hardware.spare_words
      and every span in result { span.size() <= hardware.longest_diversion }
  }

  comparators = fewest_spans(changed, hardware.longest_diversion)
  if comparators > hardware.comparators { fail :needs_comparators(comparators) }
  spans = cheapest_spans(changed, hardware)
  spare_words = spans.sum(span => span.spare_words())
  if spare_words > hardware.spare_words { fail :needs_spare_words(spare_words) }
  spans
}

// Making each span as long as it can be takes the fewest.
fn fewest_spans(changed: [u16], longest: DiversionSize) -> Size {
  var count: Size = 0, covered_to = 0
  for address in changed {
    if address >= covered_to {
      count += 1
      covered_to = address + longest
    }
  }

  count
}

// The cheapest way to cover the first few changes. Its final span starts at change `final_from`.
data Cover { spare_words: Int, final_from: Size }

// The hardware has to have enough comparators. The time goes with comparators times changes.
fn cheapest_spans(changed: [u16], hardware: Hardware) -> List<Span> {
  proved require is_rising(changed)
  claim all_covered(changed, result) and are_in_order(result)
  claim result.size <= hardware.comparators
  claim every span in result { span.size() <= hardware.longest_diversion }

  // rows[k][n] covers the first n changes with at most k spans. A row ends where k are too few.
  var rows: List<List<Cover>> = [[Cover { spare_words: 0, final_from: 0 }]]
  for k in 0..hardware.comparators {
    rows.push(with_another_span(rows[k], changed, hardware.longest_diversion))
  }

  var spans = List<Span>(), uncovered = changed.size
  for k, row in reverse rows {
    invariant 0 <= uncovered <= changed.size and (k > 0 or uncovered == 0)

    // The spans that have been read back so far cover all the later changes.
    invariant every i in uncovered..changed.size {
      any span in spans { span.covers(changed[i]) }
    }

    invariant every span in spans { span.size() <= hardware.longest_diversion }
    invariant every span in spans { uncovered == 0 or changed[uncovered - 1] < span.first }
    invariant every j in 0..spans.size {
      every i in 0..j { spans[j].last < spans[i].first }
    }

    if uncovered == 0 { break }
    from = row[uncovered].final_from
    spans.push(Span { first: changed[from], last: changed[uncovered - 1] })
    uncovered = from
  }

  spans.reverse()
  spans
}

// A change at which a diversion could start. If it ends at address x, the cover costs base + x.
data Start { from: Size, base: Int }

fn with_another_span(row: [Cover], changed: [u16], longest: DiversionSize) -> List<Cover> {
  claim has_short_spans(result, changed, longest)

  var next: List<Cover> = [row[0]]

  // The starts that are within reach, cheapest first. One that's both earlier and dearer than
  // another can never be the best, and is dropped.
  var starts = Deque<Start>()
  for at, address in changed {
    invariant next.size == at + 1 and has_short_spans(next, changed, longest)
    invariant every start in starts { start.from < at }

    while starts.first() is some(start) and address - changed[start.from] >= longest {
      invariant every kept in starts { kept.from < at }

      _ = starts.pop_front()
    }

    var best = starts.first()
      .map(start => Cover { spare_words: start.base + address, final_from: start.from })
    if row.get(at) is some(before) {
      if best is not some(diverted) or before.spare_words <= diverted.spare_words {
        best = Cover { spare_words: before.spare_words, final_from: at }
      }

      base = before.spare_words - address + 1
      while starts.last() is some(start) and start.base >= base {
        invariant every kept in starts { kept.from < at }

        _ = starts.pop_back()
      }

      starts.push_back(Start { from: at, base })
    }

    next.push(best else break)
  }

  next
}

internal spec fn is_rising(addresses: [u16]) -> Bool {
  every j in 0..addresses.size {
    every i in 0..j { addresses[i] < addresses[j] }
  }
}

internal spec fn are_in_order(spans: [Span]) -> Bool {
  every j in 0..spans.size {
    every i in 0..j { spans[i].last < spans[j].first }
  }
}

internal spec fn Span.covers(self, address: Int) -> Bool { @first <= address <= @last }

internal spec fn all_covered(changed: [u16], spans: [Span]) -> Bool {
  every address in changed {
    any span in spans { span.covers(address) }
  }
}

spec fn has_short_spans(row: [Cover], changed: [u16], longest: Int) -> Bool {
  row.size <= changed.size + 1 and every n in 1..row.size {
    row[n].final_from < n and changed[n - 1] - changed[row[n].final_from] < longest
  }
}
