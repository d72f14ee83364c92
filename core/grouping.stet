// Chooses which changed words share a comparator.
//
// A word that has a comparator to itself is substituted, which is free. Words that share one are
// diverted, along with the unchanged words between them, and all of those take spare memory.

part proofs/grouping

pub type ComparatorCount = Int where 0 <= it <= 32
pub type DiversionSize = Int where 1 <= it <= 256

// What a chip has for patching. The sizes are in words.
pub data Hardware {
  comparators: ComparatorCount = 8,
  spare_words: Size = 128,
  longest_diversion: DiversionSize = 32,
}

// `needs_comparators` has the fewest that would do with unlimited spare memory, and
// `needs_spare_words` has the least that would do with the comparators that there are.
pub type DoesNotFit = needs_comparators(Size) | needs_spare_words(Size)

DoesNotFit is Shown {
  fn text(self) -> Text {
    match self {
      :needs_comparators(count) =>
        "the corrections need at least {count.with_noun("comparator", "comparators")}"
      :needs_spare_words(count) => "the corrections need {count} words of spare memory"
    }
  }
}

// The addresses that one comparator matches, including both ends.
internal data Span { first: u16, last: u16 } where first <= last

internal fn Span.size(self) -> Size { Int(@last) - @first + 1 }

internal fn Span.spare_words(self) -> Size {
  if @first == @last { 0 } else { @size() }
}

// Returns the spans, in order, that cover these addresses with the least spare memory. The
// addresses have to be in rising order.
internal fn group(changed: [u16], hardware: Hardware) -> List<Span> fails DoesNotFit {
  proved require is_rising(changed)
  claim if succeeds { all_covered(changed, result) and are_in_order(result) }
  claim if succeeds {
    have_room(result, hardware) and every span in result { changed.has(span.last) }
  }

  // If any spans would do, then it doesn't fail, and its own take no more spare memory.
  claim every rival: List<Span> {
    if all_covered(changed, rival) and have_room(rival, hardware) {
      succeeds and spare_words_of(result) <= spare_words_of(rival)
    }
  }

  // A refusal asks for more than the chip has, and for just as much as it would take.
  claim if fails DoesNotFit(reason) { is_shortfall(reason, changed, hardware) }

  comparators = fewest_spans(changed, hardware.longest_diversion)
  if comparators > hardware.comparators { fail :needs_comparators(comparators) }
  spans = cheapest_spans(changed, hardware)
  spare_words = spans.sum(span => span.spare_words())
  if spare_words > hardware.spare_words { fail :needs_spare_words(spare_words) }
  spans
}

// Making each span as long as it can be takes the fewest.
fn fewest_spans(changed: [u16], longest: DiversionSize) -> Size {
  proved require is_rising(changed)
  claim can_cover(changed, result, longest)
  claim every rival: List<Span> {
    if all_covered(changed, rival) and are_short(rival, longest) { result <= rival.size }
  }

  var count: Size = 0, covered_to = 0

  // The spans show that this many are enough, and their first addresses that fewer aren't.
  spec var firsts: [u16] = [], spans: [Span] = []
  for at, address in changed {
    invariant spans.size == count
      and all_covered(changed[..at], spans)
      and are_short(spans, longest)
    invariant every i in at..changed.size {
      changed[i] >= covered_to or any span in spans { span.covers(changed[i]) }
    }

    invariant firsts.size == count and are_apart(firsts, longest)
    invariant every first in firsts { changed.has(first) and first + longest <= covered_to }

    if address >= covered_to {
      spec firsts = firsts + [address]
      spec spans = spans + [Span { first: address, last: u16(min(address + longest - 1, 0xffff)) }]
      count += 1
      covered_to = address + longest
    }
  }

  prove every rival: List<Span> {
    if all_covered(changed, rival) and are_short(rival, longest) { count <= rival.size }
  } by {
    each_needs_a_span(firsts, rival, longest)
  }

  count
}

// The cheapest way to cover the first few changes. Its final span starts at change `final_from`.
data Cover { spare_words: Int, final_from: Size }

// The time goes with comparators times changes.
fn cheapest_spans(changed: [u16], hardware: Hardware) -> List<Span> {
  proved require is_rising(changed)
  proved require can_cover(changed, hardware.comparators, hardware.longest_diversion)
  claim never panics
  claim all_covered(changed, result) and are_in_order(result)
  claim every span in result { changed.has(span.last) }
  claim result.size <= hardware.comparators and are_short(result, hardware.longest_diversion)
  claim every rival: List<Span> {
    if all_covered(changed, rival)
        and rival.size <= hardware.comparators
        and are_short(rival, hardware.longest_diversion) {
      spare_words_of(result) <= spare_words_of(rival)
    }
  }

  // rows[k][n] covers the first n changes with at most k spans. A row ends where k are too few.
  var rows: List<List<Cover>> = [[Cover { spare_words: 0, final_from: 0 }]]
  for k in 0..hardware.comparators {
    invariant rows.size == k + 1 and is_table(rows, changed, hardware.longest_diversion)

    rows.push(with_another_span(rows[k], changed, hardware.longest_diversion))
  }

  spec cheapest = rows[hardware.comparators].get(changed.size)?.spare_words else 0
  prove every rival: List<Span> {
    if all_covered(changed, rival)
        and rival.size <= hardware.comparators
        and are_short(rival, hardware.longest_diversion) {
      changed.size < rows[hardware.comparators].size and cheapest <= spare_words_of(rival)
    }
  } by {
    none_is_cheaper(
      rows, hardware.comparators, changed, changed.size, rival, hardware.longest_diversion,
    )
  }

  var spans = List<Span>(), uncovered = changed.size
  for k, row in reverse rows {
    // The spans that have been read back so far cover all the later changes.
    invariant every i in uncovered..changed.size {
      any span in spans { span.covers(changed[i]) }
    }

    invariant every span in spans { uncovered == 0 or changed[uncovered - 1] < span.first }
    invariant every j in 0..spans.size {
      every i in 0..j { spans[j].last < spans[i].first }
    }

    invariant every span in spans { changed.has(span.last) }

    // Those spans, and the table's cover of the other changes, cost what its best cover does.
    invariant k == 0 or uncovered < rows[k - 1].size
    invariant if k > 0 {
      spare_words_of(spans) + rows[k - 1][uncovered].spare_words == cheapest
    }

    if uncovered == 0 { break }
    from = row[uncovered].final_from
    spans.push(Span { first: changed[from], last: changed[uncovered - 1] })
    uncovered = from
  }

  spans.reverse()
  spans
}

// A change at which a diversion could start. If it ends at address x, the cover costs base + x.
data Start { from: Size, base: Int }

fn with_another_span(row: [Cover], changed: [u16], longest: DiversionSize) -> List<Cover> {
  proved require is_rising(changed)
  proved require is_bounded(row, changed)
  claim never panics
  claim builds_on(result, row, changed, longest) and is_bounded(result, changed)
  claim every n in 1..=changed.size { is_cheapest_at(result, n, row, changed, longest) }

  var next: List<Cover> = [row[0]]

  // The starts that are within reach, cheapest first. One that's both earlier and dearer than
  // another can never be the best, and is dropped.
  var starts = Deque<Start>()
  for at, address in changed {
    invariant next.size == at + 1 and builds_on(next, row, changed, longest)
    invariant every n in 1..=at { is_cheapest_at(next, n, row, changed, longest) }
    invariant is_queue(starts.items(), at, row, changed)
    invariant every from in 0..min(at, row.size) {
      changed[at - 1] - changed[from] >= longest or has_as_good(starts.items(), from, row, changed)
    }

    while starts.first() is some(start) and address - changed[start.from] >= longest {
      invariant is_queue(starts.items(), at, row, changed)
      invariant every from in 0..min(at, row.size) {
        address - changed[from] >= longest or has_as_good(starts.items(), from, row, changed)
      }

      _ = starts.pop_front()
    }

    var best = starts.first()
      .map(start => Cover { spare_words: start.base + address, final_from: start.from })
    if row.get(at) is some(before) {
      if best is not some(diverted) or before.spare_words <= diverted.spare_words {
        best = Cover { spare_words: before.spare_words, final_from: at }
      }

      base = before.spare_words - address + 1
      while starts.last() is some(start) and start.base >= base {
        invariant is_queue(starts.items(), at, row, changed)
        invariant every from in 0..at {
          address - changed[from] >= longest
            or base <= base_of(from, row, changed)
            or has_as_good(starts.items(), from, row, changed)
        }

        _ = starts.pop_back()
      }

      starts.push_back(Start { from: at, base })
    }

    next.push(best else break)
  }

  next
}

internal spec fn is_rising(addresses: [u16]) -> Bool {
  every j in 0..addresses.size {
    every i in 0..j { addresses[i] < addresses[j] }
  }
}

internal spec fn are_in_order(spans: [Span]) -> Bool {
  every j in 0..spans.size {
    every i in 0..j { spans[i].last < spans[j].first }
  }
}

internal spec fn Span.covers(self, address: Int) -> Bool { @first <= address <= @last }

internal spec fn all_covered(changed: [u16], spans: [Span]) -> Bool {
  every address in changed {
    any span in spans { span.covers(address) }
  }
}

internal spec fn have_room(spans: [Span], hardware: Hardware) -> Bool {
  spans.size <= hardware.comparators
    and spare_words_of(spans) <= hardware.spare_words
    and are_short(spans, hardware.longest_diversion)
}

// Whether the hardware has less than the reason asks for, and that's the least that would do.
internal spec fn is_shortfall(reason: DoesNotFit, changed: [u16], hardware: Hardware) -> Bool {
  longest = hardware.longest_diversion
  match reason {
    :needs_comparators(count) => count > hardware.comparators
      and can_cover(changed, count, longest)
      and not can_cover(changed, count - 1, longest)
    :needs_spare_words(count) => count > hardware.spare_words
      and can_fit(changed, hardware, count)
      and not can_fit(changed, hardware, count - 1)
  }
}

// Whether this many comparators would do, with unlimited spare memory.
spec fn can_cover(changed: [u16], comparators: Int, longest: Int) -> Bool {
  any spans: List<Span> {
    all_covered(changed, spans) and spans.size <= comparators and are_short(spans, longest)
  }
}

// Whether the hardware would do if it had this much spare memory.
spec fn can_fit(changed: [u16], hardware: Hardware, spare_words: Int) -> Bool {
  any spans: List<Span> {
    all_covered(changed, spans)
      and spans.size <= hardware.comparators
      and spare_words_of(spans) <= spare_words
      and are_short(spans, hardware.longest_diversion)
  }
}

// This and `are_short` don't call Span's methods, so that a slip in one of those can't hide.
internal spec fn spare_words_of(spans: [Span]) -> Int {
  spans.sum(span => if span.first == span.last { 0 } else { span.last - span.first + 1 })
}

spec fn are_short(spans: [Span], longest: Int) -> Bool {
  every span in spans { span.last - span.first < longest }
}
