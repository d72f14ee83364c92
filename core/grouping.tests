import random

fn spans_of(changed: [u16], hardware: Hardware) -> List<(u16, u16)> {
  group(changed, hardware).map(span => (span.first, span.last))
}

expect spans_of([], Hardware { comparators: 0 }) == []
expect spans_of([5], Hardware { comparators: 0 }) fails :needs_comparators(1)
expect spans_of([5, 6], Hardware { spare_words: 0 }) == [(5, 5), (6, 6)]
expect spans_of([0, 31], Hardware { comparators: 1 }) == [(0, 31)]
expect spans_of([0, 32], Hardware { comparators: 1 }) fails :needs_comparators(2)
expect spans_of([0, 9], Hardware { comparators: 1, spare_words: 9 }) fails :needs_spare_words(10)
expect spans_of([0, 0xfffe, 0xffff], Hardware { comparators: 2 }) == [(0, 0), (0xfffe, 0xffff)]

// This takes 7 words. Cutting at the two widest gaps would take 8.
expect spans_of([0, 3, 7, 8, 12, 13], Hardware { comparators: 3 }) == [(0, 0), (3, 3), (7, 13)]

// Tries every way to cut the changes into groups. Returns the comparators and the spare words of
// each way whose groups are short enough.
fn every_way(changed: [u16], longest: Int) -> List<(Int, Int)> {
  if changed.is_empty() { return [(0, 0)] }
  var ways = List<(Int, Int)>()
  for last in 0..changed.size {
    size = Int(changed[last]) - changed[0] + 1
    if size > longest { break }
    for (comparators, spare) in every_way(changed[last + 1..], longest) {
      ways.push((comparators + 1, spare + if last == 0 { 0 } else { size }))
    }
  }

  ways
}

// The same, but it only keeps the cheapest way for each number of comparators, so it can take on
// many more changes.
fn cheapest_ways(changed: [u16], longest: Int) -> List<(Int, Int)> {
  // least[n] maps a number of comparators to the least spare memory for the first n changes.
  var least = List.filled(changed.size + 1, Map<Int, Int>())
  least[0][0] = 0
  for first in 0..changed.size {
    for last in first..changed.size {
      size = Int(changed[last]) - changed[first] + 1
      if size > longest { break }
      for comparators, spare in copy least[first] {
        total = spare + if last == first { 0 } else { size }
        edit best = least[last + 1].get_or_insert(comparators + 1, total)
        best = min(best, total)
      }
    }
  }

  least[changed.size].map((comparators, spare) => (comparators, spare))
}

fn refusal(changed: [u16], hardware: Hardware) -> DoesNotFit? {
  _ = group(changed, hardware) catch reason { return reason }
  none
}

fn expect_best(changed: [u16], hardware: Hardware) {
  expect_best_of(every_way(changed, hardware.longest_diversion), changed, hardware)
}

fn expect_best_of(ways: [(Int, Int)], changed: [u16], hardware: Hardware) {
  least = ways.filter(way => way.0 <= hardware.comparators).map(way => way.1).min() else {
    fewest = ways.map(way => way.0).min() else panic("each change can have its own group")
    expect refusal(changed, hardware) == :needs_comparators(fewest)
    return
  }

  if least > hardware.spare_words {
    expect refusal(changed, hardware) == :needs_spare_words(least)
    return
  }

  spans = group(changed, hardware)
  sizes = spans.map(span => Int(span.last) - span.first + 1)
  expect spans.size <= hardware.comparators
  for i in 1..spans.size { expect spans[i - 1].last < spans[i].first }
  expect sizes.all(size => size <= hardware.longest_diversion)
  expect sizes.filter(size => size > 1).sum() == least
  for address in changed {
    expect spans.count(span => span.first <= address <= span.last) == 1
  }
}

test "no grouping of changes in ten words does better" {
  for mask in 0..1 << 10 {
    var changed = List<u16>()
    for address in 0..10 {
      if (mask >> address) & 1 == 1 { changed.push(u16(address)) }
    }

    for comparators in 0..=4 {
      for longest in [1, 2, 3, 5, 10] {
        expect_best(changed, Hardware { comparators, spare_words: 6, longest_diversion: longest })
      }
    }
  }
}

test "no grouping of scattered changes does better" (seed: u32) {
  var rng = random.new(seed), changed = List<u16>(), address = rng.below(65_000)
  for _ in 0..rng.below(13) {
    address += 1 + rng.below(1 + rng.below(20))
    changed.push(u16(address))
  }

  expect_best(changed, Hardware {
    comparators: rng.below(9),
    spare_words: rng.below(60),
    longest_diversion: 1 + rng.below(40),
  })
}

test "every comparator of the largest chip is put to use" {
  changed = List.filled_by(33, i => u16(2 * i))
  hardware = Hardware { comparators: 32, spare_words: 0 }
  expect spans_of(changed[..32], hardware) == changed[..32].map(address => (address, address))
  expect spans_of(changed, hardware) fails :needs_spare_words(3)
}

test "no grouping of many changes does better, with any number of comparators" (seed: u32) {
  var rng = random.new(seed), changed = List<u16>(), address = rng.below(60_000)
  widest_gap = 1 + rng.below(60)
  for _ in 0..20 + rng.below(40) {
    address += 1 + rng.below(1 + rng.below(widest_gap))
    changed.push(u16(address))
  }

  longest_diversion = 1 + rng.below(1 + rng.below(256))
  ways = cheapest_ways(changed, longest_diversion)
  for comparators in 0..=32 {
    hardware = Hardware { comparators, spare_words: rng.below(1000), longest_diversion }
    expect_best_of(ways, changed, hardware)
  }
}
