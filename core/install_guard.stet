// The install's guard: no install may change a correction that the machine is partway through,
// whether it's the installed plan's or the new one's.
//
// The machine is partway through once pc is past the correction's first word. An insertion counts
// as a correction of its moved words. A correction of a word that its own plan moved takes in all
// of that insertion's added code, from the first word on.

import ./firmware { Correction }
import ./insertion { Detour }
import ./plan { Plan }

// Whether the guard refuses to go from one plan to the next. `before` and `after` are the words
// that each shows, which the machine has worked out already.
internal fn would_tear(installed: Plan, next: Plan, pc: u16, before: [u16], after: [u16]) -> Bool {
  proved require before == installed.words_seen(), after == next.words_seen()
  claim result == not is_safe_to_install(installed, next, pc)

  is_torn_at(installed, pc, before, after) or is_torn_at(next, pc, before, after)
}

// The same, for the corrections and insertions of just one of the two plans.
fn is_torn_at(plan: Plan, pc: u16, before: [u16], after: [u16]) -> Bool {
  require max(before.size, after.size) >= plan.image_size
  claim result == not keeps_whole(plan.corrections, plan.detours, pc, before, after)

  // These are picked out once, since there may be a great many corrections.
  entered = plan.detours.filter(detour => detour.added_at <= pc < detour.added_end)
  changed = plan.detours.filter(detour => differ(before, after, detour.added_at, detour.added_end))

  plan.corrections.any(one => is_torn(one.address, one.end(), pc, entered, changed, before, after))
    or plan.detours.any(
      one => is_torn(one.address, one.moved_end, pc, entered, changed, before, after)
    )
}

// The same, for the words from `start` up to `end` and the added code that any of them were moved
// to. `entered` has the detours whose added code pc is in, and `changed` those whose code differs.
fn is_torn(
  start: Int,
  end: Int,
  pc: u16,
  entered: [Detour],
  changed: [Detour],
  before: [u16],
  after: [u16],
) -> Bool {
  require 0 <= start, end <= max(before.size, after.size)

  (start < pc < end or entered.any(detour => moved_any(detour, start, end)))
    and (differ(before, after, start, end) or changed.any(detour => moved_any(detour, start, end)))
}

// A word that appears or disappears is changed.
fn differ(before: [u16], after: [u16], start: Int, end: Int) -> Bool {
  require 0 <= start < end <= max(before.size, after.size)

  end > min(before.size, after.size) or before[start..end] != after[start..end]
}

// Whether it moved any of the words from `start` up to `end`.
fn moved_any(detour: Detour, start: Int, end: Int) -> Bool {
  start < end and start < detour.moved_end and detour.address < end
}

// The rest is the rule as the claims state it. It's never built, and calls none of the code above.

// Whether each correction of either plan that pc is partway through would stay the same.
pub spec fn is_safe_to_install(installed: Plan, next: Plan, pc: Int) -> Bool {
  before = installed.words_seen()
  after = next.words_seen()
  keeps_whole(installed.corrections, installed.detours, pc, before, after)
    and keeps_whole(next.corrections, next.detours, pc, before, after)
}

// Whether each correction that's been begun and not finished at pc reads the same in both images.
// An insertion counts as a correction of its moved words.
pub spec fn keeps_whole(
  corrections: [Correction],
  detours: [Detour],
  pc: Int,
  before: [u16],
  after: [u16],
) -> Bool {
  (every correction in corrections {
    first = Int(correction.address)
    keeps_one(first, first + correction.words.size - 1, detours, pc, before, after)
  })
    and every detour in detours {
      keeps_one(detour.address, detour.moved_end - 1, detours, pc, before, after)
    }
}

// The same, for a correction of the words from `first` to `last`. It takes in the added code of
// each insertion that moved one of them.
spec fn keeps_one(
  first: Int,
  last: Int,
  detours: [Detour],
  pc: Int,
  before: [u16],
  after: [u16],
) -> Bool {
  is_in_added_code = any detour in detours {
    moves_any(detour, first, last) and detour.added_at <= pc < detour.added_end
  }

  if first < pc <= last or is_in_added_code {
    reads_the_same(before, after, first, last) and every detour in detours {
      if moves_any(detour, first, last) {
        reads_the_same(before, after, detour.added_at, detour.added_end - 1)
      }
    }
  } else {
    true
  }
}

spec fn moves_any(detour: Detour, first: Int, last: Int) -> Bool {
  max(first, Int(detour.address)) <= min(last, detour.moved_end - 1)
}

// A word that only one of the images has is different.
pub spec fn reads_the_same(before: [u16], after: [u16], first: Int, last: Int) -> Bool {
  every address in first..=last { before.get(address) == after.get(address) }
}
