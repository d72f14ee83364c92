// Adds fixes to the patches that a machine already has.

import patchrom {
  BadCorrection, BadInsertion, Correction, Diversion, DoesNotFit, Firmware, Hardware, Insertion,
  InsertionFlaw, Machine, Op, PatchRegister, Plan, Substitution, assemble,
}
import ./fixtures {
  cap, echo, fix, jump, nop_at, nops, patched, routine, run_on, start_reading, valve,
}
import ./plain_image { words_fetched }

fn substitute(address: u16, word: u16) -> PatchRegister {
  :substitute(Substitution { address, word })
}

// Makes the addition, and returns the position and flaw if it's refused for a bad insertion.
fn refusal(
  edit machine: Machine,
  corrections: [Correction],
  insertions: [Insertion] = [],
  force: Bool = false,
) -> (Int, InsertionFlaw)? {
  machine.add(corrections, insertions, force) catch BadInsertion(bad) {
    return (bad.position, bad.flaw)
  }

  none
}

test "additions add up, and an install still replaces them all" {
  var machine = Machine(valve())
  machine.add([fix(2, [3])])
  expect run_on(edit machine, [10]).outputs == [30]

  machine.add([fix(5, [7])])
  expect machine.plan.registers == [substitute(2, 3), substitute(5, 7)]
  expect run_on(edit machine, [10]).outputs == [37]

  machine.add([])
  expect run_on(edit machine, [10]).outputs == [37]

  machine.install(Plan.empty(valve()))
  expect run_on(edit machine, [10]).outputs == [20]
}

test "a new word overrules an installed one, and the rest of that correction stays" {
  plus_three = fix(1, Op.set.encode(2, n: 3) + Op.add.encode(1, 2))
  var machine = patched([plus_three])
  expect run_on(edit machine, [10]).outputs == [13]

  machine.add([fix(2, [5])])
  expect run_on(edit machine, [10]).outputs == [15]

  machine.add([fix(2, [2])])
  expect run_on(edit machine, [10]).outputs == [12]
  expect machine.plan.registers == [substitute(3, Op.add.encode(1, 2)[0])]

  expect Plan(valve(), [plus_three, fix(2, [5])]) fails BadCorrection.conflict(2)
}

test "an addition overrules a word and inserts code in one call" {
  var machine = patched([fix(1, Op.set.encode(2, n: 3) + Op.add.encode(1, 2))])
  machine.add([fix(2, [5])], [echo])
  expect run_on(edit machine, [10]).outputs == [10, 15]
}

test "an addition regroups earlier fixes, if there's the spare memory" {
  var machine = patched([fix(2, [3])], hardware: Hardware { comparators: 1 })
  machine.add([fix(5, [7])])
  expect machine.plan.registers == [:divert(Diversion { address: 2, size: 4, spare_at: 0 })]
  report = run_on(edit machine, [10])
  expect report.outputs == [37] and report.cycles == 13 and report.added_cycles == 4

  var small = patched([fix(2, [3])], hardware: Hardware { comparators: 1, spare_words: 3 })
  expect small.add([fix(5, [7])]) fails DoesNotFit.needs_spare_words(4)
  expect run_on(edit small, [10]).outputs == [30]
}

test "a word that's put back frees its comparator for the same addition" {
  var machine = Machine(valve(), Hardware { comparators: 1, spare_words: 0 })
  machine.add([fix(2, [3])])
  expect machine.add([fix(5, [7])]) fails DoesNotFit.needs_spare_words(4)

  machine.add([fix(5, [7]), fix(2, [2])])
  expect machine.plan.registers == [substitute(5, 7)]
  report = run_on(edit machine, [10])
  expect report.outputs == [27] and report.cycles == 9 and report.added_cycles == 0
}

test "an installed insertion stays, and the plan can go into another chip" {
  var machine = patched([], [cap])
  machine.add([fix(2, [3])])
  expect run_on(edit machine, [10, 60]).outputs == [30, 100]

  machine.add([], [echo])
  expect machine.plan.image_size == 24
  expect run_on(edit machine, [10, 60]).outputs == [10, 30, 60, 100]

  var second = Machine(valve())
  second.install(machine.plan)
  expect run_on(edit second, [10, 60]).outputs == [10, 30, 60, 100]
}

test "a new correction of a moved word changes the moved instruction" {
  var machine = patched([], [cap])
  machine.add([fix(6, Op.output.encode(2))])
  words = valve().corrected_with_insertions(machine.plan.corrections, machine.plan.insertions).words
  expect words[6..8] == Op.jump.encode(n: 9) and words[14..15] == Op.output.encode(2)
  expect run_on(edit machine, [10]).outputs == [2]
}

test "a refused addition says why, counting the new ones first, and changes nothing" {
  var machine = patched([], [cap])
  before = copy machine
  expect machine.add([fix(2, [3]), fix(2, [4])]) fails BadCorrection.conflict(2)
  expect machine == before
  expect machine.add([fix(9, [0])]) fails BadCorrection.outside_image(0)
  expect machine == before
  expect refusal(edit machine, [], [nop_at(7)]) == (0, :overlap)
  expect machine == before
  halt = fix(6, Op.halt.encode())
  expect refusal(edit machine, [halt], [nop_at(1)]) == (1, :nothing_follows)
  expect machine == before
  expect run_on(edit machine, [60]).outputs == [100]
}

test "a new correction can't make an installed insertion's second moved instruction a here" {
  var machine = patched([], [cap])
  here = fix(7, Op.here.encode(5))
  expect refusal(edit machine, [here]) == (0, :second_is_here)
}

test "an overlap names the installed insertion, unless the new one's address is higher" {
  var machine = patched([], [nop_at(4)])
  expect refusal(edit machine, [], [nop_at(each(3, 4))]) == (1, :overlap)
}

test "a plan that was made for other hardware is planned afresh for this chip" {
  fixes = [fix(2, [3]), fix(5, [7])]
  var machine = Machine(valve())
  machine.install(Plan(valve(), fixes, Hardware { comparators: 1 }))
  expect machine.plan.spare.size == 4

  machine.add([])
  expect machine.plan == Plan(valve(), fixes) and machine.plan.spare.is_empty()
}

test "the program keeps its place, registers, RAM and queued inputs" {
  save = Insertion { address: 1, words: Op.store.encode(1, 0) }
  var machine = patched([], [save])
  start_reading(edit machine, 6)
  machine.feed([20])
  machine.add([fix(5, [7])])
  expect machine.pc() == 4 and machine.register(1) == 20 and machine.ram(0) == 10
  expect machine.run(99).outputs == [27, 47]
}

test "an insertion at the instruction that faulted revives the machine, with no force" {
  var machine = Machine(Firmware(assemble([
    Op.input.encode(1),
    Op.input.encode(2),
    Op.divide.encode(1, 2),
    Op.output.encode(1),
    jump(0),
  ])))

  machine.feed([10, 0])
  expect machine.run(99).stop == :fault(:divide_by_zero) and machine.pc() == 2

  at_least_one = Op.if_unequal.encode(2, 0, n: 4) + Op.set.encode(2, n: 1)
  machine.add([], [Insertion { address: 2, words: at_least_one, local: [1] }])
  expect run_on(edit machine, [12, 4]).outputs == [10, 3]
}

test "a routine that's under way isn't overruled unless that's forced, but can be added beside" {
  var machine = patched([routine])
  start_reading(edit machine, 3)
  machine.add([], [cap])
  before = copy machine
  expect machine.add([fix(5, [9])]) fails :inside_correction(4)
  expect machine == before

  machine.add([fix(5, [9])], force: true)
  expect machine.run(99).outputs == [39]
}

test "a routine is still guarded as a whole after a word in its middle is overruled" {
  var machine = patched([routine])
  machine.add([fix(3, Op.add.encode(1, 2))])
  start_reading(edit machine, 3)
  expect machine.add([fix(2, [4])]) fails :inside_correction(4)
  expect machine.install(Plan.empty(valve())) fails :inside_correction(4)
}

test "an addition doesn't change added code that the machine is in" {
  var machine = patched([], [cap])
  start_reading(edit machine, 5)
  expect machine.add([fix(6, Op.output.encode(2))]) fails :inside_correction(9)
  machine.add([fix(2, [3])])
  expect run_on(edit machine, [10]).outputs == [20, 30]
}

test "corrections, insertions and hardware are reported first, in that order, and can't be forced" {
  var machine = patched([routine], hardware: Hardware { comparators: 1, spare_words: 4 })
  start_reading(edit machine, 3)
  good = fix(5, [9])
  force = each(false, true)
  expect machine.add([good, fix(9, [0])], [cap, cap], force) fails BadCorrection.outside_image(1)
  expect refusal(edit machine, [good], [cap, cap], force) == (1, :overlap)
  expect machine.add([good], [cap], force) fails DoesNotFit.needs_spare_words(17)
  expect machine.add([good]) fails :inside_correction(4)
}

test "a correction can't shift the instructions around an installed insertion" {
  force = each(false, true)
  var capped = patched([], [cap])
  before = copy capped
  early_output = fix(4, Op.nop.encode() + Op.output.encode(1) + Op.nop.encode())
  expect refusal(edit capped, [early_output], [], force) == (0, :correction_runs_in)
  expect capped == before and run_on(edit capped, [60]).outputs == [100]

  var echoing = patched([], [Insertion { ..echo, address: 4 }])
  swapped = fix(3, Op.add_n.encode(1, 1, n: 300) + Op.multiply.encode(1, 2))
  expect refusal(edit echoing, [swapped], [], force) == (0, :correction_runs_in)
  expect run_on(edit echoing, [10]).outputs == [20, 20]
}

test "a correction may run into an installed insertion if it leaves the word there" {
  var machine = patched([], [cap])
  machine.add([fix(4, Op.add_n.encode(1, 1, n: 7) + Op.output.encode(1))])
  expect run_on(edit machine, [10, 60]).outputs == [27, 100]
}

test "whether a correction runs into an insertion is judged for each by itself" {
  var machine = patched([], [cap])
  (add_seven, output) = (Op.add_n.encode(1, 1, n: 7), Op.output.encode(2))
  expect refusal(edit machine, [fix(4, add_seven + output)]) == (0, :correction_runs_in)
  machine.add([fix(4, add_seven), fix(6, output)])
  expect run_on(edit machine, [10]).outputs == [2]
}

test "the word at an insertion is compared with the one that the installed corrections give" {
  var machine = patched([fix(6, Op.output.encode(2))], [cap])
  word = each(valve().words[6], words_fetched(machine.plan)[6])
  expect refusal(edit machine, [fix(5, [7, word])]) == (0, :correction_runs_in)
  expect machine.add([fix(5, [7] + Op.output.encode(2))]) succeeds
}

test "the first insertion by address that's run into is named, after bad corrections alone" {
  var machine = patched([], [cap, echo])
  into_cap = fix(5, [0] + Op.halt.encode())
  into_echo = fix(0, Op.input.encode(1) + Op.set.encode(3))
  expect refusal(edit machine, [into_cap, into_echo]) == (1, :correction_runs_in)
  expect refusal(edit machine, [into_cap], [nop_at(0), nop_at(0)]) == (2, :correction_runs_in)
  expect machine.add([into_cap, fix(9, [0])]) fails BadCorrection.outside_image(1)
}

test "a correction isn't checked against a new insertion, or in a whole install" {
  early_output = fix(4, Op.nop.encode() + Op.output.encode(1) + Op.nop.encode())
  var machine = Machine(valve())
  machine.add([early_output], [cap])
  expect run_on(edit machine, [60]).outputs == [120]

  machine = patched([], [cap])
  machine.install(Plan.with_insertions(valve(), [early_output], [cap]))
  expect run_on(edit machine, [60]).outputs == [120]
}

// Where each insertion's added code starts, in order of the insertions' addresses.
fn starts(plan: Plan) -> List<Int> { plan.detours.map(detour => detour.added_at) }

test "a fix that keeps the address of its table in a register outlasts an addition" {
  firmware = Firmware(assemble([
    Op.set.encode(5),          // 0
    Op.set.encode(6),          // 2
    Op.input.encode(1),        // 4
    Op.set.encode(2, n: 2),    // 5
    Op.multiply.encode(1, 2),  // 7
    Op.output.encode(1),       // 8
    jump(4),                   // 9
  ]))

  with_table = Insertion {
    address: 2,
    words: Op.set.encode(4, n: 4) + jump(5) + [7],
    local: [1, 3],
  }

  var machine = Machine(firmware)
  machine.install(Plan.with_insertions(firmware, [fix(5, Op.read_rom.encode(2, 4))], [with_table]))
  expect run_on(edit machine, [10]).outputs == [70]

  machine.add([], [nop_at(0)])
  expect run_on(edit machine, [10]).outputs == [70]
  words = words_fetched(machine.plan)
  expect words.size == 25 and words[..4] == jump(20) + jump(11)
}

test "a plan keeps its layout in another chip and through later additions, unlike one made whole" {
  reads_table = fix(1, Op.read_rom.encode(2, 0, n: 11))
  with_table = Insertion { address: 6, words: jump(3) + [7], local: [1] }
  var machine = patched([reads_table], [with_table])
  machine.add([], [nop_at(4)])
  expect run_on(edit machine, [10]).outputs == [70] and starts(machine.plan) == [17, 9]

  var second = Machine(valve())
  second.install(machine.plan)
  second.add([], [nop_at(1)])
  second.add([])
  expect run_on(edit second, [10]).outputs == [70] and starts(second.plan) == [22, 17, 9]

  expect starts(Plan.with_insertions(valve(), [reads_table], [with_table, nop_at(4)])) == [9, 14]
}

test "new insertions follow the installed code in order of address" {
  var machine = patched([], [cap])
  machine.add([], [nop_at(4), echo])
  expect starts(machine.plan) == [19, 24, 9]
}

test "an insertion can be added while the machine is in added code" {
  var machine = patched([], [cap])
  machine.feed([60])
  _ = machine.run(5)
  expect machine.pc() == 9
  machine.add([], [echo])
  expect starts(machine.plan) == [19, 9] and machine.run(99).outputs == [100]
  expect run_on(edit machine, [10]).outputs == [10, 20]
}

test "a return address in added code outlasts an addition" {
  firmware = Firmware(assemble([valve().words, Op.input.encode(3), Op.jump_to.encode(15)]))
  asks_for_limit = Insertion { ..cap, words: Op.call.encode(15, n: 9) + cap.words[2..] }
  var machine = Machine(firmware)
  machine.install(Plan.with_insertions(firmware, [], [asks_for_limit]))
  expect run_on(edit machine, [60]).outputs.is_empty()
  machine.add([], [echo])
  expect run_on(edit machine, [100]).outputs == [100]
}

// A moved `here` takes two words, so this makes the echo's added code longer.
const lengthens_echo = Correction { address: 1, words: Op.here.encode(2) + Op.nop.encode() }

test "installed code may change length only if no other installed code follows it" {
  var machine = patched([], [cap, echo])
  before = copy machine
  expect refusal(edit machine, [lengthens_echo], [], each(false, true)) == (1, :resized)
  expect machine == before and run_on(edit machine, [10]).outputs == [10, 20]

  machine = patched([], [cap])
  machine.add([], [echo])
  machine.add([lengthens_echo])
  expect machine.plan.image_size == 25 and run_on(edit machine, [10]).outputs == [10, 10]
}

test "new code doesn't stop the last installed code from changing length" {
  var machine = patched([], [echo])
  machine.add([lengthens_echo], [cap])
  expect starts(machine.plan) == [9, 15]
}

test "new code follows straight on from installed code that gets shorter" {
  var machine = patched([], [cap])
  machine.add([fix(7, Op.halt.encode())], [echo])
  expect starts(machine.plan) == [18, 9] and machine.plan.image_size == 23

  machine.feed([60])
  report = machine.run(99)
  expect report.outputs == [60, 100] and report.stop == :halted and machine.pc() == 15
}

test "installed code may move other instructions if it keeps its length" {
  var machine = patched([], [echo, cap])
  machine.add([fix(1, Op.move.encode(2, 1) + Op.nop.encode())])
  expect starts(machine.plan) == [9, 14]
  expect run_on(edit machine, [7, 20]).outputs == [7, 49, 20, 100]
}

test "of several changes of length, the first by address is named, even if they cancel out" {
  var machine = patched([], [cap])
  machine.add([], [echo, nop_at(4)])
  shortens_cap = fix(7, Op.halt.encode())
  expect refusal(edit machine, [shortens_cap]) == (2, :resized)
  expect refusal(edit machine, [shortens_cap, lengthens_echo]) == (0, :resized)
}

test "a change of length is reported after any other bad insertion, and before the hardware" {
  var machine = patched([], [echo, cap])
  long = Insertion { address: 4, words: List.filled(1000, u16(0)) }
  too_long = Insertion { address: 4, words: List.filled(65_536, u16(0)) }
  expect refusal(edit machine, [lengthens_echo], [nop_at(9)]) == (0, :past_end)
  expect refusal(edit machine, [lengthens_echo], [too_long]) == (0, :image_too_large)
  expect refusal(edit machine, [lengthens_echo, fix(4, jump(7))]) == (1, :jump_to_second)
  expect refusal(edit machine, [lengthens_echo], [long]) == (1, :resized)
}

test "with a change of length, a jump to a second instruction is found in the shifted code" {
  var machine = patched([], [echo, cap])
  jumper = Insertion { address: 4, words: jump(7) }
  wanted = BadInsertion { position: 2, flaw: :jump_to_second, jump_at: 24 }
  force = each(false, true)
  expect machine.add([], [jumper], force) fails BadInsertion(bad) and bad == wanted
  expect machine.add([lengthens_echo], [jumper], force) fails BadInsertion(bad)
    and bad == BadInsertion { ..wanted, jump_at: 25 }
  expect run_on(edit machine, [10]).outputs == [10, 20]
}

fn nops_with(code: [u16], size: Size, insertion: Insertion) -> Machine {
  firmware = Firmware(assemble([copy code, nops(size - code.size)]))
  var machine = Machine(firmware)
  machine.install(Plan.with_insertions(firmware, [], [insertion]))
  machine
}

test "a jump to a second instruction is looked for in the layout that the addition gives" {
  // If the code for address 0 starts at 0x1500 or soon after, that and word 2 read as `jump 1`.
  code = Op.nop.encode() + Op.set.encode(1, n: 1)
  var machine = nops_with(code, 0x1500 - 5, nop_at(4))
  expect machine.add([], [nop_at(0)]) fails BadInsertion(bad) and bad.jump_at == 1
  expect Plan.with_insertions(machine.plan.firmware, [], [nop_at(0), nop_at(4)]) succeeds

  machine = nops_with(code, 0x1b00 - 5, nop_at(4))
  expect machine.add([], [nop_at(0)]) succeeds
  expect Plan.with_insertions(
    machine.plan.firmware,
    [],
    machine.plan.insertions,
  ) fails BadInsertion(_)
}

test "an addition may fill the ROM, and one that's too long names the same insertion as a whole plan" {
  var machine = nops_with([], 65_526, nop_at(2))
  machine.add([], [nop_at(0)])
  expect machine.plan.image_size == 65_536 and starts(machine.plan) == [65_531, 65_526]

  machine = nops_with([], 65_527, nop_at(2))
  expect refusal(edit machine, [], [nop_at(0)]) == (1, :image_too_large)
}
