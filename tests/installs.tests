// Installs into a machine that's partway through a correction or an insertion.

import patchrom { Correction, Firmware, Hardware, Insertion, Machine, Op, Plan, assemble }
import ./fixtures { cap, echo, nop_at, patched, routine, run_on, start_reading, triple, valve }

test "a routine isn't corrected halfway through, and is once it has ended" {
  var machine = Machine(valve())
  start_reading(edit machine, 3)
  plan = Plan(valve(), [routine])
  expect machine.install(plan) fails :inside_correction(4)
  expect machine.plan == Plan.empty(valve())

  report = machine.run(99)
  expect report.outputs == [20] and report.stop == :needs_input
  machine.install(plan)
  machine.feed([10])
  expect machine.run(99).outputs == [37]
}

test "a correction's operand isn't run as an instruction" {
  firmware = Firmware(assemble([Op.nop.encode(), Op.nop.encode(), Op.halt.encode()]))
  plan = Plan(firmware, [Correction { address: 0, words: Op.set.encode(1, n: 0x0f10) }])
  var machine = Machine(firmware)
  _ = machine.run(1)
  expect machine.install(plan) fails :inside_correction(1)

  report = machine.run(99)
  expect report.outputs.is_empty() and report.stop == :halted
  machine.install(plan)
  expect machine.pc() == 2
}

test "a correction isn't guarded at its first word, or after its last" {
  cases: List<(Size, u16, Bool, u16)> = [(1, 1, true, 37), (2, 3, false, 20), (4, 6, true, 20)]
  for (instructions, pc, is_installed, sent) in cases {
    var machine = Machine(valve())
    start_reading(edit machine, instructions)
    expect machine.pc() == pc
    if is_installed {
      machine.install(Plan(valve(), [routine]))
    } else {
      expect machine.install(Plan(valve(), [routine])) fails :inside_correction(3)
    }

    expect machine.run(99).outputs == [sent]
  }
}

test "a correction that's under way can't be taken out, but can be kept while another goes in" {
  var machine = Machine(valve())
  machine.install(Plan(valve(), [routine]))
  start_reading(edit machine, 3)
  expect machine.install(Plan.empty(valve())) fails :inside_correction(4)

  machine.install(Plan(valve(), [routine, Correction { address: 6, words: Op.output.encode(2) }]))
  expect machine.run(99).outputs == [3]
}

test "separate corrections aren't guarded as one, even if they share a diversion" {
  var machine = Machine(valve(), Hardware { comparators: 1 })
  start_reading(edit machine, 3)
  halves = [Correction { address: 2, words: [3] }, Correction { address: 5, words: [7] }]
  machine.install(Plan(valve(), halves, machine.hardware))

  report = machine.run(99)
  expect report.outputs == [27] and report.added_cycles == 2 and report.spare_words_used == 4
}

test "other firmware and too little hardware are reported first, and can't be forced" {
  var machine = Machine(valve(), Hardware { comparators: 1 })
  start_reading(edit machine, 3)
  longer = Firmware(assemble([valve().words, Op.halt.encode()]))
  force = each(false, true)
  expect machine.install(Plan(valve(), [routine]), force) fails :exceeds_hardware
  expect machine.install(Plan(longer, [routine]), force) fails :other_firmware
}

test "a machine that's stuck inside a correction takes it only by force" {
  firmware = Firmware(assemble([
    Op.nop.encode(),
    Op.divide.encode(1, 2),
    Op.output.encode(1),
    Op.halt.encode(),
  ]))

  var machine = Machine(firmware)
  expect machine.run(99).stop == :fault(:divide_by_zero) and machine.pc() == 1
  plan = Plan(firmware, [Correction { address: 0, words: Op.nop.encode() + Op.nop.encode() }])
  expect machine.install(plan) fails :inside_correction(1)

  machine.install(plan, force: true)
  report = machine.run(99)
  expect report.outputs == [0] and report.stop == :halted
}

test "a return address inside a correction isn't seen" {
  firmware = Firmware(assemble([Op.call.encode(15, n: 3), Op.halt.encode(), Op.jump_to.encode(15)]))
  var machine = Machine(firmware)
  _ = machine.run(1)
  caller = Correction { address: 0, words: Op.call.encode(15, n: 3) + Op.nop.encode() }
  expect machine.install(Plan(firmware, [caller])) succeeds
}

fn plan_of(corrections: [Correction], insertions: [Insertion]) -> Plan {
  Plan.with_insertions(valve(), corrections, insertions)
}

// Returns a machine with this plan that's this many instructions into a reading of 60.
fn partway(plan: Plan, instructions: Size) -> Machine {
  var machine = Machine(valve())
  machine.install(plan)
  machine.feed([60])
  _ = machine.run(instructions)
  machine
}

test "an insertion goes in at its address, but not between its moved instructions" {
  var machine = partway(Plan.empty(valve()), 4)
  expect machine.pc() == 6
  machine.install(plan_of([], [cap]))
  expect machine.run(99).outputs == [100]

  machine = partway(Plan.empty(valve()), 5)
  expect machine.install(plan_of([], [cap])) fails :inside_correction(7)
}

test "added code that the machine is in can be kept, but not removed or led to differently" {
  var machine = partway(plan_of([], [cap]), 5)
  expect machine.pc() == 9
  expect machine.install(Plan.empty(valve())) fails :inside_correction(9)

  offset = Correction { address: 4, words: Op.add_n.encode(1, 1, n: 7) + Op.output.encode(1) }
  expect machine.install(plan_of([offset], [cap])) fails :inside_correction(9)

  machine.install(plan_of([triple], [cap]))
  report = machine.run(99)
  expect report.outputs == [100] and report.stop == :needs_input
  machine.install(Plan.empty(valve()))
}

test "a machine that's forced out of its added code faults" {
  var machine = partway(plan_of([], [cap]), 5)
  machine.install(Plan.empty(valve()), force: true)
  expect machine.run(99).stop == :fault(:outside_rom(9))

  // It's at the first word of the cap's code, which would appear.
  expect machine.install(plan_of([], [cap])) fails :inside_correction(9)
}

test "an insertion at a lower address moves the added code that the machine is in" {
  var machine = partway(plan_of([], [cap]), 6)
  expect machine.install(plan_of([], [cap, nop_at(1)])) fails :inside_correction(11)

  machine = partway(plan_of([], [nop_at(1)]), 2)
  expect machine.pc() == 9
  machine.install(plan_of([], [cap, nop_at(1)]))
  expect machine.run(99).outputs == [100]
}

test "a plan that's made whole doesn't move an addition's code while the machine is in it" {
  var machine = patched([], [cap])
  machine.add([], [echo])
  machine.feed([60])
  expect machine.run(8).outputs == [60] and machine.pc() == 9

  whole = plan_of([], [echo, cap])
  expect machine.install(whole) fails :inside_correction(9)
  machine.install(machine.plan)
  expect machine.run(99).outputs == [100]

  machine.install(whole)
  expect run_on(edit machine, [60]).outputs == [60, 100]
}

test "a correction of a moved word changes when the added code does" {
  // The correction's own words read the same with either cap.
  to_output = Correction { address: 3, words: valve().words[3..7] }
  lower = Insertion { ..cap, words: Op.set.encode(3, n: 90) + cap.words[2..] }
  var machine = partway(plan_of([to_output], [cap]), 3)
  expect machine.install(plan_of([], [lower])) fails :inside_correction(4)

  machine = partway(plan_of([], [cap]), 3)
  expect machine.install(plan_of([to_output], [lower])) fails :inside_correction(4)

  // This one stops short of the moved words.
  machine.install(plan_of([Correction { ..to_output, words: to_output.words[..3] }], [lower]))
  expect machine.run(99).outputs == [90]
}

test "a correction doesn't take in the added code of the other plan" {
  from_third_word = Correction { address: 5, words: valve().words[5..7] }
  var machine = partway(plan_of([from_third_word], []), 4)
  expect machine.install(plan_of([from_third_word], [nop_at(3)])) fails :inside_correction(6)
  machine.install(plan_of([], [nop_at(3)]))
}

test "a return address in added code isn't seen" {
  rom = Firmware(assemble([Op.nop.encode(), Op.halt.encode(), Op.jump_to.encode(15)]))
  var machine = Machine(rom)
  machine.install(
    Plan.with_insertions(rom, [], [Insertion { address: 0, words: Op.call.encode(15, n: 2) }])
  )
  _ = machine.run(2)
  machine.install(Plan.empty(rom))
  expect machine.run(9).stop == :fault(:outside_rom(5))
}
