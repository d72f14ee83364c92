import ./firmware { assemble }
import ./isa { Op }
import /tests/fixtures { fix }

// It has one comparator, so a patch that changes several words is diverted.
fn machine_with(parts: [List<u16>]) -> Machine {
  Machine(Firmware(assemble(parts)), Hardware { comparators: 1 })
}

test "a loop adds up its inputs, and waits for more" {
  var machine = machine_with([
    Op.input.encode(1),
    Op.add.encode(2, 1),
    Op.output.encode(2),
    Op.jump.encode(n: 0),
  ])

  machine.feed([5, 0xffff])
  expect machine.run(99)
    == Report { stop: :needs_input, outputs: [5, 4], instructions: 8, cycles: 10 }
  machine.feed([10, 20])
  expect machine.run(2) == Report { stop: :paused, outputs: [], instructions: 2, cycles: 2 }
  expect machine.run(99).outputs == [14, 34]
}

test "a subroutine reads a table, stores the word and returns" {
  var machine = machine_with([
    Op.call.encode(15, n: 3),
    Op.halt.encode(),
    Op.read_rom.encode(1, n: 8),
    Op.store.encode(1, n: 0xffff),
    Op.jump_to.encode(15),
    [777],
  ])

  expect machine.run(99) == Report { stop: :halted, outputs: [], instructions: 4, cycles: 8 }
  expect machine.pc() == 2 and machine.register(15) == 2 and machine.ram(0xffff) == 777
  expect machine.run(99) == Report { stop: :halted, outputs: [], instructions: 0, cycles: 0 }
}

test "a fault leaves pc at the instruction that caused it" {
  cases: List<(List<u16>, cpu.Fault)> = [
    ([], :outside_rom(1)),
    ([0xffff], :illegal_instruction(0xffff)),
    (Op.divide.encode(1, 2), :divide_by_zero),
    (Op.read_rom.encode(1, n: 3), :outside_rom(3)),
    ([Op.set.encode(1)[0]], :outside_rom(2)),
  ]

  for (words, fault) in cases {
    var machine = machine_with([Op.nop.encode(), words])
    expect machine.run(9) == Report { stop: :fault(fault), outputs: [], instructions: 1, cycles: 1 }
    expect machine.pc() == 1
  }
}

test "an instruction at the end of a full ROM takes its second word from address 0" {
  jump = Op.jump.encode(n: 0xffff)
  var machine = machine_with([jump, List.filled(65_533, u16(0)), [Op.set.encode(1)[0]]])
  expect machine.run(2).stop == :paused
  expect machine.register(1) == jump[0] and machine.pc() == 1
}

fn Machine.patch(edit self, address: u16, words: [u16]) {
  @install(Plan(@plan.firmware, [fix(address, words)], @hardware))
}

test "diverted code sees its original addresses, and pays a cycle for each fetch" {
  var machine = machine_with([List.filled(6, u16(0)), Op.output.encode(2), Op.halt.encode()])
  machine.patch(
    0,
    Op.nop.encode() + Op.here.encode(1) + Op.output.encode(1) + Op.call.encode(2, n: 6),
  )
  expect machine.run(99) == Report {
    stop: :halted,
    outputs: [1, 5],
    instructions: 5,
    cycles: 11,
    added_cycles: 5,
    spare_words_used: 5,
  }
}

test "a table is patched too, and a substitution adds no cycles" {
  var machine =
    machine_with([Op.read_rom.encode(1, n: 4), Op.output.encode(1), Op.jump_to.encode(0), [1, 2]])
  machine.patch(4, [7])
  expect machine.run(3) == Report { stop: :paused, outputs: [7], instructions: 3, cycles: 5 }
  machine.patch(4, [8, 9])
  expect machine.run(3) == Report {
    stop: :paused,
    outputs: [8],
    instructions: 3,
    cycles: 6,
    added_cycles: 1,
    spare_words_used: 2,
  }
}

test "an instruction that straddles a diversion's edge pays only for the word inside" {
  for (address, words) in [(0, [0x0101, 0x1020]), (2, [5, 0x0101])] {
    var machine = machine_with([Op.nop.encode(), Op.set.encode(1), Op.nop.encode()])
    machine.patch(u16(address), words.map(word => u16(word)))
    _ = machine.run(1)
    expect machine.run(1).added_cycles == 1
  }
}

test "a patch repairs a machine that has faulted, and the empty plan undoes it" {
  var machine = machine_with([[0xffff], Op.output.encode(0), Op.jump.encode(n: 0)])
  expect machine.run(3).stop == :fault(:illegal_instruction(0xffff))
  machine.patch(0, Op.input.encode(0))
  machine.feed([42])
  expect machine.run(3).outputs == [42]
  machine.install(Plan.empty(machine.plan.firmware))
  expect machine.run(3).stop == :fault(:illegal_instruction(0xffff))
}

test "a forced patch doesn't move pc, even from the middle of a corrected instruction" {
  var machine = machine_with([Op.nop.encode(), Op.nop.encode(), Op.halt.encode()])
  _ = machine.run(1)
  correction = fix(0, Op.set.encode(1, n: Op.output.encode(1)[0]))
  machine.install(Plan(machine.plan.firmware, [correction], machine.hardware), force: true)

  // The operand is run as an instruction. Neither image would send anything from power-on.
  expect machine.run(9).outputs == [0]
}

test "a plan that's refused leaves the earlier one at work" {
  firmware =
    Firmware(assemble([Op.set.encode(1, n: 1), Op.output.encode(1), List.filled(9, u16(0))]))
  hardware = Hardware { comparators: 2, spare_words: 4, longest_diversion: 3 }
  var machine = Machine(firmware, hardware)
  machine.patch(1, [2])

  // These differ only in a word that neither plan touches.
  other = firmware.corrected([fix(11, [1])])
  expect machine.install(Plan(other, [fix(1, [3])])) fails :other_firmware

  // These need too many comparators, too long a diversion and too much spare memory.
  for (size, comparators, longest) in [(3, 3, 1), (4, 1, 4), (5, 2, 3)] {
    correction = fix(1, List.filled(size, u16(3)))
    plan = Plan(firmware, [correction], Hardware { comparators, longest_diversion: longest })
    expect machine.install(plan) fails :exceeds_hardware
  }

  expect machine.run(9) == Report { stop: :halted, outputs: [2], instructions: 2, cycles: 3 }
}

test "every input is read in order, however many are waiting" {
  var machine = machine_with([Op.input.encode(1), Op.output.encode(1), Op.jump.encode(n: 0)])
  inputs = List.filled_by(70_000, i => u16(i % 65_521))
  machine.feed(inputs[..1000])
  first = machine.run(300)
  machine.feed(inputs[1000..])
  expect first.outputs + machine.run(1_000_000).outputs == inputs
}

test "a long run counts every added cycle, whether it's whole or in pieces" {
  var whole = machine_with([[0, 0, 0]])
  whole.patch(0, Op.nop.encode() + Op.jump.encode(n: 0))
  var in_pieces = copy whole

  // The jump's second word was 0 already, so each pass has two diverted fetches and one from ROM.
  expect whole.run(200_000) == Report {
    stop: :paused,
    outputs: [],
    instructions: 200_000,
    cycles: 500_000,
    added_cycles: 200_000,
    spare_words_used: 2,
  }

  var cycles = 0, added_cycles = 0
  for size in [1, 999, 0, 1001, 65_536, 132_463] {
    report = in_pieces.run(size)
    cycles += report.cycles
    added_cycles += report.added_cycles
  }

  expect cycles == 500_000 and added_cycles == 200_000
}

test "a second word that wraps round to a diverted address 0 costs a cycle" {
  jump = Op.jump.encode(n: 0xffff)
  var machine = machine_with([List.filled(65_535, u16(0)), [Op.set.encode(1)[0]]])
  machine.patch(0, jump)
  expect machine.run(1).added_cycles == 2
  expect machine.run(1).added_cycles == 1
  expect machine.register(1) == jump[0]
}
