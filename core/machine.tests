import ./firmware { assemble }
import ./isa { Op }

fn machine_with(parts: [List<u16>]) -> Machine { Machine(Firmware(assemble(parts))) }

test "a loop adds up its inputs, and waits for more" {
  var machine = machine_with([
    Op.input.encode(1),
    Op.add.encode(2, 1),
    Op.output.encode(2),
    Op.jump.encode(n: 0),
  ])

  machine.feed([5, 0xffff])
  expect machine.run(99)
    == Report { stop: :needs_input, outputs: [5, 4], instructions: 8, cycles: 10 }
  machine.feed([10, 20])
  expect machine.run(2) == Report { stop: :paused, outputs: [], instructions: 2, cycles: 2 }
  expect machine.run(99).outputs == [14, 34]
}

test "a subroutine reads a table, stores the word and returns" {
  var machine = machine_with([
    Op.call.encode(15, n: 3),
    Op.halt.encode(),
    Op.read_rom.encode(1, n: 8),
    Op.store.encode(1, n: 0xffff),
    Op.jump_to.encode(15),
    [777],
  ])

  expect machine.run(99) == Report { stop: :halted, outputs: [], instructions: 4, cycles: 8 }
  expect machine.pc() == 2 and machine.register(15) == 2 and machine.ram(0xffff) == 777
  expect machine.run(99) == Report { stop: :halted, outputs: [], instructions: 0, cycles: 0 }
}

test "a fault leaves pc at the instruction that caused it" {
  cases: List<(List<u16>, cpu.Fault)> = [
    ([], :outside_rom(1)),
    ([0xffff], :illegal_instruction(0xffff)),
    (Op.divide.encode(1, 2), :divide_by_zero),
    (Op.read_rom.encode(1, n: 3), :outside_rom(3)),
    ([Op.set.encode(1)[0]], :outside_rom(2)),
  ]

  for (words, fault) in cases {
    var machine = machine_with([Op.nop.encode(), words])
    expect machine.run(9) == Report { stop: :fault(fault), outputs: [], instructions: 1, cycles: 1 }
    expect machine.pc() == 1
  }
}

test "an instruction at the end of a full ROM takes its second word from address 0" {
  jump = Op.jump.encode(n: 0xffff)
  var machine = machine_with([jump, List.filled(65_533, u16(0)), [Op.set.encode(1)[0]]])
  expect machine.run(2).stop == :paused
  expect machine.register(1) == jump[0] and machine.pc() == 1
}
