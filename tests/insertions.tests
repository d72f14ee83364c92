// Inserts code into firmware that has no room for it.

import patchrom {
  BadCorrection, BadInsertion, Correction, Diversion, DoesNotFit, Firmware, Hardware, Insertion,
  Machine, Op, Plan, Report, Substitution, assemble,
}
import ./fixtures { cap, echo, jump, nop_at, nops, triple, valve, valve_image }

fn run_capped(hardware: Hardware) -> Report {
  patchrom.run_with_insertions(valve_image(), [], [cap], [10, 60], 99, hardware)
}

test "the cap's code goes at the image's end, and the chip runs it" {
  expect valve().corrected_with_insertions([], [cap]) == Firmware(assemble([
    copy valve().words[..6],
    jump(9),                         // 6
    [0],                             // 8
    Op.set.encode(3, n: 100),        // 9
    Op.if_less.encode(1, 3, n: 14),  // 11
    Op.move.encode(1, 3),            // 13
    Op.output.encode(1),             // 14
    jump(0),                         // 15
    jump(9),                         // 17
  ]))

  report = run_capped(Hardware {})
  expect report.outputs == [20, 100] and report.stop == :needs_input
  expect report.instructions == 19 and report.spare_words_used == 5
}

test "added words are planned like any others, and a diversion may cross the old end" {
  three = Hardware { comparators: 3 }
  expect Plan.with_insertions(valve(), [], [cap], three).registers == [
    :substitute(Substitution { address: 6, word: 0x1500 }),
    :substitute(Substitution { address: 7, word: 9 }),
    :divert(Diversion { address: 9, size: 10, spare_at: 0 }),
  ]

  expect run_capped(three) == Report {
    stop: :needs_input,
    outputs: [20, 100],
    instructions: 19,
    cycles: 46,
    added_cycles: 15,
    spare_words_used: 10,
  }

  one = Hardware { comparators: 1 }
  expect Plan.with_insertions(valve(), [], [cap], one).registers
    == [:divert(Diversion { address: 6, size: 13, spare_at: 0 })]
  expect run_capped(one)
    == Report { ..run_capped(three), cycles: 50, added_cycles: 19, spare_words_used: 13 }

  expect run_capped(Hardware { comparators: 3, spare_words: 9 }) fails DoesNotFit.needs_spare_words(
    10
  )
}

test "corrections apply first, and then insertions in order of address" {
  words = valve().corrected_with_insertions([triple], [cap, echo]).words
  expect words.size == 24
    and words == valve().corrected_with_insertions([triple], [echo, cap]).words
  expect words[9..14] == Op.output.encode(1) + Op.set.encode(2, n: 3) + jump(3)
  expect words[14..18] == Op.set.encode(3, n: 100) + Op.if_less.encode(1, 3, n: 19)

  report = patchrom.run_with_insertions(valve_image(), [triple], [cap, echo], [10, 60], 99)
  expect report.outputs == [10, 30, 60, 100]
}

test "a correction decides which instructions are moved, and a third word keeps its correction" {
  halts = Correction { address: 7, words: Op.nop.encode() + Op.halt.encode() }
  expect valve().corrected_with_insertions([halts], [nop_at(6)]).words[8..]
    == Op.halt.encode() + Op.nop.encode() + Op.output.encode(1) + Op.nop.encode() + jump(8)

  expect valve().corrected_with_insertions([Correction { address: 8, words: [3] }], [cap]).words[8]
    == 3
}

test "a moved here and a moved call see their original addresses" {
  image = assemble([
    Op.nop.encode(),
    Op.here.encode(1),
    Op.call.encode(15, n: 7),
    Op.output.encode(1),
    Op.output.encode(15),
    Op.halt.encode(),
    Op.jump_to.encode(15),
  ])

  expect Firmware(image).corrected_with_insertions([], [nop_at(1)]).words[8..]
    == Op.nop.encode() + Op.set.encode(1, n: 1) + Op.set.encode(15, n: 4) + jump(7) + jump(4)

  for report in [
    patchrom.run(image, [], [], 99),
    patchrom.run_with_insertions(image, [], [nop_at(1)], [], 99),
  ] {
    expect report.outputs == [1, 4] and report.stop == :halted
  }
}

// Sends each reading, in a loop that's made with `here`. It's padded with zeros to this size.
fn here_loop(size: Size) -> List<u8> {
  assemble([
    Op.input.encode(1),
    Op.here.encode(5),
    Op.output.encode(1),
    Op.input.encode(1),
    Op.jump_to.encode(5),
    List.filled(size - 5, u16(0)),
  ])
}

test "an insertion whose second moved instruction is a here is refused, wherever it's given" {
  image = here_loop(each(5, 3920))
  rom = Firmware(image)
  wanted = BadInsertion { position: 0, flaw: :second_is_here }
  nop = [nop_at(0)]
  expect rom.corrected_with_insertions([], nop) fails BadInsertion(bad) and bad == wanted
  expect Plan.with_insertions(rom, [], nop) fails BadInsertion(bad) and bad == wanted
  expect patchrom.run_with_insertions(image, [], nop, [], 9) fails BadInsertion(bad)
    and bad == wanted

  var machine = Machine(rom)
  expect machine.add([], nop, force: each(false, true)) fails BadInsertion(bad) and bad == wanted
  expect machine == Machine(rom)
}

test "an insertion at a here leaves its loop working" {
  image = here_loop(each(5, 3920))
  report = patchrom.run_with_insertions(image, [], [nop_at(1)], [10, 20, 30], 99)
  expect report.outputs == [10, 20, 30] and report.stop == :needs_input
}

test "a bad insertion is refused before the hardware is looked at" {
  too_far = Insertion { ..cap, words: cap.words[..3] + [6] + cap.words[4..] }
  halts = assemble([Op.halt.encode(), Op.nop.encode()])
  loops = assemble([Op.input.encode(1), Op.output.encode(1), jump(1)])
  cases: List<(List<u8>, List<Insertion>, BadInsertion)> = [
    (valve_image(), [nop_at(9)], BadInsertion { position: 0, flaw: :past_end }),
    (valve_image(), [nop_at(3), nop_at(4)], BadInsertion { position: 1, flaw: :overlap }),
    (valve_image(), [too_far], BadInsertion { position: 0, flaw: :local_too_far }),
    (
      valve_image(),
      [Insertion { ..cap, local: [3, 5] }],
      BadInsertion { position: 0, flaw: :stray_mark },
    ),
    (halts, [nop_at(0)], BadInsertion { position: 0, flaw: :nothing_follows }),
    (loops, [nop_at(0)], BadInsertion { position: 0, flaw: :jump_to_second, jump_at: 2 }),
  ]

  hardware = Hardware { comparators: each(0, 8) }
  for (image, insertions, wanted) in cases {
    expect Firmware(image).corrected_with_insertions([], insertions) fails BadInsertion(bad)
      and bad == wanted
    expect Plan.with_insertions(Firmware(image), [], insertions, hardware) fails BadInsertion(bad)
      and bad == wanted
    expect patchrom.run_with_insertions(image, [], insertions, [], 9, hardware) fails BadInsertion(
      bad
    ) and bad == wanted
  }
}

fn gives_pair(bad: BadInsertion, address: u16) -> Bool {
  bad.jump_at == address
    and "{bad}"
      == "the insertion at index 0 would move two instructions, and two words read as a jump to the second"
        + " (the first word is at 0x{address.hex(4)} in the finished image)"
}

test "a refusal says where two words read as a jump, even if they're no jump at all" {
  code = Op.input.encode(1) + Op.add_n.encode(1, 1, n: 1) + Op.output.encode(1) + jump(0)
  padded = Firmware(assemble([code, List.filled(5376 - code.size, u16(0))]))
  expect Plan.with_insertions(padded, [], [nop_at(0)]) fails BadInsertion(bad)
    and gives_pair(bad, 1)

  with_table = Firmware(assemble([valve().words, [5000, 7]]))
  var machine = Machine(with_table)
  machine.install(Plan.with_insertions(with_table, [], [cap]))
  expect machine.add([Correction { address: 9, words: [6000] }]) fails BadInsertion(bad)
    and gives_pair(bad, 9)
}

test "of several pairs that read as such a jump, a refusal gives the lowest" {
  rom = Firmware(assemble([Op.input.encode(1), Op.output.encode(1), jump(1), jump(1)]))
  expect Plan.with_insertions(rom, [], [nop_at(0)]) fails BadInsertion(bad) and gives_pair(bad, 2)
}

test "a correction still can't pass the original end, and is refused before a bad insertion" {
  stray = Correction { address: 9, words: [0] }
  cases: List<List<Insertion>> = [[], [cap], [nop_at(9)]]
  for insertions in cases {
    expect Plan.with_insertions(valve(), [stray], insertions, Hardware {
      comparators: each(0, 8),
    }) fails BadCorrection.outside_image(0)
  }
}

fn only_nops(count: Size) -> Firmware { Firmware(assemble([nops(count)])) }

test "the image may grow to fill the ROM, and no further" {
  expect only_nops(65_531).corrected_with_insertions([], [nop_at(0)]).words.size == 65_536
  plan = Plan.with_insertions(only_nops(65_531), [], [nop_at(0)])
  expect plan.spare.is_empty()

  var machine = Machine(only_nops(65_531))
  machine.install(plan)
  expect machine.run(5).stop == :paused and machine.pc() == 2

  expect Plan.with_insertions(only_nops(65_532), [], [nop_at(0)]) fails BadInsertion {
    position: 0,
    flaw: :image_too_large,
    ..,
  }
}

test "an added word takes hardware even if it's 0" {
  halts = Insertion { address: 0, words: [0, 0, 0] }
  expect Plan.with_insertions(only_nops(2), [], [halts], Hardware {
    longest_diversion: 1,
  }) fails DoesNotFit.needs_comparators(9)
}

test "a plan with insertions belongs to the original firmware" {
  plan = Plan.with_insertions(valve(), [], [cap])
  expect plan.firmware == valve() and plan.insertions == [cap] and plan.image_size == 19

  var remade = Machine(valve().corrected_with_insertions([], [cap]))
  expect remade.install(plan) fails :other_firmware
}

test "over a thousand insertions fill the largest hardware and the ROM, and each one runs" {
  rom = only_nops(65_536 - 1024 * 6)
  words = Op.add_n.encode(1, 1, n: 1)
  insertions = List.filled_by(1024, i => Insertion { address: u16(2046 - 2 * i), words })
  hardware = Hardware { comparators: 32, spare_words: 8192, longest_diversion: 256 }
  plan = Plan.with_insertions(rom, [], insertions, hardware)
  expect plan.image_size == 65_536 and plan.spare.size == 8192

  var machine = Machine(rom, hardware)
  machine.install(plan)
  expect machine.run(5 * 1024).added_cycles == 8192
  expect machine.register(1) == 1024 and machine.pc() == 2048
}

test "a fetch past the old end finds added code, and a read of a moved word finds the jump" {
  image = assemble([Op.read_rom.encode(1, n: 0), Op.output.encode(1)])
  expect patchrom.run(image, [], [], 99).stop == :fault(:outside_rom(3))

  report = patchrom.run_with_insertions(image, [], [nop_at(0)], [], 9)
  expect report.outputs == [0x1500, 0x1500] and report.stop == :paused
}

test "an insertion that ends mid-instruction takes the first moved word as its operand" {
  half_a_set = Insertion { address: 6, words: Op.set.encode(3)[..1] }
  report = patchrom.run_with_insertions(valve_image(), [], [half_a_set], [10], 99)
  expect report.outputs.is_empty() and report.stop == :needs_input
}
