import /tests/fixtures { fix }

fn counting(size: Size) -> Firmware {
  Firmware(firmware.assemble([List.filled_by(size, address => u16(address))]))
}

test "nearby corrections share a diversion, which also holds the words between them" {
  plan = Plan(counting(40), [fix(30, [3]), fix(5, [2]), fix(2, [1])], Hardware { comparators: 2 })
  expect plan.spare == [1, 3, 4, 2]
  expect plan.registers.map(register => "{register}")
    == ["divert 4 words from 0x0002 to spare word 0", "substitute 0x0003 at 0x001e"]
}

test "words that a correction leaves as they were cost nothing" {
  plan = Plan(counting(9), [fix(0, [0, 1, 99, 3, 4])], Hardware { comparators: 1, spare_words: 0 })
  expect plan.registers == [:substitute(Substitution { address: 2, word: 99 })]
  expect Plan(counting(9), [fix(1, [1])], Hardware { comparators: 0 }).registers.is_empty()
}

test "a long correction is spread over several comparators" {
  plan = Plan(counting(99), [fix(1, List.filled(65, u16(0)))], Hardware { comparators: 3 })
  expect plan.registers.size == 3 and plan.spare.size == 64
}

expect Hardware {} == Hardware { comparators: 8, spare_words: 128, longest_diversion: 32 }

test "each diversion has its own spare words, even if another has the same ones" {
  plan = Plan(counting(99), [fix(1, [7, 7]), fix(90, [7, 7])], Hardware { comparators: 2 })
  expect plan.spare == [7, 7, 7, 7]
}

test "a diversion doesn't wrap round from the last address to the first" {
  corrections = [fix(0xffff, [7]), fix(0, [7])]
  expect Plan(counting(65_536), corrections, Hardware {
    comparators: 1,
  }) fails DoesNotFit.needs_comparators(2)
}

test "corrections that are wrong or don't fit get no plan" {
  hardware = Hardware { comparators: 1, spare_words: 2 }
  expect Plan(counting(9), [fix(9, [0])]) fails BadCorrection.outside_image(0)
  expect Plan(counting(9), [fix(1, [0, 0, 0])], hardware) fails DoesNotFit.needs_spare_words(3)
  expect Plan(
    counting(99),
    [fix(1, [0]), fix(98, [0])],
    hardware,
  ) fails DoesNotFit.needs_comparators(2)
}

test "the largest plan fills the hardware, up to the last address" {
  hardware = Hardware { comparators: 32, spare_words: 8192, longest_diversion: 256 }
  plan = Plan(counting(65_536), [fix(57_344, List.filled(8192, u16(0)))], hardware)
  expect plan.registers.size == 32 and plan.spare.size == 8192
  expect plan.words_seen() == counting(57_344).words + List.filled(8192, u16(0))
}

test "a refusal says all that's needed, however far that's beyond the chip" {
  everything = [fix(0, List.filled_by(65_536, address => ~u16(address)))]
  expect Plan(counting(65_536), everything) fails DoesNotFit.needs_comparators(2048)

  widest = Hardware { comparators: 32, spare_words: 8191, longest_diversion: 256 }
  corrections = [fix(1, List.filled(8192, u16(0)))]
  expect Plan(counting(65_536), corrections, widest) fails DoesNotFit.needs_spare_words(8192)
}

type Address = u16 where it < 40

test "a plan shows the corrected image, and stays within the hardware" (changes: List<Address>) {
  var wanted = counting(40).words
  for address in changes { wanted[address] = 1000 + address }
  hardware = Hardware { comparators: 5, spare_words: 40, longest_diversion: 8 }
  plan = Plan(counting(40), changes.map(address => fix(address, [1000 + address])), hardware)
  expect plan.words_seen() == wanted
  expect plan.registers.size <= 5 and plan.spare.size <= 40
}
