import /tests/fixtures { fix }

// Sends each input plus 1, which should have been plus 10.
fn image() -> List<u8> {
  assemble([
    Op.input.encode(1),
    Op.add_n.encode(1, 1, 1),
    Op.output.encode(1),
    Op.jump.encode(n: 0),
  ])
}

expect run(image(), [], [5, 6], 99).outputs == [6, 7]
expect run(image(), [fix(2, [10])], [5, 6], 99).outputs == [15, 16]
expect run([], [], [], 1).stop == :fault(:outside_rom(0))
expect run(image(), [], [5], 0).stop == :paused

fn message(bytes: [u8], corrections: [Correction], hardware: Hardware = Hardware {}) -> Text {
  _ = run(bytes, corrections, [], 0, hardware) catch e { return "{e}" }
  "accepted"
}

test "a refusal says what's wrong" {
  expect message([1, 2, 3], []) == "an image of 3 bytes ends partway through a word"
  expect message(List.filled(131_074, u8(0)), [])
    == "an image of 131074 bytes doesn't fit in 65536 words of ROM"
  expect message(image(), [fix(6, [0])]) == "the correction at index 0 goes past the image's end"
  expect message(image(), [fix(2, [0]), fix(2, [9])])
    == "two corrections give different words for address 0x0002"
  expect message(image(), [fix(2, [0])], Hardware { comparators: 0 })
    == "the corrections need at least 1 comparator"
  expect message(image(), [fix(2, [0, 0])], Hardware { comparators: 1, spare_words: 1 })
    == "the corrections need 2 words of spare memory"

  expect "{Refusal.other_firmware}" == "the plan was made for different firmware"
  expect "{Refusal.exceeds_hardware}" == "the plan needs more patch hardware than this chip has"
  expect "{Refusal.inside_correction(26)}"
    == "the machine is at 0x001a, partway through a correction that would change"
}

test "a bad insertion's message says which and why" {
  good = Insertion { address: 0, words: [] }
  expect run_with_insertions(image(), [], [good, good], [], 0) fails BadInsertion(bad)
    and "{bad}" == "the insertion at index 1 would move a word that another insertion moves"

  expect InsertionFlaw.all.map(flaw => "{BadInsertion { position: 2, flaw }}") == [
    "the insertion at index 2 would move an illegal instruction",
    "the insertion at index 2 would move an instruction that isn't wholly inside the image",
    "the insertion at index 2 is at a halt or a jump_to, so what follows may not be code",
    "the insertion at index 2 would move two instructions, and two words read as a jump to the second",
    "the insertion at index 2 would move a word that another insertion moves",
    "the insertion at index 2 marks a word that it doesn't have as local",
    "the insertion at index 2 has a local word that exceeds its length",
    "the insertion at index 2 would make the image longer than 65536 words",
    "the insertion at index 2 would move two instructions, and the second is a here",
    "the insertion at index 2 is installed at a word that a new correction would run into and change",
    "the insertion at index 2 would change length, and other installed code follows its own",
  ]
}

test "a message counts one byte or word in the singular" {
  expect message([1], []) == "an image of 1 byte ends partway through a word"
  expect "{PatchRegister.divert(Diversion { address: 9, size: 1, spare_at: 0 })}"
    == "divert 1 word from 0x0009 to spare word 0"
}

test "a call that's given no hardware keeps to the default chip's limits" {
  bytes = assemble([List.filled(300, u16(0))])
  rom = Firmware(bytes)
  expect Machine(rom).hardware == Hardware {}

  nine_apart = List.filled_by(9, i => fix(u16(32 * i), [1]))
  expect Plan(rom, nine_apart) fails DoesNotFit.needs_comparators(9)
  expect run(bytes, nine_apart, [], 0) fails DoesNotFit.needs_comparators(9)
  expect Plan.with_insertions(rom, nine_apart, []) fails DoesNotFit.needs_comparators(9)
  expect run_with_insertions(bytes, nine_apart, [], [], 0) fails DoesNotFit.needs_comparators(9)

  // Five diversions take all but the three words that are substituted.
  too_long = [fix(0, List.filled(133, u16(1)))]
  expect Plan(rom, too_long) fails DoesNotFit.needs_spare_words(130)
  expect run(bytes, too_long, [], 0) fails DoesNotFit.needs_spare_words(130)
}

// This wouldn't compile if the calls that take no insertions could fail with BadInsertion.
fn with_no_insertions(corrections: [Correction]) -> Bool
    fails BadImage | BadCorrection | DoesNotFit {
  rom = Firmware(image())
  Plan(rom, corrections).image_size == rom.corrected(corrections).words.size
    and run(image(), corrections, [5], 99).outputs == [15]
}

expect with_no_insertions([fix(2, [10])])

test "no input makes it panic" (
  words: List<u16>,
  corrections: List<Correction>,
  inputs: List<u16>,
  hardware: Hardware,
) {
  report = run(assemble([words]), corrections, inputs, 100, hardware) catch _ { return }
  expect report.spare_words_used <= hardware.spare_words and report.instructions <= 100
}
