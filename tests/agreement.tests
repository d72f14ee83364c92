// Runs the real machine beside the plain one.

import patchrom {
  BadInsertion, Correction, Firmware, Hardware, Insertion, InsertionFlaw, Machine, Op, Plan, Report,
  assemble,
}
import random { Rng }
import ./plain { PlainMachine }
import ./plain_image { plain_image }
import ./programs { image_size, random_address, random_code, random_image, random_word }

fn expect_same_run(
  edit machine: Machine,
  edit plain: PlainMachine,
  max_instructions: Size,
) -> Report {
  report = machine.run(max_instructions)
  expect report == plain.run(max_instructions)
  expect machine.pc() == plain.pc
  for number in 0..16 {
    expect machine.register(u8(number)) == plain.registers[number]
  }

  for address, word in plain.ram { expect machine.ram(u16(address)) == word }
  report
}

// `patched` has the machine's patch registers, and has to agree in everything. `corrected` has no
// patches but the corrected image as its ROM, and has to agree in all but timing.
fn expect_run_as_corrected(
  edit machine: Machine,
  edit patched: PlainMachine,
  edit corrected: PlainMachine,
  max_instructions: Size,
) -> Report {
  report = expect_same_run(edit machine, edit patched, max_instructions)
  cycles = report.cycles - report.added_cycles
  expect corrected.run(max_instructions)
    == Report { ..report, cycles, added_cycles: 0, spare_words_used: 0 }
  expect corrected.pc == patched.pc and corrected.registers == patched.registers
  expect corrected.ram == patched.ram
  report
}

test "every instruction agrees with the plain machine on awkward values" {
  values: List<u16> = [0, 1, 7, 15, 16, 0x8000, 0xffff]
  for op in Op.all {
    for a in values {
      for b in values {
        // The instruction names registers 1 and 2 even if it doesn't use them.
        var words = op.encode(n: if op.size == 2 { 3 } else { 0 })
        words[0] |= 0x12
        rom = Op.set.encode(1, n: a) + Op.set.encode(2, n: b) + words

        var machine = Machine(Firmware(assemble([rom]))), plain = PlainMachine { rom, inputs: [9] }
        machine.feed([9])
        _ = expect_same_run(edit machine, edit plain, 4)
      }
    }
  }
}

test "random firmware agrees with the plain machine, wherever it's paused" (seed: u32) {
  var rng = random.new(seed)
  rom = random_image(edit rng)
  var machine = Machine(Firmware(assemble([rom]))), plain = PlainMachine { rom }
  for _ in 0..20 {
    inputs = List.filled_by(rng.below(3), _ => random_word(edit rng))
    machine.feed(inputs)
    plain.inputs.extend(inputs)
    _ = expect_same_run(edit machine, edit plain, rng.below(30))
  }
}

// Returns the corrections that turn one image into another.
fn corrections_for(rom: [u16], wanted: [u16]) -> List<Correction> {
  var corrections = List<Correction>()
  for address, word in wanted {
    if word != rom[address] {
      corrections.push(Correction { address: u16(address), words: [word] })
    }
  }

  corrections
}

// Rewrites a few stretches. One is at pc, so that the patch is felt and a stuck program moves on.
fn rewritten(edit rng: Rng, rom: [u16], pc: Int) -> List<u16> {
  var words = copy rom
  for start in [pc, Int(random_address(edit rng)), Int(random_address(edit rng))] {
    for i, word in random_code(edit rng, rng.below(7)) {
      if start + i < image_size { words[start + i] = word }
    }
  }

  words
}

fn random_hardware(edit rng: Rng) -> Hardware {
  Hardware {
    comparators: 2 + rng.below(5),
    spare_words: 6 + rng.below(20),
    longest_diversion: 4 + rng.below(12),
  }
}

data Tally { installed: Int = 0, refused: Int = 0, instructions: Int = 0, added_cycles: Int = 0 }

// Patches a running machine again and again, and keeps the two plain machines up to date with it.
fn patch_while_running(seed: Int, edit tally: Tally) {
  var rng = random.new(seed)
  rom = random_image(edit rng)
  firmware = Firmware(assemble([rom]))
  var machine = Machine(firmware, random_hardware(edit rng))
  var patched = PlainMachine { rom }, corrected = PlainMachine { rom }
  for _ in 0..20 {
    wanted = rewritten(edit rng, rom, corrected.pc)
    plan = Plan(firmware, corrections_for(rom, wanted), random_hardware(edit rng)) catch _ {
      continue
    }

    {
      machine.install(plan)
      (patched.patches, patched.spare, corrected.rom) = (plan.registers, plan.spare, wanted)
      tally.installed += 1
    } catch :exceeds_hardware {
      tally.refused += 1
    }

    expect patched.patches.size <= machine.hardware.comparators
    expect patched.spare.size <= machine.hardware.spare_words

    inputs = [random_word(edit rng), random_address(edit rng)]
    machine.feed(inputs)
    patched.inputs.extend(inputs)
    corrected.inputs.extend(inputs)

    report = expect_run_as_corrected(edit machine, edit patched, edit corrected, rng.below(30))
    tally.instructions += report.instructions
    tally.added_cycles += report.added_cycles
  }
}

test "patched firmware computes what the corrected image would" (seed: u32) {
  var tally = Tally {}
  patch_while_running(seed, edit tally)
}

test "those random runs reach installs, refusals and diverted code" {
  var tally = Tally {}
  for seed in 0..200 { patch_while_running(seed, edit tally) }
  expect tally.installed > 500 and tally.refused > 500
  expect tally.instructions > 5000 and tally.added_cycles > 2000
}

// Instructions that carry straight on. Some read the word at the address in register 2.
fn straight_code(edit rng: Rng, size: Size) -> List<u16> {
  choices = [
    Op.here.encode(2),
    Op.output.encode(1),
    Op.add_n.encode(1, 1, n: 0x0100),
    Op.read_rom.encode(1, 2, n: 0x0100),
    Op.read_rom.encode(1, 2, n: 0x0101),
  ]

  var words = List<u16>()
  while words.size < size { words.extend(choices[rng.below(choices.size)]) }
  words.truncate(size)
  words
}

test "patches all over a full ROM agree with the plain machine, in a run through all of it" {
  var rng = random.new(1)
  rom = straight_code(edit rng, 65_536)
  corrections = [0, 0x3ff0, 0x7ff0, 0x9000, 0xc000, 0xffe0].map(address => Correction {
    address: u16(address),
    words: straight_code(edit rng, 32),
  })

  firmware = Firmware(assemble([rom]))
  hardware = Hardware { comparators: 8, spare_words: 192 }
  plan = Plan(firmware, corrections, hardware)
  var machine = Machine(firmware, hardware)
  machine.install(plan)

  var plain = PlainMachine { rom, patches: plan.registers, spare: plan.spare }
  report = expect_same_run(edit machine, edit plain, 50_000)
  expect report.stop == :paused and report.cycles > 65_536 and report.added_cycles > 192
}

// Some of these overlap, reach the image's end, or have a bad mark.
fn random_insertion(edit rng: Rng) -> Insertion {
  address = if rng.below(2) == 0 { u16(rng.below(8)) } else { random_address(edit rng) + 1 }
  var words = random_code(edit rng, rng.below(6)), local = List<Int>()
  for _ in 0..rng.below(3) {
    mark = rng.below(words.size + 1) - Int(rng.below(20) == 0)
    if 0 <= mark < words.size { words[mark] = u16(rng.below(words.size + 2)) }
    if mark != words.size or rng.below(20) == 0 { local.push(mark) }
  }

  Insertion { address, words, local }
}

// Returns the flaw if the insertions are refused. Otherwise the chip has to run the plain image.
fn insert_at_random(seed: Int, edit tally: Tally) -> InsertionFlaw? {
  var rng = random.new(seed)
  rom = random_image(edit rng)
  wanted = rewritten(edit rng, rom, 0)
  firmware = Firmware(assemble([rom]))
  corrections = corrections_for(rom, wanted)
  insertions = List.filled_by(1 + rng.below(3), _ => random_insertion(edit rng))
  image = plain_image(wanted, insertions)
  if image.faults.first() is some(first) {
    expect firmware.corrected_with_insertions(corrections, insertions) fails BadInsertion(bad)
      and bad == first
      and (first.jump_at is not some(at) or "{bad}".contains("0x{at.hex(4)}"))
    return first.flaw
  }

  expect firmware.corrected_with_insertions(corrections, insertions).words == image.words
  hardware = Hardware { comparators: 6 + rng.below(10) }
  plan = Plan.with_insertions(firmware, corrections, insertions, hardware)
  var machine = Machine(firmware, hardware)
  machine.install(plan)

  // The plain machine needs a ROM of the full length. A fetch that no register serves finds 0xffff.
  padded = rom + List.filled(image.words.size - rom.size, u16(0xffff))
  inputs = List.filled_by(20, _ => random_word(edit rng))
  var patched = PlainMachine { rom: padded, patches: plan.registers, spare: plan.spare, inputs }
  var corrected = PlainMachine { rom: image.words, inputs }
  machine.feed(inputs)
  for _ in 0..10 {
    report = expect_run_as_corrected(edit machine, edit patched, edit corrected, rng.below(20))
    tally.added_cycles += report.added_cycles
  }

  tally.installed += 1
  none
}

test "random insertions give the plain image or its refusal, and the chip runs that image" (
  seed: u32,
) {
  var tally = Tally {}
  _ = insert_at_random(seed, edit tally)
}

test "those random insertions reach diverted code, and every flaw but the image's size and an addition's own" {
  var tally = Tally {}, flaws = Set<InsertionFlaw>()
  for seed in 0..500 {
    if insert_at_random(seed, edit tally) is some(flaw) { flaws.add(flaw) }
  }

  expect tally.installed > 100 and tally.added_cycles > 1000
  expect InsertionFlaw.all.filter(flaw => not flaws.has(flaw))
    == [:image_too_large, :correction_runs_in, :resized]
}
