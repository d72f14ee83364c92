// A 16-bit processor whose firmware is permanent, but can still be corrected.

pub module

must not panic

import ./core/cpu
import ./core/firmware
import ./core/grouping
import ./core/insertion
import ./core/isa
import ./core/machine
import ./core/model
import ./core/plan

// Firmware, and what's wrong with it
pub type Op = isa.Op
pub type RegisterNumber = isa.RegisterNumber
pub type Firmware = firmware.Firmware
pub type BadImage = firmware.BadImage
pub type Correction = firmware.Correction
pub type BadCorrection = firmware.BadCorrection
pub type Insertion = insertion.Insertion
pub type BadInsertion = insertion.BadInsertion
pub type InsertionFlaw = insertion.Flaw

// Fitting corrections into a chip
pub type Hardware = grouping.Hardware
pub type ComparatorCount = grouping.ComparatorCount
pub type DiversionSize = grouping.DiversionSize
pub type DoesNotFit = grouping.DoesNotFit
pub type Plan = plan.Plan
pub type PatchRegister = plan.PatchRegister
pub type Substitution = plan.Substitution
pub type Diversion = plan.Diversion
pub type Detour = insertion.Detour

// Running it
pub type Machine = machine.Machine
pub type Refusal = machine.Refusal
pub type Report = cpu.Report
pub type Stop = cpu.Stop
pub type Fault = cpu.Fault

// Returns the bytes of an image that has these instructions and tables, one after another.
pub fn assemble(parts: [List<u16>]) -> List<u8> {
  // If the words fit in ROM, the chip reads back just those.
  spec words = parts.flat_map(part => part)
  claim if words.size <= 65_536 { Firmware(result) returns rom and rom.words == words }

  firmware.assemble(parts)
}

// Plans the corrections, installs them in a new machine and runs it. To see the plan, or to patch a
// machine that's already running, use Plan and Machine.
pub fn run(
  image: [u8],
  corrections: [Correction],
  inputs: [u16],
  max_instructions: Size,
  hardware: Hardware = Hardware {},
) -> Report fails BadImage | BadCorrection | DoesNotFit {
  claim never panics
  claim terminates

  // It's refused only if the image can't be read, or the corrections get no plan.
  claim succeeds == (Firmware(image) returns rom and Plan(rom, corrections, hardware) succeeds)

  // It gives the reason that they did.
  claim if fails BadImage(reason) { Firmware(image) fails reason }
  claim if fails BadCorrection(reason) {
    Plan(Firmware(image), corrections, hardware) fails BadCorrection(reason)
  }

  claim if fails DoesNotFit(reason) {
    Plan(Firmware(image), corrections, hardware) fails DoesNotFit(reason)
  }

  // It reports what the corrected image would do on a chip with no patches, plus a cycle for each
  // fetch that the plan diverts.
  claim if succeeds {
    rom = Firmware(image)
    trace = model.run(rom.corrected(corrections).words, model.power_on(inputs), max_instructions)
    cpu.is_report_of(result, trace, Plan(rom, corrections, hardware))
  }

  claim if succeeds { result.spare_words_used <= hardware.spare_words }

  run_with_insertions(
    image,
    corrections,
    [],
    inputs,
    max_instructions,
    hardware,
  ) catch BadInsertion(bad) {
    panic("there were no insertions, but {bad}")
  }
}

// The same, with insertions too.
pub fn run_with_insertions(
  image: [u8],
  corrections: [Correction],
  insertions: [Insertion],
  inputs: [u16],
  max_instructions: Size,
  hardware: Hardware = Hardware {},
) -> Report fails BadImage | BadCorrection | BadInsertion | DoesNotFit {
  claim never panics
  claim terminates

  // It's refused only if the image can't be read, or the corrections and insertions get no plan.
  claim succeeds
    == (Firmware(image) returns rom
      and Plan.with_insertions(rom, corrections, insertions, hardware) succeeds)

  // It gives the reason that they did.
  claim if fails BadImage(reason) { Firmware(image) fails reason }
  claim if fails BadCorrection(reason) {
    Plan.with_insertions(Firmware(image), corrections, insertions, hardware) fails BadCorrection(
      reason
    )
  }

  claim if fails BadInsertion(reason) {
    Plan.with_insertions(Firmware(image), corrections, insertions, hardware) fails BadInsertion(
      reason
    )
  }

  claim if fails DoesNotFit(reason) {
    Plan.with_insertions(Firmware(image), corrections, insertions, hardware) fails DoesNotFit(
      reason
    )
  }

  // It reports what the corrected image would do on a chip with no patches, plus a cycle for each
  // fetch that the plan diverts.
  claim if succeeds {
    rom = Firmware(image)
    corrected = rom.corrected_with_insertions(corrections, insertions)
    trace = model.run(corrected.words, model.power_on(inputs), max_instructions)
    cpu.is_report_of(result, trace, Plan.with_insertions(rom, corrections, insertions, hardware))
  }

  claim if succeeds { result.spare_words_used <= hardware.spare_words }

  original = Firmware(image)
  patches = Plan.with_insertions(original, corrections, insertions, hardware)
  var chip = Machine(original, hardware)
  chip.install(patches) catch refusal { panic("a chip refused its own plan: {refusal}") }

  chip.feed(inputs)
  chip.run(max_instructions)
}
