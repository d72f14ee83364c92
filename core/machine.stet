// A chip with its firmware, which can be run a little at a time, and patched between runs.

import ./addition { is_merged, plan_addition, run_into }
import ./cpu { Code, Cpu, Report, is_report_of }
import ./firmware { BadCorrection, Correction, Firmware }
import ./grouping { DoesNotFit, Hardware }
import ./insertion { BadInsertion, Insertion, insert }
import ./install_guard { is_safe_to_install, reads_the_same, would_tear }
import ./isa { RegisterNumber }
import ./model { State }
import ./plan { Plan }

// `inside_correction` has the address that pc is at.
pub type Refusal = other_firmware | exceeds_hardware | inside_correction(u16)

Refusal is Shown {
  fn text(self) -> Text {
    match self {
      :other_firmware => "the plan was made for different firmware"
      :exceeds_hardware => "the plan needs more patch hardware than this chip has"
      :inside_correction(pc) =>
        "the machine is at 0x{pc.hex(4)}, partway through a correction that would change"
    }
  }
}

pub type Machine { pub readonly hardware: Hardware, pub readonly plan: Plan, code: Code, cpu: Cpu }
  claim @plan.stays_within(@hardware)

  // What runs is always one whole plan, and never a mixture of two.
  claim @code == Code(@plan) and @code.shows(@plan)

  // Only `install` and `add` change the patches, and nothing changes the firmware or the hardware.
  claim every method except [install, add] { @plan == old @plan }
  claim every method {
    @plan.firmware == old @plan.firmware and @hardware == old @hardware
  }

// It starts unpatched at address 0, with 0 in every register and in all of RAM.
pub fn Machine.new(firmware: Firmware, hardware: Hardware = Hardware {}) -> Machine {
  claim result.hardware == hardware and result.plan == Plan.empty(firmware)
  claim state_of(result) == model.power_on([])

  plan = Plan.empty(firmware)
  Machine { hardware, code: Code(plan), plan, cpu: Cpu {} }
}

// Replaces the whole patch set, from the next instruction on. The program keeps its place, its
// registers, its RAM and its queued inputs. So it's refused if pc is partway through a correction
// or an insertion that would change, as install_guard.stet decides. `force` skips that check alone,
// and then the program may do what neither image would.
pub fn Machine.install(edit self, take plan: Plan, force: Bool = false) fails Refusal {
  spec is_same_firmware = old plan.firmware == old @plan.firmware
  spec has_room = (old plan).stays_within(old @hardware)
  spec before = rom_of(old self)
  spec is_safe = is_safe_to_install(old @plan, old plan, old @cpu.pc)

  claim succeeds == (is_same_firmware and has_room and (is_safe or force))
  claim if fails { identical(self, old self) } else { @plan == old plan }
  claim identical(@cpu, old @cpu)

  // Unless it's forced, added code that the machine is in stays just as it was.
  claim if succeeds and not force {
    every detour in old @plan.detours {
      if detour.added_at <= @cpu.pc < detour.added_end {
        reads_the_same(before, rom_of(self), detour.added_at, detour.added_end - 1)
      }
    }
  }

  // A refusal gives the first reason that's true.
  claim if fails :other_firmware { not is_same_firmware }
  claim if fails :exceeds_hardware { is_same_firmware and not has_room }
  claim if fails :inside_correction(at) { is_same_firmware and has_room and at == @cpu.pc }

  if plan.firmware != @plan.firmware { fail :other_firmware }
  if not plan.fits(@hardware) { fail :exceeds_hardware }

  code = Code(plan)
  pc = @cpu.pc
  if not force and would_tear(@plan, plan, pc, @code.words, code.words) {
    fail :inside_correction(pc)
  }

  @code = code
  @plan = plan
}

// Adds to the installed patches, and plans the whole afresh for this chip, with installed added
// code left where it is. Where a new correction and an installed one disagree, the new word wins.
// The new corrections and insertions come first in the plan's lists, and in a refusal's positions.
// addition.stet has those rules. The plan goes in by `install`, with its check.
pub fn Machine.add(
  edit self,
  corrections: [Correction],
  insertions: [Insertion] = [],
  force: Bool = false,
) fails BadCorrection | BadInsertion | DoesNotFit | Refusal {
  spec installed = old @plan
  spec earlier = installed.firmware.corrected(installed.corrections)
  spec planned = plan_addition(installed, corrections, insertions, old @hardware)

  claim never panics
  claim terminates
  claim if fails { identical(self, old self) }
  claim identical(@cpu, old @cpu)

  // No earlier fix is lost, from the plan's lists or from what the chip reads.
  claim if succeeds {
    corrected = earlier.corrected(corrections).words
    is_merged(corrections, installed.corrections, @plan.corrections)
      and @plan.insertions == insertions + installed.insertions
      and rom_of(self) == insert(corrected, @plan.insertions, installed.detours).words
  }

  // Even if it's forced, the chip reads each installed insertion's jump and own words as before.
  claim if succeeds {
    every detour in installed.detours {
      own_end = detour.added_at + installed.insertions[detour.position].words.size
      reads_the_same(rom_of(old self), rom_of(self), detour.address, detour.address + 1)
        and reads_the_same(rom_of(old self), rom_of(self), detour.added_at, own_end - 1)
    }
  }

  // Even if it's forced, no new correction runs into an installed insertion and changes the word
  // there.
  claim if succeeds {
    every one in installed.insertions { not run_into(corrections, earlier.words, one.address) }
  }

  // It's refused only if it gets no plan, or else fails the install's check, and it says which.
  claim succeeds
    == (planned succeeds and (force or is_safe_to_install(installed, planned, @cpu.pc)))
  claim if succeeds { @plan == planned }
  claim if fails BadCorrection(reason) { planned fails BadCorrection(reason) }
  claim if fails BadInsertion(reason) { planned fails BadInsertion(reason) }
  claim if fails DoesNotFit(reason) { planned fails DoesNotFit(reason) }
  claim if fails Refusal(reason) { planned succeeds and reason == :inside_correction(@cpu.pc) }

  @install(plan_addition(@plan, corrections, insertions, @hardware), force)
}

// Queues words for the program's `input` instructions.
pub fn Machine.feed(edit self, inputs: [u16]) {
  spec before = state_of(old self)
  claim state_of(self) == State { ..before, inputs: before.inputs + inputs }

  for input in inputs { @cpu.inputs.push_back(input) }
}

// Carries on until the program halts, faults, needs input or has run this many more instructions.
pub fn Machine.run(edit self, max_instructions: Size) -> Report {
  claim never panics
  claim terminates

  // It computes just what an unpatched chip would if its ROM held the words that the plan shows.
  spec trace = model.run(rom_of(old self), state_of(old self), max_instructions)
  claim state_of(self) == trace.state and is_report_of(result, trace, @plan)

  @cpu.run(@code, max_instructions)
}

// The address of the next instruction.
pub fn Machine.pc(self) -> u16 {
  claim result == state_of(self).pc

  @cpu.pc
}

pub fn Machine.register(self, number: RegisterNumber) -> u16 {
  claim result == state_of(self).registers[number]

  @cpu.registers[number]
}

pub fn Machine.ram(self, address: u16) -> u16 {
  claim result == state_of(self).ram[address]

  @cpu.ram.value[address]
}

// These aren't methods, so that the package's users don't get the model's types along with Machine.
pub spec fn state_of(machine: Machine) -> State { machine.cpu.state() }

pub spec fn rom_of(machine: Machine) -> [u16] { machine.plan.words_seen() }
