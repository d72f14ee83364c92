// A chip with its firmware, which can be run a little at a time, and patched between runs.

import ./cpu { Code, Cpu, Report, is_report_of }
import ./firmware { Firmware }
import ./grouping { Hardware }
import ./isa { RegisterNumber }
import ./model { State }
import ./plan { Plan }

pub type Refusal = other_firmware | exceeds_hardware

Refusal is Shown {
  fn text(self) -> Text {
    match self {
      :other_firmware => "the plan was made for different firmware"
      :exceeds_hardware => "the plan needs more patch hardware than this chip has"
    }
  }
}

pub type Machine { pub readonly hardware: Hardware, pub readonly plan: Plan, code: Code, cpu: Cpu }
  claim @plan.stays_within(@hardware)

  // What runs is always one whole plan, and never a mixture of two.
  claim @code == Code(@plan) and @code.shows(@plan)

  // Only an install changes the patches, and nothing changes the firmware or the hardware.
  claim every method except [install] { @plan == old @plan }
  claim every method {
    @plan.firmware == old @plan.firmware and @hardware == old @hardware
  }

// It starts unpatched at address 0, with 0 in every register and in all of RAM.
pub fn Machine.new(firmware: Firmware, hardware: Hardware = Hardware {}) -> Machine {
  claim result.hardware == hardware and result.plan == Plan.empty(firmware)
  claim state_of(result) == model.power_on([])

  plan = Plan.empty(firmware)
  Machine { hardware, code: Code(plan), plan, cpu: Cpu {} }
}

// Replaces the whole patch set, from the next instruction on. The program keeps its place, its
// registers, its RAM and its queued inputs. So install where that place means the same in the new
// code: if pc is in the middle of a corrected instruction, its second word is run as an opcode.
pub fn Machine.install(edit self, take plan: Plan) fails Refusal {
  claim succeeds == (old plan.firmware == old @plan.firmware and (old plan).stays_within(@hardware))
  claim if fails { identical(self, old self) } else { @plan == old plan }
  claim identical(@cpu, old @cpu)

  // A refusal's reason is true.
  claim if fails :other_firmware { old plan.firmware != @plan.firmware }
  claim if fails :exceeds_hardware { not (old plan).stays_within(@hardware) }

  if plan.firmware != @plan.firmware { fail :other_firmware }
  if not plan.fits(@hardware) { fail :exceeds_hardware }
  @code = Code(plan)
  @plan = plan
}

// Queues words for the program's `input` instructions.
pub fn Machine.feed(edit self, inputs: [u16]) {
  spec before = state_of(old self)
  claim state_of(self) == State { ..before, inputs: before.inputs + inputs }

  for input in inputs { @cpu.inputs.push_back(input) }
}

// Carries on until the program halts, faults, needs input or has run this many more instructions.
pub fn Machine.run(edit self, max_instructions: Size) -> Report {
  claim never panics
  claim terminates

  // It computes just what an unpatched chip would if its ROM held the words that the plan shows.
  spec trace = model.run(rom_of(old self), state_of(old self), max_instructions)
  claim state_of(self) == trace.state and is_report_of(result, trace, @plan)

  @cpu.run(@code, max_instructions)
}

// The address of the next instruction.
pub fn Machine.pc(self) -> u16 {
  claim result == state_of(self).pc

  @cpu.pc
}

pub fn Machine.register(self, number: RegisterNumber) -> u16 {
  claim result == state_of(self).registers[number]

  @cpu.registers[number]
}

pub fn Machine.ram(self, address: u16) -> u16 {
  claim result == state_of(self).ram[address]

  @cpu.ram.value[address]
}

// These aren't methods, so that the package's users don't get the model's types along with Machine.
pub spec fn state_of(machine: Machine) -> State { machine.cpu.state() }

pub spec fn rom_of(machine: Machine) -> [u16] { machine.plan.words_seen() }
