// A chip with its firmware, which can be run a little at a time, and patched between runs.

import ./cpu { Code, Cpu, Report }
import ./firmware { Firmware }
import ./grouping { Hardware }
import ./isa { RegisterNumber }
import ./plan { Plan }

pub type Refusal = other_firmware | exceeds_hardware

Refusal is Shown {
  fn text(self) -> Text {
    match self {
      :other_firmware => "the plan was made for different firmware"
      :exceeds_hardware => "the plan needs more patch hardware than this chip has"
    }
  }
}

pub type Machine { pub readonly hardware: Hardware, pub readonly plan: Plan, code: Code, cpu: Cpu }
  claim @plan.stays_within(@hardware)

  // What runs is always one whole plan, and never a mixture of two.
  claim @code == Code(@plan)

// It starts unpatched at address 0, with 0 in every register and in all of RAM.
pub fn Machine.new(firmware: Firmware, hardware: Hardware = Hardware {}) -> Machine {
  plan = Plan.empty(firmware)
  Machine { hardware, code: Code(plan), plan, cpu: Cpu {} }
}

// Replaces the whole patch set, from the next instruction on. The program keeps its place, its
// registers, its RAM and its queued inputs.
pub fn Machine.install(edit self, take plan: Plan) fails Refusal {
  claim succeeds == (old plan.firmware == old @plan.firmware and (old plan).stays_within(@hardware))
  claim if fails { identical(self, old self) } else { @plan == old plan }
  claim identical(@cpu, old @cpu) and @hardware == old @hardware

  if plan.firmware != @plan.firmware { fail :other_firmware }
  if not plan.fits(@hardware) { fail :exceeds_hardware }
  @code = Code(plan)
  @plan = plan
}

// Queues words for the program's `input` instructions.
pub fn Machine.feed(edit self, inputs: [u16]) {
  for input in inputs { @cpu.inputs.push_back(input) }
}

// Carries on until the program halts, faults, needs input or has run this many more instructions.
pub fn Machine.run(edit self, max_instructions: Size) -> Report {
  claim @plan == old @plan

  @cpu.run(@code, max_instructions)
}

// The address of the next instruction.
pub fn Machine.pc(self) -> u16 { @cpu.pc }

pub fn Machine.register(self, number: RegisterNumber) -> u16 { @cpu.registers[number] }

pub fn Machine.ram(self, address: u16) -> u16 { @cpu.ram.value[address] }
