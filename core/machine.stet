// A chip with its firmware, which can be run a little at a time.

import ./cpu { Code, Cpu, Report }
import ./firmware { Firmware }
import ./isa { RegisterNumber }

pub type Machine { code: Code, cpu: Cpu }

// It starts at address 0, with 0 in every register and in all of RAM.
pub fn Machine.new(firmware: Firmware) -> Machine {
  Machine { code: Code(firmware.words), cpu: Cpu {} }
}

// Queues words for the program's `input` instructions.
pub fn Machine.feed(edit self, inputs: [u16]) {
  for input in inputs { @cpu.inputs.push_back(input) }
}

// Carries on until the program halts, faults, needs input or has run this many more instructions.
pub fn Machine.run(edit self, max_instructions: Size) -> Report {
  @cpu.run(@code, max_instructions)
}

// The address of the next instruction.
pub fn Machine.pc(self) -> u16 { @cpu.pc }

pub fn Machine.register(self, number: RegisterNumber) -> u16 { @cpu.registers[number] }

pub fn Machine.ram(self, address: u16) -> u16 { @cpu.ram.value[address] }
