// What an image computes. The claims compare the real chip with this processor, which has no patch
// registers, decodes nothing ahead of time and keeps no clock. It only lists the addresses that it
// fetches. It's never built, and all that it shares with the interpreter is the table of opcodes.

import ./cpu { Stop }
import ./isa { address_count, register_count }

pub spec data State {
  pc: u16,
  registers: [u16; register_count],
  ram: [u16; address_count],
  inputs: List<u16>,
}

// What some instructions did, and the state that they left.
pub spec data Trace {
  state: State,
  stop: Stop = :paused,
  outputs: List<u16> = [],
  instructions: Int = 0,
  fetched: List<u16> = [],
}

pub spec fn power_on(inputs: [u16]) -> State {
  State { pc: 0, registers: [0; register_count], ram: [0; address_count], inputs }
}

pub spec fn run(rom: [u16], start: State, max_instructions: Int) -> Trace {
  decreases max(max_instructions, 0)

  if max_instructions <= 0 { return Trace { state: start } }
  so_far = run(rom, start, max_instructions - 1)
  if so_far.stop != :paused { return so_far }
  so_far.then(step(rom, so_far.state))
}

// This trace, followed by one that carries on from it.
pub spec fn Trace.then(self, next: Trace) -> Trace {
  Trace {
    state: next.state,
    stop: next.stop,
    outputs: @outputs + next.outputs,
    instructions: @instructions + next.instructions,
    fetched: @fetched + next.fetched,
  }
}

// An instruction that halts, faults or waits for input has no effect.
pub spec fn step(rom: [u16], state: State) -> Trace {
  execute(rom, state) catch stop { Trace { state, stop } }
}

spec fn execute(rom: [u16], state: State) -> Trace fails Stop {
  pc = state.pc
  word = fetch(rom, pc)
  op = isa.op_of(word) else fail :fault(:illegal_instruction(word))
  n = if op.size == 2 { fetch(rom, pc +% 1) } else { 0 }
  a = state.registers[word / 16 % 16]
  b = state.registers[word % 16]

  var next = State { ..state, pc: pc +% u16(op.size) }, new_a = a, outputs: [u16] = []
  var fetched: [u16] = if op.size == 2 { [pc, pc +% 1] } else { [pc] }
  match op {
    :halt => fail :halted
    :nop => {}
    :move => new_a = b
    :add => new_a = a +% b
    :subtract => new_a = a -% b
    :multiply => new_a = a *% b
    :divide => new_a = if b == 0 { fail :fault(:divide_by_zero) } else { a / b }
    :bit_and => new_a = a & b
    :bit_or => new_a = a | b
    :bit_xor => new_a = a ^ b
    :shift_left => new_a = if b < 16 { a <<% b } else { 0 }
    :shift_right => new_a = if b < 16 { a >> b } else { 0 }
    :here => new_a = pc
    :jump_to => next.pc = a
    :input => {
      new_a = state.inputs.first() else fail :needs_input
      next.inputs = state.inputs[1..]
    }
    :output => outputs = [a]
    :set => new_a = n
    :add_n => new_a = b +% n
    :load => new_a = state.ram[b +% n]
    :store => next.ram[b +% n] = a
    :read_rom => {
      new_a = fetch(rom, b +% n)
      fetched = fetched + [b +% n]
    }
    :jump => next.pc = n
    :call => {
      new_a = next.pc
      next.pc = n
    }
    :if_equal => if a == b { next.pc = n }
    :if_unequal => if a != b { next.pc = n }
    :if_less => if a < b { next.pc = n }
    :if_at_least => if a >= b { next.pc = n }
  }

  next.registers[word / 16 % 16] = new_a
  Trace { state: next, outputs, instructions: 1, fetched }
}

spec fn fetch(rom: [u16], address: u16) -> u16 fails Stop {
  rom.get(address) else fail :fault(:outside_rom(address))
}

pub proof fn stays_stopped(rom: [u16], start: State, fewer: Int, more: Int) {
  require fewer <= more, run(rom, start, fewer).stop != :paused
  claim run(rom, start, more) == run(rom, start, fewer)
}

// A run that carries on from another does the rest of what one long run would.
pub proof fn resumes(rom: [u16], start: State, first: Int, second: Int) {
  require first >= 0, second >= 0
  decreases second

  spec before = run(rom, start, first)
  claim if second > 0 {
    run(rom, start, first + second) == before.then(run(rom, before.state, second))
  }

  stops_again(rom, start, first)
  if second > 0 { resumes(rom, start, first, second - 1) }
}

proof fn stops_again(rom: [u16], start: State, max_instructions: Int) {
  spec trace = run(rom, start, max_instructions)
  claim if trace.stop != :paused {
    step(rom, trace.state) == Trace { state: trace.state, stop: trace.stop }
  }
}
