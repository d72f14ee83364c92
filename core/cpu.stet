// The interpreter. It runs code that has been decoded ahead of time, with a slot for each address,
// since a jump can land on any word. The comparators' answers are worked into the slots too, so
// patched code runs as fast as any other.

import ./isa { Op, RegisterNumber, address_count, register_count }
import ./model { State, Trace }
import ./plan { Plan }

pub type Fault = illegal_instruction(u16) | outside_rom(u16) | divide_by_zero

// Why a run ended. In each case pc is at an instruction that hasn't had any effect and hasn't been
// counted, and that the next run starts with.
pub type Stop = halted | paused | needs_input | fault(Fault)

// What one run did.
pub data Report {
  stop: Stop,
  outputs: List<u16>,
  instructions: Int,
  cycles: Int,            // One for each fetch, plus the added cycles
  added_cycles: Int = 0,  // One for each fetch that was diverted
  spare_words_used: Size = 0,
}

// The instruction that starts at an address. Its op is none if it can't be run, and `waits` counts
// its words that are diverted.
data Slot { op: Op?, a: RegisterNumber = 0, b: RegisterNumber = 0, waits: u8 = 0, n: u16 = 0 }

// The ROM as the processor sees it.
internal type Code {
  internal readonly words: List<u16>,
  diverted: List<Bool>,
  slots: List<Slot>,
  spare_words: Size,
}
  claim @words.size <= address_count
    and @diverted.size == @words.size
    and @slots.size == @words.size
  claim every address, slot in @slots { slot.is_decoded_from(@words, @diverted, address) }

internal fn Code.new(plan: Plan) -> Code {
  claim result.shows(plan)

  words = plan.words_seen()
  diverted = plan.diverted()
  slots = List.filled_by(words.size, address => slot_at(words, diverted, u16(address)))
  Code { words, diverted, slots, spare_words: plan.spare.size }
}

fn slot_at(words: [u16], diverted: [Bool], address: u16) -> Slot {
  require address < words.size, diverted.size == words.size
  claim result.is_decoded_from(words, diverted, address)

  (known, a, b) = isa.decode(words[address])
  op = known else return Slot { op: none }
  waits = u8(diverted[address])
  if op.size == 1 { return Slot { op, a, b, waits } }
  n = words.get(address +% 1) else return Slot { op: none }
  Slot { op, a, b, n, waits: waits + u8(diverted[address +% 1]) }
}

// Says why the slot at this address has no op.
fn Code.fault_at(self, address: u16) -> Fault {
  require address < @words.size

  word = @words[address]
  if isa.decode(word).0 is none { :illegal_instruction(word) } else { :outside_rom(address +% 1) }
}

// All that a program can change.
internal data Cpu {
  pc: u16 = 0,
  registers: [u16; register_count] = [0; register_count],
  ram: Box<[u16; address_count]> = Box.of([0; address_count]),
  inputs: Deque<u16> = Deque(),
}

internal fn Cpu.run(edit self, code: Code, max_instructions: Size) -> Report {
  spec trace = model.run(code.words, (old self).state(), max_instructions)

  claim @state() == trace.state
  claim result.stop == trace.stop and result.outputs == trace.outputs
  claim result.instructions == trace.instructions
  claim result.added_cycles == code.waits_for(trace.fetched)
  claim result.cycles == trace.fetched.size + result.added_cycles
  claim result.spare_words_used == code.spare_words

  spec start = @state()
  slots = code.slots[..]
  edit ram = @ram.value
  var pc = @pc, r = @registers
  var outputs = List<u16>(), stop = Stop.paused

  // Most instructions make one fetch, so only the fetches after the first are added up.
  var instructions = 0, later_fetches = 0, added_cycles = 0
  while instructions < max_instructions {
    spec so_far = model.run(code.words, start, instructions)

    invariant 0 <= instructions <= max_instructions and stop == :paused
    invariant so_far.stop == :paused and so_far.instructions == instructions
    invariant so_far.state == State { pc, registers: r, ram, inputs: @inputs.items() }
    invariant so_far.outputs == outputs and so_far.fetched.size == instructions + later_fetches
    invariant added_cycles == code.waits_for(so_far.fetched)

    slot = slots.get(pc) else {
      stop = :fault(:outside_rom(pc))
      break
    }

    op = slot.op else {
      stop = :fault(code.fault_at(pc))
      break
    }

    // Each arm moves pc by a constant. Reading the size from the slot would make the next fetch
    // wait for this one.
    Slot { a, b, n, .. } = slot
    match op {
      :halt => {
        stop = :halted
        break
      }
      :nop => pc +%= 1
      :move => {
        r[a] = r[b]
        pc +%= 1
      }
      :add => {
        r[a] +%= r[b]
        pc +%= 1
      }
      :subtract => {
        r[a] -%= r[b]
        pc +%= 1
      }
      :multiply => {
        r[a] *%= r[b]
        pc +%= 1
      }
      :divide => {
        if r[b] == 0 {
          stop = :fault(:divide_by_zero)
          break
        }

        r[a] /= r[b]
        pc +%= 1
      }
      :bit_and => {
        r[a] &= r[b]
        pc +%= 1
      }
      :bit_or => {
        r[a] |= r[b]
        pc +%= 1
      }
      :bit_xor => {
        r[a] ^= r[b]
        pc +%= 1
      }
      :shift_left => {
        r[a] = if r[b] < 16 { r[a] <<% r[b] } else { 0 }
        pc +%= 1
      }
      :shift_right => {
        r[a] = if r[b] < 16 { r[a] >> r[b] } else { 0 }
        pc +%= 1
      }
      :here => {
        r[a] = pc
        pc +%= 1
      }
      :jump_to => pc = r[a]
      :input => {
        r[a] = @inputs.pop_front() else {
          stop = :needs_input
          break
        }

        pc +%= 1
      }
      :output => {
        outputs.push(r[a])
        pc +%= 1
      }
      :set => {
        r[a] = n
        pc +%= 2
        later_fetches += 1
      }
      :add_n => {
        r[a] = r[b] +% n
        pc +%= 2
        later_fetches += 1
      }
      :load => {
        r[a] = ram[r[b] +% n]
        pc +%= 2
        later_fetches += 1
      }
      :store => {
        ram[r[b] +% n] = r[a]
        pc +%= 2
        later_fetches += 1
      }
      :read_rom => {
        address = r[b] +% n
        r[a] = code.words.get(address) else {
          stop = :fault(:outside_rom(address))
          break
        }

        pc +%= 2
        later_fetches += 2
        added_cycles += Int(code.diverted[address])
      }
      :jump => {
        pc = n
        later_fetches += 1
      }
      :call => {
        r[a] = pc +% 2
        pc = n
        later_fetches += 1
      }
      :if_equal => {
        pc = if r[a] == r[b] { n } else { pc +% 2 }
        later_fetches += 1
      }
      :if_unequal => {
        pc = if r[a] != r[b] { n } else { pc +% 2 }
        later_fetches += 1
      }
      :if_less => {
        pc = if r[a] < r[b] { n } else { pc +% 2 }
        later_fetches += 1
      }
      :if_at_least => {
        pc = if r[a] >= r[b] { n } else { pc +% 2 }
        later_fetches += 1
      }
    }

    instructions += 1
    added_cycles += slot.waits
  }

  proof if stop != :paused {
    model.stays_stopped(code.words, start, instructions + 1, max_instructions)
  }

  @pc = pc
  @registers = r
  cycles = instructions + later_fetches + added_cycles
  Report { stop, outputs, instructions, cycles, added_cycles, spare_words_used: code.spare_words }
}

// Whether this is the ROM as it's seen through the plan.
internal spec fn Code.shows(self, plan: Plan) -> Bool {
  @words == plan.words_seen()
    and @spare_words == plan.spare.size
    and every address, is_diverted in @diverted { is_diverted == plan.diverts(address) }
}

spec fn Slot.is_decoded_from(self, words: [u16], diverted: [Bool], address: Int) -> Bool {
  require 0 <= address < words.size, diverted.size == words.size

  word = words[address]
  op = isa.op_of(word) else return @op is none
  second = (address + 1) % address_count
  if op.size == 2 and second >= words.size { return @op is none }

  @op == op
    and @a == word / 16 % 16
    and @b == word % 16
    and if op.size == 1 {
      @waits == Int(diverted[address])
    } else {
      @n == words[second] and @waits == Int(diverted[address]) + Int(diverted[second])
    }
}

internal spec fn Cpu.state(self) -> State {
  State { pc: @pc, registers: @registers, ram: @ram.value, inputs: @inputs.items() }
}

spec fn Code.waits_for(self, fetched: [u16]) -> Int {
  fetched.count(address => @diverted.get(address) == true)
}

// Whether this is the report of a run that did what the trace did, on a chip with this plan.
pub spec fn is_report_of(report: Report, trace: Trace, plan: Plan) -> Bool {
  report.stop == trace.stop
    and report.outputs == trace.outputs
    and report.instructions == trace.instructions
    and report.added_cycles == trace.fetched.count(address => plan.diverts(address))
    and report.cycles == trace.fetched.size + report.added_cycles
    and report.spare_words_used == plan.spare.size
}
