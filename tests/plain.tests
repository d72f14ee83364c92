// A slow and obvious processor to compare the real one with. It tries each fetch against each patch
// register, works in Ints, and calls none of the package's functions.

import patchrom { PatchRegister, Report, Stop }

pub data PlainMachine {
  rom: List<u16>,
  patches: List<PatchRegister> = [],
  spare: List<u16> = [],
  pc: Int = 0,
  registers: [Int; 16] = [0; 16],
  ram: Map<Int, Int> = Map(),
  inputs: List<u16> = [],
}

type Source = rom | substitution | spare

fn wrap(n: Int) -> Int { n.floor_mod(65_536) }

pub fn PlainMachine.run(edit self, max_instructions: Size) -> Report {
  var report = Report { stop: :paused, outputs: [], instructions: 0, cycles: 0 }
  report.spare_words_used = @spare.size
  for _ in 0..max_instructions {
    var fetched = List<Source>()
    @step(edit fetched, edit report.outputs) catch stop {
      report.stop = stop
      break
    }

    report.instructions += 1
    report.cycles += fetched.sum(source => if source == :spare { 2 } else { 1 })
    report.added_cycles += fetched.count(source => source == :spare)
  }

  report
}

fn PlainMachine.fetch(self, address: Int, edit fetched: List<Source>) -> Int fails Stop {
  if address >= @rom.size { fail :fault(:outside_rom(u16(address))) }
  for patch in @patches {
    if patch is :substitute(one) and one.address == address {
      fetched.push(:substitution)
      return one.word
    }

    if patch is :divert(range) and 0 <= address - range.address < range.size {
      fetched.push(:spare)
      return @spare[range.spare_at + address - range.address]
    }
  }

  fetched.push(:rom)
  @rom[address]
}

fn PlainMachine.step(edit self, edit fetched: List<Source>, edit outputs: List<u16>) fails Stop {
  word = @fetch(@pc, edit fetched)
  opcode = word / 256
  if opcode > 0x1a { fail :fault(:illegal_instruction(u16(word))) }
  n = if opcode >= 0x10 { @fetch(wrap(@pc + 1), edit fetched) } else { 0 }
  a = @registers[word / 16 % 16]
  b = @registers[word % 16]
  var next = wrap(@pc + fetched.size), new_a = a
  match opcode {
    0x00 => fail :halted
    0x01 => {}
    0x02 => new_a = b
    0x03 => new_a = a + b
    0x04 => new_a = a - b
    0x05 => new_a = a * b
    0x06 => new_a = if b == 0 { fail :fault(:divide_by_zero) } else { a / b }
    0x07 => new_a = a & b
    0x08 => new_a = a | b
    0x09 => new_a = a ^ b
    0x0a => new_a = a * (1 << min(b, 32))
    0x0b => new_a = a / (1 << min(b, 32))
    0x0c => new_a = @pc
    0x0d => next = a
    0x0e => new_a = if @inputs.is_empty() { fail :needs_input } else { @inputs.remove(0) }
    0x0f => outputs.push(u16(a))
    0x10 => new_a = n
    0x11 => new_a = b + n
    0x12 => new_a = @ram.get(wrap(b + n)) else 0
    0x13 => @ram[wrap(b + n)] = a
    0x14 => new_a = @fetch(wrap(b + n), edit fetched)
    0x15 => next = n
    0x16 => (new_a, next) = (next, n)
    0x17 => if a == b { next = n }
    0x18 => if a != b { next = n }
    0x19 => if a < b { next = n }
    0x1a => if a >= b { next = n }
    else => panic("the opcode was checked above")
  }

  @registers[word / 16 % 16] = wrap(new_a)
  @pc = next
}
