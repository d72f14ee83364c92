// Runs random firmware with and without insertions, side by side. This doesn't go by how the image
// is laid out, but by what the firmware's author would notice.

import patchrom { BadInsertion, Firmware, Hardware, Insertion, Machine, Op, Plan, assemble }
import random { Rng }

// Firmware that keeps to README.md's limits, except that it may compute a jump to anywhere.
data Program { words: List<u16>, starts: List<u16> }

// It jumps only to the starts of instructions, reads only its table, and doesn't use register 14.
fn random_program(edit rng: Rng) -> Program {
  choices = Op.all.filter(op => op is not :halt | :divide | :jump_to) + [:here, :call, :output]
  var ops = List.filled_by(30, _ => choices[rng.below(choices.size)])
  ops[rng.below(30)] = [Op.halt, :divide, :jump_to, :jump_to, :jump_to][rng.below(5)]
  ops.push(:jump)

  // A loop that's made with `here` would seldom come up by chance.
  if rng.below(4) == 0 {
    top = rng.below(6)
    ops[top] = :here
    ops[top + 1 + rng.below(6)] = :jump_to
  }

  starts = List.filled_by(ops.size, i => u16(ops[..i].sum(op => Int(op.size))))
  table_at = starts[30] + 2
  var words = List<u16>()
  for op in ops {
    a = if op.registers_used >= 1 { u8(rng.below(3)) } else { 0 }
    b = if op.registers_used == 2 { u8(rng.below(3)) } else { 0 }
    n = if op.size == 2 { starts[rng.below(starts.size)] } else { 0 }
    words.extend(match op {
      :read_rom => op.encode(a, 13, table_at + n % 2)
      :call => op.encode([a, 15][rng.below(2)], n: n)
      :here | :jump_to => op.encode([a, 15][rng.below(2)])
      else => op.encode(a, b, n)
    })
  }

  Program { words: words + [0xbeef, 0xcafe], starts }
}

data Tally { detours: Int = 0, returns: Int = 0, moved: Set<Op> = Set() }

fn op_at(program: Program, address: u16) -> Op {
  Op.all.first_where(op => op.opcode == program.words[address] / 256) else panic("it's legal")
}

// `counts` says whether the inserted words add 1 to register 14, or are only nops.
fn run_side_by_side(seed: Int, counts: Bool, edit tally: Tally) {
  var rng = random.new(seed)
  program = random_program(edit rng)
  firmware = Firmware(assemble([program.words]))
  hardware = Hardware { comparators: 16 + rng.below(8), spare_words: 512 }

  var insertions = List<Insertion>()
  for _ in 0..8 {
    nops = List.filled(rng.below(3), Op.nop.encode()[0])
    words = if counts { nops + Op.add_n.encode(14, 14, n: 1) } else { nops }
    insertion = Insertion { address: program.starts[rng.below(program.starts.size)], words }
    _ = firmware.corrected_with_insertions([], insertions + [insertion]) catch BadInsertion(_) {
      continue
    }

    insertions.push(insertion)
  }

  seconds =
    insertions.filter(one => op_at(program, one.address).size == 1).map(one => one.address + 1)
  var original = Machine(firmware), patched = Machine(firmware, hardware)

  // Added one at a time, their code is in the order that they were drawn.
  if rng.below(2) == 0 {
    patched.install(Plan.with_insertions(firmware, [], insertions, hardware))
  } else {
    for insertion in insertions { patched.add([], [insertion]) }
  }

  inputs = List.filled_by(20, _ => u16(rng.below(40)))
  original.feed(inputs)
  patched.feed(inputs)

  // `given` has the addresses that a `here` or a `call` has told the firmware to come back to.
  var visits = 0, given = Set<u16>()
  for _ in 0..150 {
    pc = original.pc()
    is_detour = insertions.any(one => one.address == pc)
    instructions = if seconds.has(pc + 1) { 2 } else { 1 }
    last_op = op_at(program, pc + u16(instructions - 1))
    wanted = original.run(instructions)
    if is_detour {
      visits += 1
      tally.moved.extend([op_at(program, pc), last_op])
    }

    for at in [pc, pc + u16(instructions - 1)] {
      if op_at(program, at) == :here { given.add(at) }
      if op_at(program, at) == :call { given.add(at + 2) }
    }

    if last_op == :jump_to and given.has(original.pc()) { tally.returns += 1 }

    // Only an address that the firmware worked out for itself can be one that the package missed.
    if (seconds.has(original.pc()) and wanted.stop == :paused)
        or not program.starts.has(original.pc()) {
      expect last_op == :jump_to and not given.has(original.pc())
      break
    }

    var report = patched.run(1), outputs = copy report.outputs
    while patched.pc() >= program.words.size and report.stop == :paused {
      report = patched.run(1)
      outputs.extend(report.outputs)
    }

    expect outputs == wanted.outputs and report.stop == wanted.stop
    expect patched.register(14) == if counts { visits } else { 0 }
    for number in [u8(0), 1, 2, 13, 15] {
      expect patched.register(number) == original.register(number)
    }

    if wanted.stop != :paused { break }
    expect patched.pc() == original.pc()
  }

  for address in 0..65_536 {
    expect patched.ram(u16(address)) == original.ram(u16(address))
  }

  tally.detours += visits
}

test "inserting only nops changes nothing that's sent, or left in registers or RAM" (seed: u32) {
  var tally = Tally {}
  run_side_by_side(seed, false, edit tally)
}

test "inserted code runs once each time that its address is reached" (seed: u32) {
  var tally = Tally {}
  run_side_by_side(seed, true, edit tally)
}

test "those random runs go through a moved copy of every instruction, and back to given addresses" {
  var tally = Tally {}
  for seed in 0..600 { run_side_by_side(seed, true, edit tally) }
  expect tally.detours > 2000 and tally.moved.size == Op.all.size
  expect tally.returns > 1000
}
