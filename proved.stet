// Laws about several calls. They make the real calls and compare the answers, so they'd hold even
// if the model processor had the instruction set wrong. The package's users can't import this file.

import ./core/cpu { Report }
import ./core/firmware { Correction, Firmware }
import ./core/grouping { Hardware }
import ./core/insertion { Insertion, insert }
import ./core/install_guard { keeps_whole }
import ./core/isa { RegisterNumber }
import ./core/machine { Machine, rom_of, state_of }
import ./core/model
import ./core/plan { Plan }

// Only its timing tells a patched chip from one that was made with the corrected image.
pub fn patched_matches_corrected(
  original: Firmware,
  corrections: [Correction],
  insertions: [Insertion],
  hardware: Hardware,
  inputs: [u16],
  max_instructions: Size,
  register: RegisterNumber,
  address: u16,
) -> Bool {
  claim if succeeds { result }
  claim if Plan.with_insertions(original, corrections, insertions, hardware) succeeds { succeeds }

  var patched = Machine(original, hardware)
  var remade = Machine(original.corrected_with_insertions(corrections, insertions))
  patched.install(Plan.with_insertions(original, corrections, insertions, hardware))
  patched.feed(inputs)
  remade.feed(inputs)

  report = patched.run(max_instructions)
  cycles = report.cycles - report.added_cycles
  remade.run(max_instructions) == Report { ..report, cycles, added_cycles: 0, spare_words_used: 0 }
    and patched.pc() == remade.pc()
    and patched.register(register) == remade.register(register)
    and patched.ram(address) == remade.ram(address)
}

// However a run is cut into pieces, their reports add up to that of the same run made whole, and
// they leave the machine the same.
pub fn pieces_add_up(start: Machine, pieces: [Size], total: Size) -> Bool {
  proved require total == pieces.sum()
  claim result

  var whole = copy start, paused = copy start
  var sum = paused.run(0)
  for done, piece in pieces {
    spec so_far = model.run(rom_of(start), state_of(start), pieces[..done].sum())

    invariant paused.plan == start.plan and state_of(paused) == so_far.state
    invariant cpu.is_report_of(sum, so_far, start.plan)

    proof model.resumes(rom_of(start), state_of(start), pieces[..done].sum(), piece)
    report = paused.run(piece)
    sum = Report {
      stop: if piece == 0 { sum.stop } else { report.stop },
      outputs: sum.outputs + report.outputs,
      instructions: sum.instructions + report.instructions,
      cycles: sum.cycles + report.cycles,
      added_cycles: sum.added_cycles + report.added_cycles,
      spare_words_used: report.spare_words_used,
    }
  }

  whole.run(total) == sum and whole == paused
}

// No install changes a correction that the machine is partway through, whether it's going in or
// coming out, and a plan that fits is refused for nothing else. This goes by the corrections and
// insertions as they were given, and not by what a plan keeps of them.
pub fn installs_only_between_corrections(
  start: Machine,
  outgoing: [Correction],
  outgoing_insertions: [Insertion],
  incoming: [Correction],
  incoming_insertions: [Insertion],
  planned_for: Hardware,
) -> Bool {
  spec firmware = start.plan.firmware
  spec before = insert(firmware.corrected(outgoing).words, outgoing_insertions)
  spec after = insert(firmware.corrected(incoming).words, incoming_insertions)

  claim if succeeds {
    result
      == (keeps_whole(outgoing, before.detours, start.pc(), before.words, after.words)
        and keeps_whole(incoming, after.detours, start.pc(), before.words, after.words))
  }

  var machine = copy start
  machine.install(
    Plan.with_insertions(start.plan.firmware, outgoing, outgoing_insertions, planned_for),
    force: true,
  )
  plan = Plan.with_insertions(start.plan.firmware, incoming, incoming_insertions, start.hardware)
  machine.install(plan) catch _ { return false }
  true
}

// An addition leaves each word that the chip read before, unless a new correction covers it, or
// it's an insertion's jump or added code. This goes by the chip, and not by the lists that a plan
// keeps.
pub fn addition_keeps_other_words(
  start: Machine,
  installed: [Correction],
  installed_insertions: [Insertion],
  added: [Correction],
  added_insertions: [Insertion],
  planned_for: Hardware,
  force: Bool,
  address: u16,
) -> (Machine, Machine) {
  proved require address < start.plan.firmware.words.size
  proved require every one in added { not one.address <= address < one.address + one.words.size }
  proved require every one in added_insertions + installed_insertions {
    not one.address <= address < one.address + 2
  }

  claim if succeeds { rom_of(result.0)[address] == rom_of(result.1)[address] }

  var before = copy start
  plan = Plan.with_insertions(start.plan.firmware, installed, installed_insertions, planned_for)
  before.install(plan, force: true)
  var after = copy before
  after.add(added, added_insertions, force)
  (before, after)
}
