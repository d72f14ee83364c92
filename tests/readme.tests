// Runs the code that README.md shows.

import patchrom { Correction, Firmware, Hardware, Insertion, Machine, Op, Plan, assemble }
import system { FakeLog, FakeStdout }
import ./fixtures { nop_at, routine, start_reading, valve }

const readme: [u8] = embed "../README.md"
const this_file: [u8] = embed "readme.tests"

fn main() {
  // This firmware sends twice each reading.
  image = assemble([
    Op.input.encode(1),           // 0
    Op.set.encode(2, n: 2),       // 1
    Op.multiply.encode(1, 2),     // 3
    Op.add_n.encode(1, 1, n: 0),  // 4
    Op.output.encode(1),          // 6
    Op.jump.encode(n: 0),         // 7
  ])

  // It should have sent each reading plus 3.
  plus_three = Correction { address: 1, words: Op.set.encode(2, n: 3) + Op.add.encode(1, 2) }

  // Plan, patch and run in one call, with the inputs 10 and 60, for at most 1000 instructions.
  report = patchrom.run(image, [plus_three], [10, 60], 1000, Hardware { comparators: 1 })
  Console.print("{report.outputs} {report.spare_words_used} {report.added_cycles}")  // [13, 63] 2 4

  // Or patch a machine that's already running.
  firmware = Firmware(image)
  var machine = Machine(firmware)
  machine.feed([10])
  Console.print("{machine.run(1000).outputs}")  // [20]
  machine.install(Plan(firmware, [plus_three]))

  // This insertion caps the output at 100. The word at index 3 is local, so its 5 counts from the
  // start of these five words, and leads on to the firmware's `output`.
  cap = Insertion {
    address: 6,
    words: Op.set.encode(3, n: 100) + Op.if_less.encode(1, 3, n: 5) + Op.move.encode(1, 3),
    local: [3],
  }

  // Add the cap, and overrule the earlier fix's 3 with a 5. The rest of that fix stays.
  machine.add([Correction { address: 2, words: [5] }], [cap])
  machine.feed([10, 200])
  Console.print("{machine.run(1000).outputs}")  // [15, 100]
}

test "README.md shows this program, and what it prints" {
  shown = readme.utf8_lossy().split_text("```").filter(block => block.contains("fn main("))
  expect shown.size == 1
  for paragraph in shown[0].trim_prefix("stet").replace("station/", "").split_text("\n\n") {
    expect this_file.contains(paragraph)
  }

  var stdout = FakeStdout.new()
  code = with Console = edit stdout, Log = FakeLog.new() { main() }
  expect code == 0
  prints = shown[0].lines().filter(line => line.contains("Console.print("))
  expect stdout.out.utf8_lossy().lines() == prints.filter_map(line => line.cut_text("// ").1)
}

// Runs until pc is at `safe`, and installs the plan there or not at all. Returns whether it went
// in. What the machine sends in the meantime is added to `outputs`.
fn install_at(edit machine: Machine, plan: Plan, safe: u16, edit outputs: List<u16>) -> Bool {
  // The machine may be in a loop that never gets there, so the steps are limited.
  for _ in 0..1000 {
    if machine.pc() == safe { break }
    report = machine.run(1)
    outputs.extend(report.outputs)
    if report.stop != :paused { break }
  }

  if machine.pc() != safe { return false }
  machine.install(plan) catch :inside_correction(_) { return false }
  true
}

test "README.md shows the install_at that's tested here" {
  shown = readme.utf8_lossy().split_text("```").filter(block => block.contains("fn install_at("))
  expect shown.size == 1 and this_file.contains(shown[0].trim_prefix("stet"))
}

test "running on and trying again installs at the address that's given, and loses no output" {
  var machine = Machine(valve()), outputs = List<u16>()
  start_reading(edit machine, 2)
  with_output = Correction { ..routine, words: routine.words + Op.output.encode(1) }
  expect install_at(edit machine, Plan(valve(), [with_output]), 7, edit outputs)
  expect machine.pc() == 7 and outputs == [20]

  machine.feed([10])
  expect machine.run(99).outputs == [37]
}

test "trying again gives up on a machine that halts, waits or loops inside the correction" {
  stuck = each(Op.halt.encode(), Op.input.encode(1), Op.jump.encode(n: 1))
  firmware = Firmware(assemble([Op.nop.encode(), stuck]))
  var machine = Machine(firmware), outputs = List<u16>()
  _ = machine.run(1)
  plan = Plan(firmware, [Correction { address: 0, words: Op.here.encode(1) + stuck }])
  expect not install_at(edit machine, plan, each(0, 1), edit outputs)
  expect machine.plan == Plan.empty(firmware)
}

test "a machine that waits in added code gets to the safe address only once it's fed" {
  var machine = Machine(valve()), outputs = List<u16>()
  with_nop = Plan.with_insertions(valve(), [], [nop_at(0)])
  machine.install(with_nop)
  expect machine.run(99).stop == :needs_input and machine.pc() == 10
  expect not install_at(edit machine, Plan.empty(valve()), 0, edit outputs)
  expect machine.plan == with_nop

  machine.feed([10])
  expect install_at(edit machine, Plan.empty(valve()), 0, edit outputs)
  expect outputs == [20] and machine.pc() == 0 and machine.plan == Plan.empty(valve())
}

// The valve's firmware, but with a call to do the multiplying.
fn calling_valve() -> Firmware {
  Firmware(assemble([
    Op.input.encode(1),           // 0
    Op.set.encode(2, n: 2),       // 1
    Op.call.encode(15, n: 10),    // 3
    Op.add_n.encode(1, 1, n: 0),  // 5
    Op.output.encode(1),          // 7
    Op.jump.encode(n: 0),         // 8
    Op.multiply.encode(1, 2),     // 10
    Op.jump_to.encode(15),        // 11
  ]))
}

const calling_routine = Correction {
  address: 1,
  words: Op.set.encode(2, n: 3) + Op.call.encode(15, n: 10) + Op.add_n.encode(1, 1, n: 7),
}

test "trying again doesn't install inside a call that the correction makes" {
  var machine = Machine(calling_valve()), outputs = List<u16>()
  start_reading(edit machine, 2)
  expect install_at(edit machine, Plan(calling_valve(), [calling_routine]), 0, edit outputs)
  expect machine.pc() == 0 and outputs == [20]

  machine.feed([10])
  expect machine.run(99).outputs == [37]
}

test "wherever trying again starts, each reading gets the old image's answer or the new one's" {
  (firmware, whole) = each((valve(), routine), (calling_valve(), calling_routine))
  word_by_word = List.filled_by(whole.words.size, i => Correction {
    address: u16(whole.address + i),
    words: [whole.words[i]],
  })

  plan = Plan(firmware, if each(false, true) { word_by_word } else { [whole] })

  var machine = Machine(firmware)
  machine.feed([10, 10, 10])
  var outputs = machine.run(each(0..13)).outputs
  expect install_at(edit machine, plan, 0, edit outputs)
  outputs.extend(machine.run(99).outputs)
  expect outputs is [37, 37, 37] | [20, 37, 37] | [20, 20, 37]
}
