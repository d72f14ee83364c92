import system { FakeLog, FakeStdout }

test "the controller gives the right openings with any plan that fits" {
  var stdout = FakeStdout.new()
  code = with Console = edit stdout, Log = FakeLog.new() { main() }
  expect code == 0
  expect stdout.out.utf8_lossy().trim_end() == """
    As it was made, at [5, 15, 25, 35, 45] bar:
      valve: [0, 10, 60, 30], then fault(outside_rom(22))
      64 cycles, 0 of them added, and 0 spare words
    With 4 comparators:
      substitute 0x0028 at 0x0002
      substitute 0x0064 at 0x0006
      substitute 0x001e at 0x0014
      substitute 0x003c at 0x0015
      valve: [0, 10, 30, 60, 100], then needs_input
      66 cycles, 0 of them added, and 0 spare words
    With 3 comparators:
      substitute 0x0028 at 0x0002
      substitute 0x0064 at 0x0006
      divert 2 words from 0x0014 to spare word 0
      valve: [0, 10, 30, 60, 100], then needs_input
      68 cycles, 2 of them added, and 2 spare words
    With 2 comparators:
      divert 5 words from 0x0002 to spare word 0
      divert 2 words from 0x0014 to spare word 5
      valve: [0, 10, 30, 60, 100], then needs_input
      85 cycles, 19 of them added, and 7 spare words
    With 1 comparator:
      refused: the corrections need 20 words of spare memory
    Patched in service, between two readings of 25 bar:
      valve: [60], then needs_input
      14 cycles, 0 of them added, and 0 spare words
      valve: [30], then needs_input
      14 cycles, 0 of them added, and 0 spare words
    """
}
