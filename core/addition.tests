import /tests/fixtures { fix }

fn merged(added: [Correction], installed: [Correction]) -> List<Correction> {
  rom = Firmware(firmware.assemble([[10, 11, 12, 13]]))
  plan_addition(Plan(rom, installed), added, [], Hardware {}).corrections
}

expect merged([], [fix(0, [5, 6]), fix(4, [])]) == [fix(0, [5, 6]), fix(4, [])]
expect merged([fix(1, [11])], [fix(1, [5])]) == [fix(1, [11]), fix(1, [11])]

// A word is overruled in every installed correction that has it.
expect merged([fix(1, [9])], [fix(0, [5, 6, 7]), fix(1, [6, 7])])
  == [fix(1, [9]), fix(0, [5, 9, 7]), fix(1, [9, 7])]

// Added corrections don't overrule each other, even if one only repeats what's installed.
expect merged([fix(1, [5]), fix(1, [6])], [fix(1, [5])]) fails :conflict(1)
expect merged([fix(0, [5]), fix(3, [6, 7])], [fix(1, [5])]) fails :outside_image(1)
