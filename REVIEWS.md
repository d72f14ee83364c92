# Reviews

## 2027-01-07, after additions (c48156b)
**I found no bug in the code.** But some cases that follow the tickets could hurt a station, and they're
listed below for the owner.

### What I tried
All of it went through a separate program that imports the package.
- README.md's three programs, and the ticket's regrouping, insertions and refusals. I also ran the demo
  and the bench.
- 240,000 random additions, installs and runs on 8,000 machines, compared with a model that I wrote in
  another language. They included forcing, empty and put-back corrections, and adding a machine's own
  corrections to it. The refusals, spare memory, outputs, fetches, pc and registers all agreed.
- An empty ROM, both ends of a full one, and a correction that makes a moved instruction outgrow the ROM.
- 8,193 additions, one at a time, to a full ROM, at under 2 ms each. The last was rightly refused. Adding
  to 200,000 corrections and 1,200 insertions, with pc inside the corrections, took 0.3 s.

### For the owner to decide, worst first
"The firmware" and "the cap" are those of README.md's "Inserting code". Nothing here was forced.

1. **An addition can silently undo an earlier fix that keeps an address in added code.** An insertion at
   a lower address moves that code, and the kept address doesn't follow. The tickets dictate this, by the
   order of added code and by keeping registers. But it's at odds with "An addition loses no earlier fix",
   and README.md named only the return address. Should installed added code stay where it is?
   - *In a register.* Take the firmware `0: set r5, 0`, `2: set r6, 0`, `4: input r1`, `5: set r2, 2`,
     `7: multiply r1, r2`, `8: output r1`, `9: jump 4`. Install an insertion at 2 of `set r4, 4`, `jump 5`
     and the table word 7, with words 1 and 3 local, and a correction at 5 of `read_rom r2, r4, 0`. Fed 10,
     it sends 70. While it waits for input, add a `nop` at 0. Fed 10 and 10, it sends **20 and 20**, as if
     it had no fix.
   - *In a correction.* In the firmware, install an insertion at 6 of `jump 3` and the table word 7, with
     word 1 local, and a correction at 1 of `read_rom r2, r0, 11`. Fed 10, it sends 70. Add a `nop` at 4,
     and fed 10 it sends **0**. So does a new machine with those patches.
   - *As a return address.* Extend the firmware with `9: input r3`, `10: jump_to r15`. Install the cap with
     `call r15, 9` in place of its `set`. Fed 60 and then 100, it sends 100. If `output r1` is added at 1
     while it waits for the 100, it **halts and sends nothing**. README.md offered a wait for input as a
     safe point.
2. **An installed insertion stays at its address when a new correction shifts the instructions there.**
   Since an addition doesn't list the earlier fixes, that's easy to overlook. Should it be refused?
   - Install the cap, and add a correction at 4 of `nop`, `output r1`, `nop`. Fed 60, it sends **120**.
   - Install an insertion of `output r1` at 4, and add a correction at 3 of `add_n r1, r1, 300`,
     `multiply r1, r2`. The insertion is now mid-instruction, and its `jump` replaces the 300. Fed 10, it
     **halts and sends nothing**. With the correction alone, it sends 620.
3. **Corrections that are added together can take effect halfway through a reading** (a limit in
   README.md). Feed the firmware 10, run 3 instructions, and add word 2 to 3 with word 5 to 7. It sends
   **27**, where the old image sends 20 and the new one 37.
4. **README.md's other limits on insertions give no warning either.** The insertions ticket accepted
   these. The worst that I saw is the firmware `set r1, 5`, `output r1`, which sends 5 once and faults.
   With a `nop` inserted at 0, it sends 5 over and over.
