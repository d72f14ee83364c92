# Reviews

## 2027-01-07, after additions (c48156b)
**I found no bug in the code.** But some cases that follow the tickets could hurt a station, and they're
listed below for the owner.

### What I tried
All of it went through a separate program that imports the package.
- README.md's three programs, and the ticket's regrouping, insertions and refusals. I also ran the demo
  and the bench.
- 240,000 random additions, installs and runs on 8,000 machines, compared with a model that I wrote in
  another language. They included forcing, empty and put-back corrections, and adding a machine's own
  corrections to it. The refusals, spare memory, outputs, fetches, pc and registers all agreed.
- An empty ROM, both ends of a full one, and a correction that makes a moved instruction outgrow the ROM.
- 8,193 additions, one at a time, to a full ROM, at under 2 ms each. The last was rightly refused. Adding
  to 200,000 corrections and 1,200 insertions, with pc inside the corrections, took 0.3 s.

### For the owner to decide, worst first
"The firmware" and "the cap" are those of README.md's "Inserting code". Nothing here was forced.

1. **An addition can silently undo an earlier fix that keeps an address in added code.** An insertion at
   a lower address moves that code, and the kept address doesn't follow. The tickets dictate this, by the
   order of added code and by keeping registers. But it's at odds with "An addition loses no earlier fix",
   and README.md named only the return address. Should installed added code stay where it is?
   - *In a register.* Take the firmware `0: set r5, 0`, `2: set r6, 0`, `4: input r1`, `5: set r2, 2`,
     `7: multiply r1, r2`, `8: output r1`, `9: jump 4`. Install an insertion at 2 of `set r4, 4`, `jump 5`
     and the table word 7, with words 1 and 3 local, and a correction at 5 of `read_rom r2, r4, 0`. Fed 10,
     it sends 70. While it waits for input, add a `nop` at 0. Fed 10 and 10, it sends **20 and 20**, as if
     it had no fix.
   - *In a correction.* In the firmware, install an insertion at 6 of `jump 3` and the table word 7, with
     word 1 local, and a correction at 1 of `read_rom r2, r0, 11`. Fed 10, it sends 70. Add a `nop` at 4,
     and fed 10 it sends **0**. So does a new machine with those patches.
   - *As a return address.* Extend the firmware with `9: input r3`, `10: jump_to r15`. Install the cap with
     `call r15, 9` in place of its `set`. Fed 60 and then 100, it sends 100. If `output r1` is added at 1
     while it waits for the 100, it **halts and sends nothing**. README.md offered a wait for input as a
     safe point.
2. **An installed insertion stays at its address when a new correction shifts the instructions there.**
   Since an addition doesn't list the earlier fixes, that's easy to overlook. Should it be refused?
   - Install the cap, and add a correction at 4 of `nop`, `output r1`, `nop`. Fed 60, it sends **120**.
   - Install an insertion of `output r1` at 4, and add a correction at 3 of `add_n r1, r1, 300`,
     `multiply r1, r2`. The insertion is now mid-instruction, and its `jump` replaces the 300. Fed 10, it
     **halts and sends nothing**. With the correction alone, it sends 620.
3. **Corrections that are added together can take effect halfway through a reading** (a limit in
   README.md). Feed the firmware 10, run 3 instructions, and add word 2 to 3 with word 5 to 7. It sends
   **27**, where the old image sends 20 and the new one 37.
4. **README.md's other limits on insertions give no warning either.** The insertions ticket accepted
   these. The worst that I saw is the firmware `set r1, 5`, `output r1`, which sends 5 once and faults.
   With a `nop` inserted at 0, it sends 5 over and over.

## 2027-01-07, a second look (f9680a8)
**I found no bug either.** The cases below follow the tickets, and are more for the owner to decide.

### What I tried
I used separate programs, which added the package with `stet add`. `stet release` also passes.
- 45,000 random steps on 1,500 machines, against a model of my own, in an optimized and a development
  build. The code used every opcode, and sat at the end of ROMs of about 256, 6,000, 32,768 and 65,536
  words. Cycles, added cycles, RAM, each refusal's whole message and the insertion that it names all
  agreed, also after going back to a copy of a machine, or installing a machine's own plan.
- Installing, adding and removing `nop` insertions *while the firmware runs*, at 120,000 pauses in 3,000
  programs with calls, `here` and branches. No output, register or word of RAM changed.
- Editing or forging a plan or a machine from outside, which doesn't compile. Each caller's mistake in
  NOTES.md panics at run time, and the nearest good value is accepted.
- Ten million single steps, 1,000 additions with 18 million inputs queued, a million marks, a million
  insertions at one address, and 300 additions of a 57,000-word correction. None took over 1.3 s. 200 tasks
  that each patched a copy of one machine all got their own answer.

### For the owner to decide, worst first
"The firmware" and "the cap" are as above.

1. **README.md's `install_soon` can bring back the 27 that the install check was made to stop.** README.md
   warns of it, but callers will copy that function. Take `0: input r1`, `1: set r2, 2`, `3: call r15, 10`,
   `5: add_n r1, r1, 0`, `7: output r1`, `8: jump 0`, `10: multiply r1, r2`, `11: jump_to r15`, and one
   correction at 1 of `set r2, 3`, `call r15, 10`, `add_n r1, r1, 7`. Feed 10, and run 2 instructions. An
   install is rightly refused, but `install_soon` steps into the call and returns true. The machine sends
   **27**, where the old image sends 20 and the new one 37. Should the example run to a safe address that
   the caller names?
2. **Two of the limits on insertions can send a valve a wrong value.** These add to point 4 above.
   - *A table at the image's end.* The demo's uncorrected controller faults at 45 bar, and sends nothing.
     Add a `nop` at 1, and it reads the added code as its table. It opens the valve **256** percent, and
     **4128** at 55 bar.
   - *A loop made with `here`.* Take `input r1`, `here r5`, `output r1`, `input r1`, `jump_to r5`, padded
     with zeros to 3,920 words. Fed 10, 20 and 30, it sends them. With a `nop` inserted at 0, it sends
     **10, 1, 20, 1, 30**. Should an insertion be refused if its second moved instruction is `here`?
3. **An insertion at the main loop's `input` leaves an idle machine inside added code.** In the firmware,
   install a `nop` at 0, and run until it waits, at 10. Adding a correction of word 2 to 3 is refused at
   every such wait, and so is the empty plan. By feeding it 10 and stepping, the correction goes in, but
   that reading still gets the old 20. Forcing the empty plan leaves it **faulted outside the ROM**, and
   putting the insertion back then takes force too.
4. **A sound insertion can be refused because "something jumps to the second", when nothing does.** The
   message doesn't say which words were taken for a jump. Should it?
   - Take `input r1`, `add_n r1, r1, 1`, `output r1`, `jump 0`, padded with zeros. A `nop` at 0 is accepted
     if the image has 5,375 or 6,912 words, and **refused** if it has 5,376 or 6,911. In that range the
     added code's address reads as a jump, call or branch, so there's nothing to find in the caller's words.
   - Add the table 5000, 7 to the firmware, and install the cap. Correcting the 5000 to 6000 is refused,
     naming the cap.
5. **Two slips in a caller's words get no warning.**
   - `Op.call.encode(10)` is a call to 0, as NOTES.md says. As a correction at 3 in point 1's firmware, it
     makes the machine take every reading and **send nothing**.
   - An insertion may end partway through an instruction. In the firmware, insert just the first word of
     `set r3, 0` at 6. It takes the moved `output` as its operand, and fed 10 the machine **sends nothing**.
