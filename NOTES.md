# Notes

There are no open questions.

## Rules that must always hold
1. Nothing in the manual contradicts anything that the processor was seen to do, in an experiment or in
   a test program. That holds for every page as it's read by the legend alone, also where a pointer, a
   word or the stack wraps or overlaps the instruction.
2. An opcode is marked unexplained exactly when no candidate fits all its observations, and ambiguous
   when several do. The manual never picks one of them.
3. With the default options, an opcode that really does what its page says keeps that description in
   every version. No other candidate takes its place or makes it ambiguous.
4. The learner never looks inside the processor. It loads a state, steps, and reads the result.
5. The emulator never guesses. It stops where the table doesn't settle what happens next.
6. The same processor, options and seed give the same manual.
7. A saved table runs with the same answers in every later version.
8. A page and the summary give the same length for an opcode. An unexplained opcode's length changes
   nothing else: no verdict, no count, nothing in the opcode map or table.json, and no answer of `run`.
9. Nothing is published unless the processor gave exactly one answer to each step, and a manual is never
   left beside the table of another run.
10. A path's spelling never changes the result, except that a program's path can't go through the output
    folder, and apart from the known limits below.
11. The command writes only in the output folder, reads only what the command line names, and starts
    only the processor's program, never from a place that it could write to.

## Other rules

### Descriptions
- Candidates that always behave alike are synonyms, and would make an opcode ambiguous, so the
  vocabulary lists only one of them:
  - It's the shorter instruction, else the one whose pair is in alphabetical order: XY high byte first,
    rather than YX low byte first. YX is listed where a flag copies its bit 15.
  - A bit test whose flags only copy bit 6 or 7 of memory is `BIT A`, whichever register or constant it
    ignores, or `TST` if it's just bit 7.
  - A shift's or a rotation's flag is described by its result, its carry or its overflow, if one of
    those will do. Otherwise it's "bit 7 changed", rather than "differs from carry".
  - A test for equality with a byte at a pointer, or at a pair plus a byte, names the register first.
  - `RCR`'s flag C is "unchanged", and not "bit 7 of result", if its operand is such a byte, or if any
    of its flags is "bit 7 changed" or "differs from carry".
- Three kinds of synonym are all listed, so an opcode that does one is ambiguous. They're any other test
  of two places for equality, such as `CMP A, B` and `CMP B, A` for Z alone, any other `RCR` that leaves
  C unchanged, and the flag rules that coincide when `SBB` or `SBC` takes a register from itself.
- `SWAP` isn't a rotation, so its flags can't say that bit 7 changed.
- The flag labeled C is the one that additions and rotations take in, and the compound conditions go by
  the flags' labels. What sets each flag is learned. "C = 1 and Z = 0" is written HIC, and its opposite LSC.
- A pointer is held in the zero page, so the one at 00ff has its second byte at 0000. A word that's
  loaded or stored has its second byte at the next address, so the one at 00ff goes on to 0100. Its
  address is found before anything changes, and its byte order needn't be that of its address.
- A flag that follows a word goes by the word that's written: SP + 1, and not SP, if that's copied.
- A stack at 0100 to 01ff goes by SP's low byte, which wraps, and leaves the high byte alone.
- An instruction that never uses the next one's address, such as a return, is given the shortest
  length that holds its operands, and its page says so.

### Pages
- A page's steps are read in order. Where a count-down's counter is half of its target, the jump goes
  by the pair from before the count, and the page says "as it was".
- A page shows at most six groups of survivors, and counts the rest. The table has them all.
- A page's evidence lists only the steps that ruled candidates out. On an explained page, a row's
  "Before" also lists each byte that the description reads as data, once, even if it lies within the
  instruction. A byte that's only written, or that an untaken jump or return would have read, isn't listed.
- An unexplained opcode's length wraps at 16 bits, and counts the steps of test programs too. So a
  withdrawn opcode can have one, and a branch or a skip has none. Its page begins with the length, as in
  `- Length: 3`. The summary lists the lengths in order, directly after `- Unexplained:`, and leaves that
  line out if there are none.

### Learning and running
- The experiments that try every value of an unexplained opcode's bytes are its 201st to 456th. The rest
  of each one's state is drawn as usual, and no other experiment or test program depends on them.
- A test program runs for at most 200 steps, and ends early where the emulator would stop.
- `learn` exits with 0 even if some opcodes are ambiguous or unexplained.
- `learn` writes both new files in full before it replaces either, so a full disk leaves the old pair.
  A run that's killed, or whose disk fails, as it replaces them may leave a table with no manual, and
  hidden drafts that the next run removes. Runs that share a folder take turns to save. A link at
  table.json or manual.md is replaced, and not followed, and one that leaves the folder is refused.
- `run` starts with every register, flag and byte zero, apart from the program and PC. It has halted
  when a step changes no register or flag and writes nothing, so a jump to itself counts.

### An attached processor
- It has failed if it quits, stalls, answers nonsense or gives more answers than steps. An answer of
  over 1,048,576 bytes is nonsense, which is twice one that lists every address. After the last step, a
  state is a leftover answer even with other text on its line, as in `final: 0 0 0 0 0000 0 0`.
- A write of the value that's already there counts as no write, even if the processor reports it.
- Its program runs in a process group of its own, so it can't ask for a password at the terminal. It's
  killed when `learn` ends, along with all that it started.
- A link to its program counts as in the output folder if either of its ends is.

### Known limits
`learn` doesn't read the PATH's folders outside the output folder, and the runtime checks a program's
path too. So:
- A name is refused if the PATH has such a program in the output folder, even behind another.
- A name on the PATH that isn't executable exits with 2, and not 3.
- The runtime prints a line of its own, about `may run`, before two refusals. One is of a link on the PATH
  that leads into the output folder. The other is of `out/../cpu`, if the folder was spelled another way.
