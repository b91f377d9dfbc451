# Notes

## Open questions
- **May a program's path go through the output folder and out again,** as in `learn out --processor
  out/../cpu`? Rule 14 says so, but the runtime won't start a program by such a path, or by any path but
  the one that was typed, without wider limits. Rule 15 wins here: it's refused as a bad option.
- **May `learn` read the folders of the PATH?** Rule 15 says not, so it can't see what they hold outside
  the output folder. That leaves three rough edges, which `may read anything` would remove:
  - A name is refused if the PATH has such a program in the output folder, even behind another.
  - If only a link on the PATH leads there, the exit code is 2, but the runtime first prints its own line
    about `may run`. It does so too for `out/../cpu`, if the output folder was spelled another way.
  - A name on the PATH that isn't executable looks just like that link, so it also exits with 2.

## Rules that must always hold
1. Nothing in the manual contradicts anything that the processor was seen to do, in an experiment
   or in a test program.
2. An opcode is marked unexplained exactly when no candidate fits all its observations.
3. An opcode with several survivors is marked ambiguous. The manual never picks one for me.
4. The learner never looks inside the processor. It loads a state, steps, and reads the result.
5. The emulator never guesses. It stops where the table doesn't settle what happens next.
6. The same processor, options and seed give me the same manual.
7. A manual is never left beside the table of another run.
8. A larger vocabulary never costs me an answer. With the default options, an opcode that really does
   what its page said before keeps that description, and doesn't become ambiguous.
9. Every page, read by the legend alone, agrees with every observation of its opcode, also where a
   pointer, a word or the stack wraps or overlaps the instruction.
10. A table that was saved before the vocabulary grew still runs, with the same answers.
11. A page and the summary always give the same length for an opcode.
12. An unexplained opcode's length changes no verdict, and `run` answers just as it would without it.
13. Nothing is published unless the processor gave exactly one answer to each step.
14. A path's spelling never changes the result. The exceptions are the open questions above.
15. The command gains no access. It writes only in the output folder, reads only what the command line
    names, and starts only the processor's program, never from a place that it could write to.

## Other rules
- Survivors that always behave alike make an opcode ambiguous, so an addition to the vocabulary brings
  no synonyms. Of two, it keeps the older description, else the shorter instruction, else the pair in
  alphabetical order: XY high byte first, rather than YX low byte first. YX stays where a flag copies
  its bit 15. The synonyms from before, such as `CMP A, B` and `CMP B, A` for Z alone, remain.
- A bit test whose flags only copy bit 6 or 7 of memory is `BIT A`, whichever register or constant it
  ignores (`TST`, if it's just bit 7). A plain left rotation's flag is "bit 7 changed", and not "differs
  from carry". A test for equality with a byte at a pointer, or at a pair plus a byte, names the register
  first. `RCR`'s flag C is "unchanged", and not "bit 7 of result", wherever the candidate has one of the
  newer habits.
- `SWAP` isn't a rotation, so its flags can't say that bit 7 changed.
- A pointer is held in the zero page, so the one at 00ff has its second byte at 0000. A word that's
  loaded or stored has its second byte at the next address, so the one at 00ff goes on to 0100. Its
  address is found before anything changes, and its byte order needn't be that of its address.
- A flag that follows a word goes by the word that's written: SP + 1, and not SP, if that's copied.
- A stack at 0100 to 01ff goes by SP's low byte, which wraps, and leaves the high byte alone.
- "C = 1 and Z = 0" is written HIC, and its opposite LSC.
- On an explained page, a row's "Before" also lists each byte that the description reads as data, once,
  even if it lies within the instruction. A byte that's only written, or that an untaken jump or return
  would have read, isn't listed.
- Studying the Wren takes under two seconds.
- A link to a processor's program counts as in the output folder if either of its ends is.
- An attached program can't ask for a password at the terminal, since it runs in a process group of
  its own.
- The flag labeled C is the one that additions and rotations take in, and the compound conditions
  go by the flags' labels. What sets each flag is learned.
- An instruction that never uses the next one's address, such as a return, is given the shortest
  length that holds its operands, and its page says so.
- A write of the value that's already there can't be seen, and counts as no write, even if an attached
  processor reports it.
- A page's steps are read in order. Where a count-down's counter is half of its target, the jump goes
  by the pair from before the count, and the page says "as it was".
- An unexplained opcode gets all of its experiments. Its evidence lists only those that ruled
  candidates out.
- An unexplained opcode, withdrawn or not, has a length if every step of it moved PC forward by the same
  1 to 8 bytes, wrapping at 16 bits. It's still unexplained in the counts, the opcode map and table.json.
  A branch or a skip has none, even if it moved PC differently only in a test program.
- The experiments that try every value of an unexplained opcode's bytes are its 201st to 456th. The rest
  of each one's state is drawn as usual, and no other experiment or test program depends on them.
- Such an opcode's page begins with `- Length: 3`. The summary lists them in order, directly after
  `- Unexplained:`, and leaves that line out if there are none.
- A page shows at most six groups of survivors, and counts the rest. The table has them all.
- A test program runs for at most 200 steps, and ends early where the emulator would stop.
- `learn` exits with 0 even if some opcodes are ambiguous or unexplained. If the processor quits,
  stalls, answers nonsense or gives more answers than steps, nothing is published. Its program is
  killed when `learn` ends, along with all that it started.
- After the last step, a state counts as a leftover answer even with other text on its line, as in
  `final: 0 0 0 0 0000 0 0`, since an answer with no line end runs into whatever is printed next.
- An answer of over 1,048,576 bytes is nonsense. One that lists every address once is half of that.
- `learn` writes both new files in full before it replaces either, so a full disk leaves the old
  pair. A run that's killed, or whose disk fails, as it replaces them may leave a table with no manual,
  and hidden drafts that the next run removes. Runs that share a folder take turns to save.
- A link at table.json or manual.md is replaced, and not followed. One that leaves the folder is refused.
- `run` starts with every register, flag and byte zero, apart from the program and PC. It has halted
  when a step changes no register or flag and writes nothing, so a jump to itself counts.
