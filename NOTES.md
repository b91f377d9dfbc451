# Notes

## Open questions
- **Which processor?** SPEC.md names none. One is built in, and any other can be attached as a
  program that single-steps it. Either way the learner is told only what a front panel shows: the
  bytes A, B, X and Y, the words SP and PC, the flags Z, N, C and V, and 64 KB of memory.
- **Are two explanations that always behave alike one survivor or two?** Two. The vocabulary leaves
  out the common synonyms, such as `ADD A, A` for `SHL A`. Where others remain, the opcode is marked
  ambiguous, since no experiment can say which the designer meant.
- **Should the vocabulary have "higher" for a processor whose C means no borrow?** It has that sense
  of borrow in subtractions, but HI is only `C = 0 and Z = 0`. A jump on `C = 1 and Z = 0` is marked
  unexplained, as is a right shift or a plain rotation whose V follows the sign.
- **May an attached program ask for a password at the terminal?** Not today. It runs in a process
  group of its own, so that all that it starts can be killed with it.

## Rules that must always hold
1. Nothing in the manual contradicts anything that the processor was seen to do, in an experiment
   or in a test program.
2. An opcode is marked unexplained exactly when no candidate fits all its observations.
3. An opcode with several survivors is marked ambiguous. The manual never picks one for me.
4. The learner never looks inside the processor. It loads a state, steps, and reads the result.
5. The emulator never guesses. It stops where the table doesn't settle what happens next.
6. The same processor, options and seed give me the same manual.
7. A manual is never left beside the table of another run.

## Other rules
- The flag labeled C is the one that additions and rotations take in, and the compound conditions
  go by the flags' labels. What sets each flag is learned.
- An instruction that never uses the next one's address, such as a return, is given the shortest
  length that holds its operands, and its page says so.
- A write of the value that's already there can't be seen, and counts as no write, even if an attached
  processor reports it.
- A page's steps are read in order. Where a count-down's counter is half of its target, the jump goes
  by the pair from before the count, and the page says "as it was".
- Experiments on an opcode stop as soon as it's unexplained.
- A page shows at most six groups of survivors, and counts the rest. The table has them all.
- A test program runs for at most 200 steps, and ends early where the emulator would stop.
- `learn` exits with 0 even if some opcodes are ambiguous or unexplained. If the processor quits,
  stalls, answers nonsense or gives more answers than steps, nothing is published. Its program is
  killed when `learn` ends, along with all that it started.
- An answer of over 1,048,576 bytes is nonsense. One that lists every address once is half of that.
- `learn` writes both new files in full before it replaces either, so a full disk leaves the old
  pair. A run that's killed, or whose disk fails, as it replaces them may leave a table with no manual,
  and hidden drafts that the next run removes. Runs that share a folder take turns to save.
- A link at table.json or manual.md is replaced, and not followed. One that leaves the folder is refused.
- `run` starts with every register, flag and byte zero, apart from the program and PC. It has halted
  when a step changes no register or flag and writes nothing, so a jump to itself counts.
