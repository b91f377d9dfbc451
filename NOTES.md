# Notes

## Open questions
- **Which processor?** SPEC.md names none. One is built in, and any other can be attached as a
  program that single-steps it. Either way the learner is told only what a front panel shows: the
  bytes A, B, X and Y, the words SP and PC, the flags Z, N, C and V, and 64 KB of memory.
- **Are two explanations that always behave alike one survivor or two?** Two. The vocabulary leaves
  out the common synonyms, such as `ADD A, A` for `SHL A`. Where others remain, the opcode is marked
  ambiguous, since no experiment can say which the designer meant.

## Rules that must always hold
1. Nothing in the manual contradicts anything that the processor was seen to do, in an experiment
   or in a test program.
2. An opcode is marked unexplained exactly when no candidate fits all its observations.
3. An opcode with several survivors is marked ambiguous. The manual never picks one for me.
4. The learner never looks inside the processor. It loads a state, steps, and reads the result.
5. The emulator never guesses. It stops where the table doesn't settle what happens next.
6. The same processor, options and seed give me the same manual.
