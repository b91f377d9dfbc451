# Reviews

## 2027-01-09, at 1587971
One bug, a small one, in how `learn` ends its session with an attached program. I found none in the
learner, the pages, the emulator or the new lengths.

### Bug: `learn` can publish with an answer left over, and can kill the program without waiting
README.md says that `learn` waits for the program to exit "for as long as `--timeout`, and publishes
nothing if an answer is left over". NOTES.md says that nothing is published if there are more answers
than steps. Each input below is the body of a `#!/bin/sh` script, `cpu`, at the project's top, and is
run by `tmp/main learn out --processor ./cpu`.

1. This one prints its state as it starts, and puts the line ends between its answers:

       printf '0 0 0 0 0000 0 0'
       examples/heron.py | while read -r answer; do printf '\n%s' "$answer"; done

   It gives one answer too many, so `learn` should exit with 3 and leave `out` alone. It exited with 0,
   took each answer for the next step's, and replaced a good manual with one that says
   `Unexplained: 256`.
2. `examples/heron.py; echo goodbye; echo 0 0 0 0 0000 0 0` leaves an answer over, so `learn` should
   exit with 3, as it does without the `goodbye`. It published, and exited with 0. A blank line in place
   of `goodbye` does the same. Here the manual is right.
3. `examples/heron.py; echo goodbye; sleep 1; touch done` ends well within the 10 s, so `done` should
   be made, as it is without the `goodbye`. The program was killed first, with no message, so a simulator
   that saves its log on the way out would lose it. Closing its output early (`exec >&-`) does the same.

### For the owner to decide
These are gaps that README.md names. None contradicts a step that was seen.
- **An unexplained opcode's length can be wrong for one value of one byte, and often is.** Of 64 opcodes
  that are four bytes long after one particular second byte, and otherwise two, 19 got `Length: 2` at
  the defaults. Of 64 that skip a byte for one value of A, 18 got `Length: 1`. Two other seeds gave 16
  to 21. Someone who walks a ROM would lose their place there. "How it learns" warns of quirks that need
  two registers, and says that more programs help. They don't here, since no program runs an unexplained
  opcode: `--programs 10000` left the same counts. `--experiments 3000` left none of the 128. Should
  unexplained opcodes get more experiments, or try every value of each byte?
- **A rare quirk is published as explained.** All 32 copies of a load that misbehaves only if X=12 and
  Y=34 were explained at the defaults.
- **`run` takes an edited table at its word.** With `MOV B, k` cut to length 1, it loaded k, left PC on
  that same byte, and gave no warning.

### What I tried
- 32 random processors, 8,192 opcodes in all, written from the vocabulary in Python. None of the
  opcodes was unexplained, and the only renamed or ambiguous ones were the synonyms that NOTES.md
  lists, and comparisons that no flag follows. All 35,842 rows of evidence on explained pages could be
  worked out from the row alone, and `run` matched on 640 random 64 KB programs.
- Lengths and counts against the processor's own log of steps: moves of -1 to 9, a fixed target, rare
  skips and withdrawn opcodes, with three seeds and 1 to 3,000 experiments. Pages and summary agreed.
- The Wren gave the same summary of verdicts and lengths on 200 seeds. For three processors, table.json
  and the line on test programs were the same as before the ticket. A table from before the vocabulary
  grew gave the same answers on 50 random programs.
- Attached programs that stall, trickle, answer in capitals with CR LF, or die halfway through the last
  answer, and `learn` ended by five kinds of signal. No process was left behind.
- Folders and links in place of the files and their drafts, and four runs saving at once. `run` with
  empty, oversized, cut and piped files, at the end of memory, and at the edges of `--steps`.
