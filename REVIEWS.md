# Reviews

## 2027-01-09, at 1587971
One bug, a small one, in how `learn` ends its session with an attached program. I found none in the
learner, the pages, the emulator or the new lengths.

### Bug: `learn` can publish with an answer left over, and can kill the program without waiting
README.md says that `learn` waits for the program to exit "for as long as `--timeout`, and publishes
nothing if an answer is left over". NOTES.md says that nothing is published if there are more answers
than steps. Each input below is the body of a `#!/bin/sh` script, `cpu`, at the project's top, and is
run by `tmp/main learn out --processor ./cpu`.

1. This one prints its state as it starts, and puts the line ends between its answers:

       printf '0 0 0 0 0000 0 0'
       examples/heron.py | while read -r answer; do printf '\n%s' "$answer"; done

   It gives one answer too many, so `learn` should exit with 3 and leave `out` alone. It exited with 0,
   took each answer for the next step's, and replaced a good manual with one that says
   `Unexplained: 256`.
2. `examples/heron.py; echo goodbye; echo 0 0 0 0 0000 0 0` leaves an answer over, so `learn` should
   exit with 3, as it does without the `goodbye`. It published, and exited with 0. A blank line in place
   of `goodbye` does the same. Here the manual is right.
3. `examples/heron.py; echo goodbye; sleep 1; touch done` ends well within the 10 s, so `done` should
   be made, as it is without the `goodbye`. The program was killed first, with no message, so a simulator
   that saves its log on the way out would lose it. Closing its output early (`exec >&-`) does the same.

### For the owner to decide
These are gaps that README.md names. None contradicts a step that was seen.
- **An unexplained opcode's length can be wrong for one value of one byte, and often is.** Of 64 opcodes
  that are four bytes long after one particular second byte, and otherwise two, 19 got `Length: 2` at
  the defaults. Of 64 that skip a byte for one value of A, 18 got `Length: 1`. Two other seeds gave 16
  to 21. Someone who walks a ROM would lose their place there. "How it learns" warns of quirks that need
  two registers, and says that more programs help. They don't here, since no program runs an unexplained
  opcode: `--programs 10000` left the same counts. `--experiments 3000` left none of the 128. Should
  unexplained opcodes get more experiments, or try every value of each byte?
- **A rare quirk is published as explained.** All 32 copies of a load that misbehaves only if X=12 and
  Y=34 were explained at the defaults.
- **`run` takes an edited table at its word.** With `MOV B, k` cut to length 1, it loaded k, left PC on
  that same byte, and gave no warning.

### What I tried
- 32 random processors, 8,192 opcodes in all, written from the vocabulary in Python. None of the
  opcodes was unexplained, and the only renamed or ambiguous ones were the synonyms that NOTES.md
  lists, and comparisons that no flag follows. All 35,842 rows of evidence on explained pages could be
  worked out from the row alone, and `run` matched on 640 random 64 KB programs.
- Lengths and counts against the processor's own log of steps: moves of -1 to 9, a fixed target, rare
  skips and withdrawn opcodes, with three seeds and 1 to 3,000 experiments. Pages and summary agreed.
- The Wren gave the same summary of verdicts and lengths on 200 seeds. For three processors, table.json
  and the line on test programs were the same as before the ticket. A table from before the vocabulary
  grew gave the same answers on 50 random programs.
- Attached programs that stall, trickle, answer in capitals with CR LF, or die halfway through the last
  answer, and `learn` ended by five kinds of signal. No process was left behind.
- Folders and links in place of the files and their drafts, and four runs saving at once. `run` with
  empty, oversized, cut and piped files, at the end of memory, and at the edges of `--steps`.

## 2027-01-09, at 8b25859
A second look at the same code, so the bug above is still open. I found two more, both in the paths that
`learn` is given. Neither gives a wrong answer or harms a saved manual. I found none in the learner or
the emulator. The commands are run from the project's top.

### Bug: `learn` can't study a processor whose program is in or below the output folder

    tmp/main learn . --processor examples/heron.py
    mkdir heron; cp examples/heron.py heron/cpu.py; tmp/main learn heron --processor heron/cpu.py

Each should write the Heron's manual and exit with 0, as `learn out` does with the same program. The
current folder and the simulator's own are obvious places for its manual, and neither README.md,
NOTES.md nor `--help` rules them out. Each exited with 3, which blames the processor, and printed advice
about a `may run` that isn't among the command's options:

    Limits: denied running "examples/heron.py", which the program can write to. Move it out of the writable folder, or add its path to `may run` and start it by exactly that path
    missing-manual: the processor failed: its program didn't start: access is denied

If the owner wants this refused, it's a bad option, so it should exit with 2, and README.md should say so.
The same happens even when the program is outside the output folder, in two cases:
- Its path has `/./` in it, as a script's `"$PWD/$1"` can make:
  `tmp/main learn out --processor "$PWD/./examples/heron.py"`.
- It's found on the PATH, and is also in the current folder:
  `cd examples; PATH=$PWD:$PATH ../tmp/main learn ../out --processor heron.py`.

### Bug: with a folder that ends in `/.`, the whole study is run and then thrown away

    tmp/main learn out/. --processor examples/heron.py --seed 2

`out/.` is the folder `out`, so the manual should be saved there, as it is for `out/` and `out/./`. At
worst, it should be refused before the first step, as a file in the folder's place is. `learn` took all
269,468 steps, saved nothing, printed no summary, and exited with 2. With a slow processor, that's a long
study lost. `./.` and `"$PWD/."` do the same, and the message doesn't name the path:

    missing-manual: "(an invalid path, such as one with a name that's empty, . or .., or contains a slash)": the path or the operation is invalid

### For the owner to decide
- **An opcode that sets hidden state is published as `NOP`, and other opcodes take the blame.** I gave
  the Heron an 0d that turns on a decimal mode, which `load` turns off. 0d was an explained `NOP`, and
  both additions were withdrawn. With an 0d that skips the next one-byte instruction, it was again a
  `NOP`, and all 12 opcodes that had real descriptions were withdrawn. The summary still said that the
  emulator matched on 1,000 programs, which by then ran only `NOP`s. README.md says what state a
  processor needs, but not that it must have no other. Should it, or should a withdrawn opcode's page
  show the steps that led up to its failure?
- **Real processors have quirks in the gap that README.md names.** A 6502's `JSR` fetches its last byte
  after it pushes, which matters if the stack overlaps it. Of 16 copies, 13 were explained at the
  defaults, and 3 were withdrawn. All 16 copies of a load with an input port at d012 were explained.

### What I tried
- Every operation with every operand and length, synonyms included, listed afresh from the tickets and
  run by a processor in Python: 45,920 opcodes with random flag rules, on 180 seeds. None was
  unexplained. Each explained one was exact, or behaved alike in 1,500 states. The 79 ambiguous ones were
  `CMP`, `RCR`, `SBB` and `SBC`, with no newer address or flag rule.
- Rule 8, against a build of 191d63c: all 14,938 such opcodes of the first vocabulary had the same entry
  in both tables, on 59 seeds.
- Near misses, 16 copies each: pointers, words, branches and PC that wrap in another place, a call that
  reads its target after pushing, a page that the experiments can't tell from the zero page, an increment
  that stops at ff, a random byte, and stores that ROM ignores. All were unexplained.
- `--experiments` of 1 to 5, whose tables of up to 159 MB load in `run` in a fraction of a second. 4,000
  damaged or reformatted tables, with no crash. The extremes of `--seed` and `--timeout`.
- `learn` suspended for longer than `--timeout` and resumed, and with its standard streams closed or full.
  Paths with spaces, links, `..` and invalid UTF-8. `cat`, `yes` and the command itself as the processor.
