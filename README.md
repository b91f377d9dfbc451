# missing-manual

missing-manual is a command for someone who has to document an eight-bit processor, and can single-step
it but has no description of its instructions. It works out what each opcode does by experiment, and
then writes reference pages and a table that drives an emulator.

It chooses each opcode's description from a fixed list, the *vocabulary*. Each description in that list
is a *candidate*, and one that agrees with every step that the opcode was seen to take is a *survivor*.
An opcode is *explained* if it has one survivor, *ambiguous* if it has several, and *unexplained* if it
has none.

## Running it

From the top of the project, build the command, and have it study the Wren, a processor that's built in:

    stet build
    tmp/main learn out/wren

The study takes under a second, and prints this summary:

    - Observed steps: 262,937
    - Explained: 248
    - Ambiguous: 2 (98 ff)
    - Unexplained: 6 (07 0f 60 61 62 63)
    - Lengths of the unexplained: 07=1 0f=1 60=2 61=2 62=2 63=2
    - The emulator matched the original on 1,000 fresh programs: 134,937 steps of 250 opcodes.

out/wren/manual.md has an opcode map and a page for each opcode, with its length, operand fields,
operation and flag effects, and the experiments that settled them. On an explained page, each of those
shows the memory that was read, so that it can be checked by hand. An unexplained opcode's page still
gives its length, if every step of it moved PC forward by the same 1 to 8 bytes.

out/wren/table.json drives the emulator. This program adds up 1 to 10, and stores the sum at 0080:

    printf '\101\012\201\021\375\144\200\001' > out/sum.bin
    tmp/main run out/wren/table.json out/sum.bin

The emulator prints why it stopped, the registers, and each byte of memory that changed:

    Halted after 23 steps
    A=37 B=00 X=00 Y=00 SP=0000 PC=0007 flags=----
    [0080]=37

`tmp/main learn --help` and `tmp/main run --help` list the options. The exit code is 1 if an emulated
program didn't halt, 2 for a bad option or file, 3 if the processor under study failed, and 101 if
standard output couldn't be written.

## How it learns

Each opcode starts with about 160 million candidates. An *experiment* loads a state, which is the
registers and all of memory, and takes one step. That removes the candidates that predict anything else.
The learner drafts states, and runs the one that best splits the survivors. A handful usually settles
it. The rest of the opcode's 500 experiments try to refute the answer.

Then the emulator and the original run fresh test programs side by side, and are compared after every
step. A description that fails there is *withdrawn*, and the test starts again.

A candidate is made of these parts:

| Part of a candidate | The vocabulary |
|-|-|
| Length | 1 to 3 bytes |
| Operands | A register, a register named by a 2-bit field, a constant, or a byte of memory |
| Addresses | Absolute or zero page, with or without an index; a register pair, with or without an offset; SP plus an offset; a pointer in the zero page, with an index before it's fetched or after |
| Operations | Move, exchange, add and subtract with or without carry, logic, compare, shifts and rotations, push, pop, and move SP's low byte |
| Words | Load, store or step a pair or SP; copy SP or SP + 1 to a pair, and a pair or a pair - 1 to SP |
| Control | Halt, jump, call, return and count down, with 17 conditions. A target is relative, absolute, a pair with or without an offset, or indirect, perhaps wrapping within its page |
| Conventions | Either byte order, either sense of borrow, SP at the last byte pushed or just below it, a stack anywhere or at 0100 to 01ff, and a return address that's exact or one less |
| Each flag | Unchanged, cleared, set, inverted, zero, sign, parity, carry, no carry, half carry or overflow; a word's zero or bit 15; a shift's bit 7 having changed, or differing from its carry; bit 7 or 6 of a tested byte of memory |

Candidates that always behave alike are *synonyms*. No experiment can separate them, so the vocabulary
leaves most of them out. The few that it keeps make an opcode ambiguous, as the Wren's 98 and ff are.

"Explained" means only that one candidate fits all that was seen. A quirk that no experiment or program
set off can still be missed, and more of each makes that less likely. With the default options, a quirk
that needs particular values in two registers at once is usually missed.

Test programs don't run an unexplained opcode, so its length gets a check of its own. Given 500
experiments or more, an opcode that's unexplained by its 200th is tried with every value of each of A,
B, X, Y and the three bytes after it, though not in every combination. A length can still be false if
the exception needs two things at once, such as a value and a flag, or a particular SP, PC or other byte
of memory. With fewer experiments, or for an opcode that's unexplained only later or is withdrawn, one
value of one byte can be missed too.

## Studying your own processor

To attach a processor of your own, give `learn` a program that steps it. examples/heron.py is such a
program, for a small processor called the Heron, and you can copy it to start yours:

    tmp/main learn out/heron --processor examples/heron.py

The program can't be in or below the output folder, and its path can't go through that folder, as
`out/../cpu` does. `learn` refuses that as a bad option, before any step, so choose another folder.

The processor needs byte registers A, B, X and Y, flags Z, N, C and V, a 16-bit SP and PC, and 64 KB
of memory. It must have no state beyond what `load` sets, such as a decimal mode or a pending skip. If it
has, an opcode that only changes that state is published as `NOP`. The opcodes that the state affects
take the blame: they're withdrawn after failing in a program, or are unexplained from the start if the
state outlasts a `load`. If no test sets that off, nothing shows at all.

The processor's program reads two kinds of line, with numbers in hexadecimal:

| Line | What to do |
|-|-|
| `load A B X Y ZNCV SP PC PATTERN` | Set the registers, and fill all of memory by repeating PATTERN's bytes from address 0. Don't answer. |
| `step` | Execute one instruction. Answer `A B X Y ZNCV SP PC`, then `ADDRESS=VALUE` for each byte that changed, and flush the line. |

ZNCV is four binary digits, so an answer might be `37 0 0 0 0010 fffe 107 80=37`. A step may follow
another with no load between them. When the input ends, exit without answering. `learn` waits until
the program exits, for at most `--timeout` in all. Any state that it has printed by then is a leftover
answer, with or without a line end, and nothing is published. Other output, any exit code and never
exiting are all fine.

## What's proved

These hold for every input, with the exceptions that they name. Here, an opcode's steps are all those
that were taken, in experiments and in test programs. A candidate fits a step if it predicts every
register, every flag and all 65,536 bytes of memory. An opcode's verdict is whether it's explained,
ambiguous or unexplained.

- For each opcode, the saved table has exactly those candidates in the vocabulary that fit all its steps.
  So an explained opcode has no rival, and an opcode is unexplained just when nothing fits. The manual's
  verdicts come from the same steps.
- An opcode is ambiguous only if at least two candidates fit. They may be synonyms.
- An unexplained opcode has a length just when all its steps moved PC forward by the same 1 to 8 bytes.
- Given 500 experiments or more, an opcode that no candidate fits after 200 has steps on record with
  every value of each of A, B, X, Y and the three bytes after it.
- Every step is recorded under its opcode, with the state that it started from and the processor's
  answer. Only writes that change nothing are left out.
- Every opcode has as many experiments on record as any other, whatever its verdict. That this is the
  number you asked for, and that no step is counted twice, is only tested.
- Nothing is saved if the processor failed to answer a step, or before the last step and the check for
  a leftover answer. That check itself is only tested.
- The emulator takes a step just when every survivor in its table would do the same thing, and never
  at an unexplained opcode. A run's final state, its count of steps and its reason for stopping are true
  to the table.
- On an explained page, a row of evidence has enough to work its step out: given the registers and the
  three bytes at PC, no memory but the bytes picked for the row can matter. That the rows are steps that
  really happened is only tested.
- Predicting a step and parsing a processor's answer can't crash.

The compiler also checks that only main can name the built-in processor, and that the learner reaches
nothing but two operations, load and step. It has no files, no clock and no randomness but the seed.

The proofs take three things as given:

- They don't show that the vocabulary has the right candidates, or that each predicts the right thing.
- They assume that the lines to and from an attached program carry the right states and answers.
- They assume that results are written out and read back faithfully. That covers the text of the manual,
  the summary and table.json, and how `run` loads its two files and prints its result.

## What's only tested

Tests check each of these, but nothing proves them.

- Each candidate predicts what its page says. A reader in the tests (src/reader.tests) follows a page
  from its words and the manual's legend alone, and shares no decoding or arithmetic with the emulator.
  The two are compared on every instruction in the vocabulary, with one choice of flag rules and in 16
  states each, and on every flag rule of every operation. One group of candidates in five is also tried
  where addresses wrap and overlap. Each instruction's name is checked against its operation.
- The saved files say what the verdicts do. Both are read back, and their words, counts, evidence, opcode
  map, summary and withdrawals are held against a separate record of every step (src/audit.tests). That
  includes an unexplained opcode's length, which has to be the same on its page and in the summary.
- A row of evidence shows no memory that its description doesn't read.
- No candidate is counted twice, and those that are left out as synonyms are still described.
- The synonyms that are kept are all among the basic candidates, which src/vocabulary.tests lists, and
  which have no pointers, moves of words or one-page stacks. Those are all counted, and each of the rest
  differs from every other candidate in some state. The learner's search for such a state is random, and
  is sized to miss the rarest that we know of under once in 10^13 tries.
- The experiments get down to one survivor, or to several that behave alike.
- Tables that were saved by earlier versions still run.
- The emulator runs whole programs as the original does, and stops as soon as they halt. It's compared
  with the Wren, the Heron and three processors in test/processors, which have only some of the
  vocabulary's instructions.
- The test programs are really run, and there are as many as the summary says.
- A manual is never left beside another run's table, whether the disk fails, the power is cut or two runs
  save at once.
- The spelling of the output folder doesn't matter. A processor's program is refused if it's in that
  folder, and is started if it's outside.
- The same seed gives the same manual.
- An attached program is driven as described above, is refused if it answers too often, is given time to
  exit, and is killed afterward.

## What's checked as it runs

`run` refuses a table unless it has 256 opcodes, with known names and numbers that are in range. It
can't tell whether a table that was edited by hand is still true of the processor, and it takes such an
entry at its word: a length may be too short for the operands, and flags with no rules are unchanged.
