# missing-manual

Works out what an unknown eight-bit processor's opcodes do, only by single-stepping it, and writes
its reference pages and a table-driven emulator.

    stet build
    tmp/main learn out/wren

That studies the Wren, a processor that's built in, in under a second:

    - Observed steps: 254,627
    - Explained: 247
    - Ambiguous: 2 (98 ff)
    - Unexplained: 7 (07 0b 0f 60 61 62 63)
    - The emulator matched the original on 1,000 fresh programs: 130,111 steps of 249 opcodes.

out/wren/manual.md has an opcode map and a page for each opcode, with its length, operand fields,
operation and flag effects, and the experiments that settled them. out/wren/table.json drives the
emulator. This program adds up 1 to 10, and stores the sum at 0080:

    printf '\101\012\201\021\375\144\200\001' > out/sum.bin
    tmp/main run out/wren/table.json out/sum.bin

    Halted after 23 steps
    A=37 B=00 X=00 Y=00 SP=0000 PC=0007 flags=----
    [0080]=37

`learn --help` and `run --help` list the options. The exit code is 1 if an emulated program didn't
halt, 2 for a bad option or file, and 3 if the processor under study failed.

## How it learns

Each opcode starts with about 90 million candidates, and every observation removes those that it
contradicts. The learner drafts states, and runs the one that best splits the survivors. A handful
usually settles it. The rest of the opcode's 500 experiments try to refute the answer.

Then the emulator and the original run fresh programs side by side, and are compared after every
step. A description that fails there is withdrawn, and the test starts again.

| Part of a candidate | The vocabulary |
|-|-|
| Length | 1 to 3 bytes |
| Operands | A register, a register named by a 2-bit field, a constant, or a byte of memory |
| Addresses | Absolute or zero page, with or without an index; a register pair; SP plus an offset |
| Operations | Move, exchange, add and subtract with or without carry, logic, compare, shifts and rotations, push, pop, load SP, and step a pair |
| Control | Halt, jump, call, return and count down, with 15 conditions, and relative, absolute, indirect or register targets |
| Conventions | Either byte order, either sense of borrow, and SP at the last byte pushed or just below it |
| Each flag | Unchanged, cleared, set, inverted, zero, sign, parity, carry, no carry, half carry or overflow |

"Explained" means that one candidate fits all that was seen. A quirk that no experiment or program
set off can still be missed, and more of each makes that less likely.

## Studying your own processor

    tmp/main learn out/heron --processor examples/heron.py

The processor needs byte registers A, B, X and Y, flags Z, N, C and V, a 16-bit SP and PC, and 64 KB
of memory. Its program reads two kinds of line, with numbers in hexadecimal:

| Line | What to do |
|-|-|
| `load A B X Y ZNCV SP PC PATTERN` | Set the registers, and fill all of memory by repeating PATTERN's bytes from address 0. Don't answer. |
| `step` | Execute one instruction. Answer `A B X Y ZNCV SP PC`, then `ADDRESS=VALUE` for each byte that changed, and flush the line. |

ZNCV is four binary digits, so an answer might be `37 0 0 0 0010 fffe 107 80=37`. A step may follow
another with no load between them.

## What's proved

- An opcode's verdict names exactly those candidates in the vocabulary that agree with every
  recorded observation of it. So a description fits them all, an explained opcode has no rival, and
  an opcode is unexplained just when nothing fits.
- To agree is to predict every register, every flag and all 65,536 bytes of memory.
- Every answer to a step is recorded as an observation.
- The emulator predicts a step only if every survivor would do the same thing, and never at an
  unexplained opcode. Predicting a step and reading a processor's answer can't crash.

The compiler also checks that only main can name the built-in processor. The learner reaches it
through two operations, load and step.

## What's only tested

- That an observation is filed under the right opcode, with the state that the processor was in.
- That the pages' words and counts, and the saved table, say what the verdicts do.
- That an ambiguous opcode has at least two different survivors, and can be emulated where they agree.
- That the experiments get down to one survivor, or to several that behave alike.
- What each candidate predicts, which the proofs take as given, and that the emulator runs whole
  programs correctly. It's compared with the Wren and the Heron, which share none of its decoding or
  arithmetic.
