#!/bin/sh
# Runs the built program, $PROGRAM, on processors whose unexplained opcodes move PC in different ways.
. "$(dirname "$0")/common.sh"

# Compares the summary with standard input, both as it's printed and in the manual. The unexplained
# pages have to give just the lengths that it lists.
expect_summary() {
  expect_output 0 "$PROGRAM" learn "$@"
  sed -n '3,/^$/{/./p;}' "$1/manual.md" | diff - out
  on_pages=$(awk '/^## Opcode ..$/ { opcode = $3; getline; getline
    if (/^- Length: /) printf " %s=%s", opcode, $3 }' "$1/manual.md")
  [ "$on_pages" = "$(sed -n 's/^- Lengths of the unexplained://p' out)" ] ||
    fail "$1: the pages give$on_pages"
}

expect_summary wren --programs 0 <<'END'
- Observed steps: 128,000
- Explained: 248
- Ambiguous: 2 (98 ff)
- Unexplained: 6 (07 0f 60 61 62 63)
- Lengths of the unexplained: 07=1 0f=1 60=2 61=2 62=2 63=2
- The emulator wasn't tested on any program.
END

expect_summary wren <<'END'
- Observed steps: 262,937
- Explained: 248
- Ambiguous: 2 (98 ff)
- Unexplained: 6 (07 0f 60 61 62 63)
- Lengths of the unexplained: 07=1 0f=1 60=2 61=2 62=2 63=2
- The emulator matched the original on 1,000 fresh programs: 134,937 steps of 250 opcodes.
END

# A length doesn't let the emulator go on.
printf '\100\052\007\001' > decimal.bin
expect_output 1 "$PROGRAM" run wren/table.json decimal.bin <<'END'
Stopped at unexplained opcode 07 after 1 step
A=2a B=00 X=00 Y=00 SP=0000 PC=0002 flags=----
END

# expect_summary_of NAME [EXPERIMENTS] [PROGRAMS]
expect_summary_of() {
  use_processor beyond "$1"
  expect_summary "$1" --processor ./cpu --experiments "${2:-30}" --programs "${3:-0}"
}

expect_summary_of lark <<'END'
- Observed steps: 7,680
- Explained: 252
- Ambiguous: 0
- Unexplained: 4 (1c 3d 8c ff)
- Lengths of the unexplained: 1c=2 3d=1 8c=3 ff=4
- The emulator wasn't tested on any program.
END

expect_summary_of pipit <<'END'
- Observed steps: 7,680
- Explained: 251
- Ambiguous: 0
- Unexplained: 5 (10 11 12 13 14)
- Lengths of the unexplained: 11=8
- The emulator wasn't tested on any program.
END

for name in swift stint; do
  expect_summary_of $name <<'END'
- Observed steps: 7,680
- Explained: 255
- Ambiguous: 0
- Unexplained: 1 (00)
- The emulator wasn't tested on any program.
END
done

expect_summary_of stilt 20 4 <<'END'
- Observed steps: 6,471
- Explained: 255
- Ambiguous: 0
- Unexplained: 1 (00)
- Lengths of the unexplained: 00=2
- Withdrawn after failing in a program: 1 (00)
- The emulator matched the original on 4 fresh programs: 800 steps of 247 opcodes.
END

expect_summary_of snipe 500 <<END
- Observed steps: 128,000
- Explained: 128
- Ambiguous: 0
- Unexplained: 128 ($(printf '%02x\n' $(seq 64 191) | paste -sd ' ' -))
- The emulator wasn't tested on any program.
END
