#!/bin/sh
# Runs the built program, $PROGRAM, on the Finch, the Gull and the Dove, whose habits differ.
. "$(dirname "$0")/common.sh"

# Prints a line for each page that isn't a plain NOP's. The flags are left out if none changes.
pages() {
  awk '/^## Opcode ..$/ { opcode = $3 }
    /^- Bytes: / { bytes = substr($0, 10) }
    /^- Operation: / { operation = substr($0, 14) }
    /^\| Z \| N / { getline; getline; print opcode " | " bytes " | " operation " " $0 }' "$1/manual.md" |
    sed 's/ | unchanged | unchanged | unchanged | unchanged |$//' |
    grep -v '^.. | opcode | `PC ← next`$'
}

learn() {
  use_processor "$1"
  expect_output 0 "$PROGRAM" learn "$1" --processor ./cpu --experiments 200 --programs 0 <<'END'
- Observed steps: 51,200
- Explained: 256
- Ambiguous: 0
- Unexplained: 0
- The emulator wasn't tested on any program.
END
}

learn finch
expect_output 0 pages finch <<'END'
01 | opcode | `PC stays where it is`
02 | opcode, k | `A ← k` | result is zero | bit 7 of result | unchanged | unchanged |
03 | opcode, k | `X ← k` | result is zero | bit 7 of result | unchanged | unchanged |
04 | opcode, k | `Y ← k` | result is zero | bit 7 of result | unchanged | unchanged |
05 | opcode, n | `[zp n] ← A`
06 | opcode, n | `A ← [(zp n+X)], with the pointer's low byte first` | result is zero | bit 7 of result | unchanged | unchanged |
07 | opcode, n | `[(zp n)+Y] ← A, with the pointer's low byte first`
08 | opcode | `[0100+SPL] ← A; SPL ← SPL - 1`
09 | opcode | `SPL ← SPL + 1; A ← [0100+SPL]` | result is zero | bit 7 of result | unchanged | unchanged |
0a | opcode, low byte of nn, high byte of nn | `[0100+SPL] ← high byte of (next - 1); SPL ← SPL - 1; [0100+SPL] ← low byte of (next - 1); SPL ← SPL - 1; PC ← nn`
0b | opcode | `SPL ← SPL + 1; low byte of PC ← [0100+SPL]; SPL ← SPL + 1; high byte of PC ← [0100+SPL]; PC ← PC + 1`
0c | opcode | `SPL ← X`
0d | opcode | `X ← SPL` | result is zero | bit 7 of result | unchanged | unchanged |
0e | opcode, n | `A and [zp n], for the flags alone` | result is zero | bit 7 of memory byte | unchanged | bit 6 of memory byte |
0f | opcode, low byte of nn, high byte of nn | `PC ← the word that was at nn, low byte first, wrapping within its page`
10 | opcode, k | `A - k, for the flags alone` | result is zero | bit 7 of result | no carry | unchanged |
11 | opcode, d | `if C = 1 and Z = 0: PC ← next+d`
12 | opcode | `A ← not A` | result is zero | bit 7 of result | unchanged | unchanged |
13 | opcode | `X ← A` | result is zero | bit 7 of result | unchanged | unchanged |
END

printf '\003\001\014\002\125\010\012\014\002\011\001\000\002\000\013' > subroutine.bin
expect_output 0 "$PROGRAM" run finch/table.json subroutine.bin --origin 0200 <<'END'
Halted after 9 steps
A=55 B=00 X=01 Y=00 SP=0001 PC=020a flags=----
[0100]=02
[0101]=55
[01ff]=08
END

printf '\002\003\005\000\002\000\022\023\005\020\002\160\007\020\002\016\022\005\022\002\002\005\023\004\177\002\077\022\007\022\002\000\006\000\005\040\020\177\021\001\001\002\077\016\040\001' > pointers.bin
expect_output 0 "$PROGRAM" run finch/table.json pointers.bin --origin 0200 <<'END'
Halted after 25 steps
A=3f B=00 X=ff Y=7f SP=0000 PC=022d flags=ZNCV
[0000]=03
[0010]=ff
[0012]=f1
[0013]=02
[0020]=c0
[00ff]=70
[0370]=c0
END

printf '\000\002\000\022\010\005\060\005\016\002\020\007\060\017\000\000\001' > jump.bin
expect_output 0 "$PROGRAM" run finch/table.json jump.bin <<'END'
Halted after 10 steps
A=10 B=00 X=00 Y=00 SP=00ff PC=0010 flags=----
[000e]=ff
[0030]=ff
[00ff]=10
[0100]=ff
END

learn gull
expect_output 0 pages gull <<'END'
01 | opcode | `PC stays where it is`
02 | opcode, high byte of nn, low byte of nn | `XY ← nn` | all 16 bits of result are zero | bit 15 of result | unchanged | cleared |
03 | opcode, high byte of nn, low byte of nn | `SP ← nn` | all 16 bits of result are zero | bit 15 of result | unchanged | cleared |
04 | opcode, low byte of nn, high byte of nn | `AB ← nn`
05 | opcode, n | `[XY+n] ← A`
06 | opcode, n | `B ← [XY+n]` | result is zero | bit 7 of result | unchanged | unchanged |
07 | opcode, n | `XY ← word [XY+n], high byte first` | all 16 bits of result are zero | bit 15 of result | unchanged | cleared |
08 | opcode, n | `word [zp n] ← SP, high byte first` | all 16 bits of result are zero | bit 15 of result | unchanged | cleared |
09 | opcode, high byte of nn, low byte of nn | `word [nn] ← XY, high byte first` | all 16 bits of result are zero | bit 15 of result | unchanged | cleared |
0a | opcode | `XY ← XY + 1` | all 16 bits of result are zero | unchanged | unchanged | unchanged |
0b | opcode | `XY ← XY - 1` | all 16 bits of result are zero | unchanged | unchanged | unchanged |
0c | opcode | `XY ← SP + 1`
0d | opcode | `SP ← XY - 1`
0e | opcode | `SP ← SP + 1`
0f | opcode | `SP ← SP - 1`
10 | opcode | `A ← A shifted right, with C into bit 7` | result is zero | bit 7 of result | carry | bit 7 of result differs from carry |
11 | opcode | `A ← A shifted right, with 0 into bit 7` | result is zero | cleared | carry | bit 7 changed |
12 | opcode, n | `[SP] ← low byte of next; SP ← SP - 1; [SP] ← high byte of next; SP ← SP - 1; PC ← XY+n`
13 | opcode | `SP ← SP + 1; high byte of PC ← [SP]; SP ← SP + 1; low byte of PC ← [SP]`
END

printf '\003\001\000\002\002\040\022\002\002\000\000\013\011\000\100\004\002\001\005\102\007\101\020\020\001\000\000\000\000\000\000\000\000\000\000\014\006\001\010\120\023' > words.bin
expect_output 0 "$PROGRAM" run gull/table.json words.bin --origin 0200 <<'END'
Halted after 17 steps
A=80 B=02 X=ff Y=01 SP=0100 PC=0218 flags=-N-V
[0040]=ff
[0041]=01
[0051]=fe
[00ff]=02
[0100]=08
END

learn dove
expect_output 0 pages dove <<'END'
01 | opcode | `PC stays where it is`
02 | opcode | `SP ← SP - 1; [SP] ← high byte of next; SP ← SP - 1; [SP] ← low byte of next; PC ← XY`
03 | opcode, d | `SP ← SP - 1; [SP] ← high byte of next; SP ← SP - 1; [SP] ← low byte of next; PC ← here+d`
04 | opcode | `A ← A shifted left, with 0 into bit 0` | result is zero | bit 7 of result | carry | signed overflow |
05 | opcode | `A ← A shifted right, with 0 into bit 7` | result is zero | cleared | carry | carry |
06 | opcode | `A ← A shifted right, keeping bit 7` | result is zero | bit 7 of result | carry | cleared |
07 | opcode | `A ← A rotated right` | result is zero | bit 7 of result | bit 7 of result | cleared |
08 | opcode, n | `[zp n], for the flags alone` | unchanged | bit 7 of result | unchanged | unchanged |
09 | opcode, low byte of nn, high byte of nn | `PC ← the word that was at nn, low byte first`
0a | opcode | `XY ← XY + 1` | cleared | unchanged | unchanged | unchanged |
0b | opcode, low byte of nn, high byte of nn | `SP ← nn`
END

# The emulator also runs whole programs as they do.
for name in finch gull dove; do
  use_processor $name
  "$PROGRAM" learn $name --processor ./cpu --experiments 100 --programs 300 > out
  expect_text out 'Explained: 256' 'steps of 256 opcodes.'
done
