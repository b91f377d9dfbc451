#!/bin/sh
# Runs the built program, $PROGRAM, on a processor that has more state than load sets.
set -eu

expect_text() {
  grep -qF -- "$2" "$1" || { echo "expected '$2' in $1"; exit 1; }
}

# It's the Heron with an 0d that turns on a decimal mode, which lasts until the next load.
awk '/^class Heron:/ { print; print "    is_decimal = False"; next }
/total = self.a \+ value/ {
  print
  print "        if self.is_decimal and (self.a & 15) + (value & 15) + self.c > 9:"
  print "            total += 6"
  next
}
/elif opcode == 0xFF:/ {
  print "        elif opcode == 0x0D:"
  print "            self.is_decimal = True"
} { print }' "$(dirname "$0")/../examples/heron.py" > decimal_mode.py
chmod +x decimal_mode.py

# It shows just as README.md warns, and the manual says how little a NOP promises.
"$PROGRAM" learn decimal --processor ./decimal_mode.py --experiments 100 --programs 300 > out
expect_text out 'Withdrawn after failing in a program: 2 (04 05)'
expect_text decimal/manual.md '[`NOP`](#opcode-0d)'
expect_text decimal/manual.md '`NOP` means only that nothing visible changed except PC.'
