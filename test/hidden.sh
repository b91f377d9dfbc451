#!/bin/sh
# Runs the built program, $PROGRAM, on a processor that has more state than load sets.
. "$(dirname "$0")/common.sh"

# It shows just as README.md warns, and the manual says how little a NOP promises.
use_processor decimal_heron
"$PROGRAM" learn decimal --processor ./cpu --experiments 100 --programs 300 > out
expect_text out 'Withdrawn after failing in a program: 2 (04 05)'
expect_text decimal/manual.md '[`NOP`](#opcode-0d)' \
  '`NOP` means only that nothing visible changed except PC.'
