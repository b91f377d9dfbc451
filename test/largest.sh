#!/bin/sh
# Runs the built program, $PROGRAM, on a processor whose answers list all 65,536 bytes.
. "$(dirname "$0")/common.sh"

use_processor verbose_heron

# It takes about a second.
timeout 40 "$PROGRAM" learn swept --processor ./cpu --experiments 20 --programs 20 > out ||
  { echo "learn failed, or was still running after 40 s"; exit 1; }
grep -qF 'Unexplained: 2 (0c 0e)' out
grep -qF '[`NOP`](#opcode-0d)' swept/manual.md
[ "$(sed -n '/^## Opcode 0e$/,/^## Opcode 0f$/p' swept/manual.md | grep -o ']=' | wc -l)" -eq 65536 ]
