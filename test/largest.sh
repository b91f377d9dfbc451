#!/bin/sh
# Runs the built program, $PROGRAM, on a processor whose answers list all 65,536 bytes.
. "$(dirname "$0")/common.sh"

use_processor verbose_heron

# It takes about a second.
expect_exit 0 timeout 40 "$PROGRAM" learn swept --processor ./cpu --experiments 20 --programs 20
expect_text out 'Unexplained: 2 (0c 0e)'
expect_text swept/manual.md '[`NOP`](#opcode-0d)'
[ "$(sed -n '/^## Opcode 0e$/,/^## Opcode 0f$/p' swept/manual.md | grep -o ']=' | wc -l)" -eq 65536 ]
