#!/bin/sh
# Runs the built program, $PROGRAM, on a processor whose answers list all 65,536 bytes.
set -eu

# It's the Heron with two more opcodes. 0d stores every byte back as it was, and 0e inverts them all.
awk '/elif opcode == 0xFF:/ {
  print "        elif opcode in (0x0D, 0x0E):"
  print "            for at in range(65536):"
  print "                self.store(at, self.memory[at] ^ (255 if opcode == 0x0E else 0))"
} { print }' "$(dirname "$0")/../examples/heron.py" > sweeping.py
chmod +x sweeping.py

# It takes about a second.
timeout 40 "$PROGRAM" learn swept --processor ./sweeping.py --experiments 20 --programs 20 > out ||
  { echo "learn failed, or was still running after 40 s"; exit 1; }
grep -qF 'Unexplained: 2 (0c 0e)' out
grep -qF '[`NOP`](#opcode-0d)' swept/manual.md
[ "$(sed -n '/^## Opcode 0e$/,/^## Opcode 0f$/p' swept/manual.md | grep -o ']=' | wc -l)" -eq 65536 ]
