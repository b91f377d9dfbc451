#!/bin/sh
# Runs the built program, $PROGRAM, on the built-in processor at full size.
. "$(dirname "$0")/common.sh"

for seed in 1 2 3; do
  # It has two seconds of CPU time, which a busy machine doesn't use up.
  (ulimit -t 2; "$PROGRAM" learn wren --seed $seed > out)
  expect_text out 'Explained: 248' 'Ambiguous: 2 (98 ff)' 'Unexplained: 6 (07 0f 60 61 62 63)' \
    'steps of 250 opcodes.'
done
