#!/bin/sh
# Runs the built program, $PROGRAM, on the built-in processor at full size.
set -eu

expect_text() {
  grep -qF -- "$2" "$1" || { echo "expected '$2' in $1, but got: $(cat "$1")"; exit 1; }
}

for seed in 1 2 3; do
  # It has two seconds of CPU time, which a busy machine doesn't use up.
  (ulimit -t 2; "$PROGRAM" learn wren --seed $seed > out)
  expect_text out 'Explained: 248'
  expect_text out 'Ambiguous: 2 (98 ff)'
  expect_text out 'Unexplained: 6 (07 0f 60 61 62 63)'
  expect_text out 'steps of 250 opcodes.'
done
