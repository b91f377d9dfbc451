#!/bin/sh
# Runs the built program, $PROGRAM, on processors whose programs lie in different places.
set -eu
mkdir examples
cp "$(dirname "$0")/../examples/heron.py" examples
brief='--experiments 10 --programs 0'

# A program that's outside the output folder is studied.
"$PROGRAM" learn plain --processor examples/heron.py $brief > /dev/null
"$PROGRAM" learn dotted --processor ././examples/heron.py $brief > /dev/null
(cd examples; PATH="$PWD:$PATH" "$PROGRAM" learn ../named --processor heron.py $brief > /dev/null)
diff -r plain dotted
diff -r plain named

# One that's inside is a bad option.
code=0
"$PROGRAM" learn . --processor examples/heron.py $brief > out 2> err || code=$?
[ "$code" = 2 ] && [ ! -s out ] && [ ! -e manual.md ] || { echo "exit code $code: $(cat err)"; exit 1; }
diff - err <<'END'
missing-manual: examples/heron.py is in the output folder, or is reached through it, so choose another folder
END
