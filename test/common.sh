# What the shell scripts here share. Each runs the built program, $PROGRAM, in an empty folder.
set -eu
here="$(dirname "$0")"

fail() {
  printf '%s\n' "$1"
  exit 1
}

# write_script FILE COMMANDS
write_script() {
  printf '#!/bin/sh\n%s\n' "$2" > "$1"
  chmod +x "$1"
}

# Writes ./cpu, which runs one of the processors in processors/, with an argument if it takes one.
use_processor() {
  write_script cpu "exec python3 -B '$here/processors/$1.py' ${2:-}"
}

# expect_text FILE TEXT...
expect_text() {
  file=$1
  shift
  for text in "$@"; do
    grep -qF -- "$text" "$file" || fail "expected '$text' in $file, but got: $(head -c 2000 "$file")"
  done
}

# expect_exit CODE COMMAND...
# What the command prints is left in the files out and err.
expect_exit() {
  wanted=$1 code=0
  shift
  "$@" < /dev/null > out 2> err || code=$?
  [ "$code" = "$wanted" ] || fail "$*: expected exit code $wanted, but got $code: $(cat err)"
}

# expect_output CODE COMMAND...
# It also compares what the command prints with standard input.
expect_output() {
  expect_exit "$@"
  diff - out
}
