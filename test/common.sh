# What the shell scripts here share. Each runs the built program, $PROGRAM, in an empty folder.
set -eu
here="$(dirname "$0")"

# write_script FILE COMMANDS
write_script() {
  printf '#!/bin/sh\n%s\n' "$2" > "$1"
  chmod +x "$1"
}

# Writes ./cpu, which runs one of the processors in processors/, with an argument if it takes one.
use_processor() {
  write_script cpu "exec python3 -B '$here/processors/$1.py' ${2:-}"
}
