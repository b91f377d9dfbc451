#!/bin/sh
# Runs the built program, $PROGRAM, on processors that are other programs.
. "$(dirname "$0")/common.sh"
heron="$here/../examples/heron.py"

# Checks the page of an opcode for each of several texts.
expect_page() {
  sed -n "/^## Opcode $1\$/,/Candidates left/p" heron/manual.md > page
  shift
  expect_text page "$@"
}

"$PROGRAM" learn heron --processor "$heron" --experiments 100 --programs 300 > out
expect_text out 'Explained: 255' 'Unexplained: 1 (0c)' 'steps of 255 opcodes.'
expect_page 02 'MOV A, [nn+Y]' 'opcode, high byte of nn, low byte of nn'
expect_page 03 'MOV [BX], A'
expect_page 05 'A ← A - B - (1 - C)' '| no carry | signed overflow |'
expect_page 06 '| unchanged | result has even parity |'
expect_page 07 'if Z = 0: PC ← here+d' 'Length: 2'
expect_page 08 '[SP] ← low byte of next; SP ← SP - 1; [SP] ← high byte of next'

# A processor that fails gets exit code 3, and the files from before are left as they were.
brief='--experiments 10 --programs 5'
cp heron/manual.md before.md
cp heron/table.json before.json

# expect_failure COMMANDS TIMEOUT MESSAGE [PROGRAM]
expect_failure() {
  echo "trying: $1"
  write_script faulty "$1"
  expect_exit 3 "$PROGRAM" learn heron --processor "${4:-./faulty}" --timeout "$2" $brief
  expect_text err "$3"
  [ "$(wc -c < err)" -le 1000 ] || fail "$1: the message is too long to read"
  cmp heron/manual.md before.md
  cmp heron/table.json before.json
}

expect_failure 'read load; read step' 60s 'at opcode 00, it quit'
expect_failure 'echo nonsense; exec cat > /dev/null' 60s "its answer isn't a state: nonsense"
expect_failure 'exec sleep 60' 200ms "it didn't answer"
expect_failure 'head -c 50000000 /dev/zero; exec sleep 60' 30s 'its answer is over 1,048,576 bytes long'
expect_failure 'head -c 500000 /dev/zero; echo; exec cat > /dev/null' 60s "isn't a state"
expect_failure 'read load; read step; printf 0' 60s 'at opcode 00, it quit'
expect_failure '' 60s 'its program' ./missing

# This one prints its state as it starts, so each answer would be taken for the next step's.
expect_failure "echo 0 0 0 0 0000 0 0; exec '$heron'" 60s 'more answers than steps'

# Nothing is published unless there was one answer to each step. Here the first answer is repeated,
# or the last, or one that's drawn from those between, or all of them.
"$PROGRAM" learn brief --processor "$heron" $brief > out
steps=$(sed -n 's/- Observed steps: //p' out | tr -d ,)
drawn=$(python3 -c "import random; print(*random.sample(range(2, $steps), 3))")
for answer in 1 "$steps" $drawn ''; do
  expect_failure "'$heron' | sed -u ${answer}p" 60s 'more answers than steps'
done

# The answer that's left over may have no line end, or come after other output.
state='0 0 0 0 0000 0 0'
shifted="printf '$state'; '$heron' | while read -r answer; do printf '\\n%s' \"\$answer\"; done"
for script in "$shifted" "$shifted; echo goodbye" "'$heron'; echo goodbye; echo $state" \
  "'$heron'; echo; echo goodbye; echo $state" "'$heron'; head -c 50000000 /dev/zero; echo $state"; do
  expect_failure "$script" 60s 'more answers than steps'
done
expect_failure "'$heron'; printf '$state'; exec sleep 60" 5s 'more answers than steps'

# One that has answered each step may end as it likes.
for ending in 'echo goodbye' 'printf goodbye' 'exit 1' 'exec sleep 60' 'exec yes'; do
  write_script sound "'$heron'; $ending"
  "$PROGRAM" learn sound.out --processor ./sound --timeout 5s $brief > out
  cmp sound.out/manual.md brief/manual.md
done

# It's left to finish its own work, whatever it does with its output.
for ending in 'echo goodbye' 'exec >&-' 'head -c 50000000 /dev/zero'; do
  write_script sound "'$heron'; $ending; sleep 1; touch done"
  "$PROGRAM" learn sound.out --processor ./sound --timeout 60s $brief > out
  rm done || fail "$ending: it was killed early"
done

# The processor's program is killed when learn ends, along with whatever it started. They share
# learn's standard error, so the pipe would stay open for as long as one of them lived.
for stall in 'echo nonsense; exec sleep 60' '(echo nonsense; exec sleep 60) | cat'; do
  write_script faulty "$stall"
  "$PROGRAM" learn heron --processor ./faulty 2>&1 | timeout 30 cat > err ||
    fail "$stall: it outlived learn"
  expect_text err "its answer isn't a state: nonsense"
done
