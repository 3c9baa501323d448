#!/bin/sh
# Tests the output and exit codes of the built program, $PROGRAM. It runs in an empty folder.
set -eu

# Runs a command, saves what it prints in the files out and err, and checks its exit code.
expect_exit() {
  expected_code=$1
  shift
  code=0
  "$@" > out 2> err || code=$?
  if [ "$code" != "$expected_code" ]; then
    echo "$*: expected exit code $expected_code, but got $code: $(cat err)"
    exit 1
  fi
}

expect_text() {
  grep -qF -- "$2" "$1" || { echo "expected '$2' in $1, but got: $(cat "$1")"; exit 1; }
}

printf '0 switch a\n5 enter f\n9 exit f\n' > in
expect_exit 0 "$PROGRAM" in

echo 'nonsense' > damaged
expect_exit 1 "$PROGRAM" damaged
expect_text err 'line 1: expected a tick'

expect_exit 2 "$PROGRAM" missing
expect_text err 'no such file or folder'

# This input opens, and only fails when it's read.
expect_exit 2 "$PROGRAM" < .

expect_exit 0 "$PROGRAM" --help
expect_text out usage
expect_text out '--fold NAME'

if [ -w /dev/full ]; then
  expect_exit 3 sh -c '"$PROGRAM" in > /dev/full'
  expect_text err 'the output is incomplete'

  # This output is too large to buffer, so the write fails before the trace has ended.
  awk 'BEGIN { for (t = 0; t < 100000; t++) print t, "miss a" }' > misses
  expect_exit 3 sh -c '"$PROGRAM" misses > /dev/full'
  expect_text err 'the output is incomplete'
fi

# Thins the file `live`, and runs the command in $1 once the first rows have come out. The rest are
# too many for the pipe, so the file is still being read.
thin_during() {
  awk 'BEGIN { for (t = 100000; t < 300000; t++) print t, "switch a" }' > live
  touch -t 200001010000 live
  { "$PROGRAM" live && echo 0 > code || echo $? > code; } |
    { read -r _; read -r _; eval "$1"; cat; }
  return "$(cat code)"
}

for change in "echo 300000 miss a >> live" "tr a b < live > other; cat other 1<> live"; do
  expect_exit 2 thin_during "$change"
  expect_text err live
  if grep total out; then exit 1; fi
done

cp in trace
expect_exit 2 sh -c '"$PROGRAM" trace >> trace'
expect_text err '"trace": the input and standard output are the same file'
cmp in trace

# Here the shell has already emptied it.
expect_exit 2 sh -c '"$PROGRAM" trace > trace'
expect_text err '"trace": the input and standard output are the same file'
[ ! -s trace ]

# Only a regular file is checked. A named pipe's modification time changes as it's written.
expect_exit 0 sh -c '"$PROGRAM" /dev/null > /dev/null'
mkfifo pipe
{ echo 0 switch a; sleep 1; echo 5 miss a; } > pipe &
expect_exit 0 "$PROGRAM" pipe
expect_text out miss
wait
