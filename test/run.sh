#!/bin/sh
# Tests the exit codes and messages of the built program, $PROGRAM. It runs in an empty folder.
. "$(dirname "$0")/helpers.sh"

printf '0 switch a\n5 enter f\n9 exit f\n' > in

whole_trace() {
  expect_exit 0 "$PROGRAM" in
}

damaged_line() {
  echo 'nonsense' > damaged
  expect_exit 1 "$PROGRAM" damaged
  expect_text err 'line 1: expected a tick'
}

unreadable_input() {
  expect_exit 2 "$PROGRAM" missing
  expect_text err 'no such file or folder'

  # This input opens, and only fails when it's read.
  expect_exit 2 "$PROGRAM" < .
}

asking_for_help() {
  expect_exit 0 "$PROGRAM" --help
  expect_text out usage
  expect_text out '--fold NAME'
}

full_disk() {
  expect_exit 3 sh -c '"$PROGRAM" in > /dev/full'
  expect_text err 'the output is incomplete'

  # This output is too large to buffer, so the write fails before the trace has ended.
  awk 'BEGIN { for (t = 0; t < 100000; t++) print t, "miss a" }' > misses
  expect_exit 3 sh -c '"$PROGRAM" misses > /dev/full'
  expect_text err 'the output is incomplete'
}

scenario whole_trace
scenario damaged_line
scenario unreadable_input
scenario asking_for_help
if [ -w /dev/full ]; then scenario full_disk; fi
