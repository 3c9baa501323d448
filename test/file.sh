#!/bin/sh
# Checks that the built program, $PROGRAM, refuses a FILE that changes, and never changes it itself.
. "$(dirname "$0")/helpers.sh"

printf '0 switch a\n5 enter f\n9 exit f\n' > whole
printf '0 switch a\nnonsense\n' > damaged
: > empty

# Thins the file `live`, and runs the command in $1 once the first rows have come out. The rest are
# too many for the pipe, so the file is still being read.
thin_during() {
  awk 'BEGIN { for (t = 100000; t < 300000; t++) print t, "switch a" }' > live
  touch -t 200001010000 live
  { "$PROGRAM" live && echo 0 > code || echo $? > code; } |
    { read -r _; read -r _; eval "$1"; cat; }
  return "$(cat code)"
}

file_changes() {
  expect_exit 2 thin_during "$1"
  expect_text err live
  if grep total out; then fail "expected no totals"; fi
}

file_is_standard_output() {
  cp whole trace
  expect_exit 2 sh -c '"$PROGRAM" trace >> trace'
  expect_text err '"trace": the input and standard output are the same file'
  cmp whole trace

  # Here the shell has already emptied it.
  expect_exit 2 sh -c '"$PROGRAM" trace > trace'
  expect_text err '"trace": the input and standard output are the same file'
  cmp empty trace
}

# Only a regular file is checked. A named pipe's modification time changes as it's written.
file_is_not_regular() {
  expect_exit 0 sh -c '"$PROGRAM" /dev/null > /dev/null'
  mkfifo pipe
  { echo 0 switch a; sleep 1; echo 5 miss a; } > pipe &
  expect_exit 0 "$PROGRAM" pipe
  expect_text out miss
  wait
}

# Fills `trace` from the file in $1, and runs with the arguments in $2 and the redirections in $3.
file_is_left_alone() {
  cat "$1" > trace
  case $3 in
    # A file that's only standard error is thinned as usual.
    2*) sh -c "\"\$PROGRAM\" $2" > expected 2> /dev/null && right_code=0 || right_code=$? ;;
    *) : > expected; right_code=2 ;;
  esac

  expect_exit $right_code sh -c "\"\$PROGRAM\" $2 $3"
  cmp expected out
  cmp "$1" trace
}

scenario file_changes "echo 300000 miss a >> live"
scenario file_changes "tr a b < live > other; cat other 1<> live"
scenario file_is_standard_output
scenario file_is_not_regular

# These try rows and messages, on either stream, by whatever names the two reach the file.
: > trace
ln trace hard
ln -s trace soft
for contents in whole damaged empty; do
  for arguments in trace "soft --format json" "/dev/stdin < trace"; do
    for name in trace hard soft; do
      for streams in ">> $name" "1<> $name" ">> $name 2>&1" "2>> $name"; do
        scenario file_is_left_alone $contents "$arguments" "$streams"
      done
    done
  done
done
