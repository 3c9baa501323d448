#!/bin/sh
# Checks three things about the memory of the built program, $PROGRAM: that it doesn't grow with the
# length of the trace, that a track keeps none for calls that have ended, and that emptying the
# buffer takes no more than filling it did. Each check compares the peaks of two runs, since what a
# run needs at first depends on the machine.
. "$(dirname "$0")/helpers.sh"
. "$(dirname "$0")/traces.sh"

if ! env time -f %M -o peak true 2> /dev/null; then
  echo "GNU time isn't installed" > "$SKIP_FILE"
  exit 0
fi

# Keeping as little as 8 bytes in each round would go over this.
allowed_growth_kb=4096
few_rounds=20000
many_rounds=1000000

# With this, every event waits in the buffer until the trace ends.
whole_trace="--before 100000000"

# Thins the trace in $1, from a file or a pipe as $2 says, with the options in $3. It writes the peak
# in KB to the file $1.kb.
measure() {
  case $2 in
    file) env time -q -f %M -o "$1.kb" "$PROGRAM" "$1" $3 ;;
    pipe) cat "$1" | env time -q -f %M -o "$1.kb" "$PROGRAM" $3 ;;
    *) fail "expected file or pipe, but got $2" ;;
  esac > /dev/null
}

# Measures as above, and checks that the peak is hardly above $4 KB.
expect_peak() {
  measure "$1" "$2" "$3"
  [ "$(cat "$1.kb")" -le $(($4 + allowed_growth_kb)) ] ||
    fail "$1, from a $2 with '$3': expected about $4 KB at most, but it took $(cat "$1.kb") KB"
}

# Checks that the trace `large` takes no more than `small`, apart from any KB in $3. They're read
# from a file or a pipe as $1 says, with the options in $2.
expect_no_growth() {
  measure small "$1" "$2"
  expect_peak large "$1" "$2" $(($(cat small.kb) + ${3-0}))
}

# $1 says what the lines in $2 amount to when they're repeated. Any options are in $3.
long_trace() {
  rounds $few_rounds "$2" > small
  rounds $many_rounds "$2" > large
  expect_no_growth file "${3-}"
  expect_no_growth pipe "--format json ${3-}"
}

many_ties() {
  ties $few_rounds > small
  ties $many_rounds > large
  expect_no_growth pipe "--brief 0 --format json"
}

tasks_share_a_library() {
  shared_library 10 > small
  shared_library 500 > large
  expect_no_growth pipe ""
}

# It takes the arguments of `workers`. Each task may add 1 KB.
tasks_return_from_deep_calls() {
  workers 1 "$2" "${3-}" > small
  workers "$@" > large
  for format in tsv json; do expect_no_growth pipe "--format $format" "$1"; done
}

# It takes the last two arguments of `divers`. Each track may add 1 KB.
deep_calls_end() {
  tracks=1000
  divers 1 "$@" > small
  divers $tracks "$@" > large
  for options in "" "--brief 0" "--fold main --format json"; do
    expect_no_growth file "$options" $tracks
  done
}

# A missed deadline at the end keeps every call, but their rows needn't be held.
long_window_before_a_miss() {
  rounds 500000 "enter f,exit f" > small
  { cat small; echo 2000000 miss a; } > large
  expect_no_growth file "$whole_trace --format json"
}

# The lines in $1 fill the buffer, and the trace's end or a long pause empties it. A damaged line
# stops the program before that, which shows what filling it took.
full_buffer_is_emptied() {
  rounds 300000 "$1" > ended
  { cat ended; echo 200000000 switch a; } > paused
  { cat ended; echo damaged; } > damaged
  expect_exit 1 measure damaged file "$whole_trace"

  for trace in ended paused; do
    for format in tsv json; do
      expect_peak $trace file "$whole_trace --brief 0 --format $format" "$(cat damaged.kb)"
    done
  done
}

scenario long_trace "one endless summary" "enter f,enter g,irq x,iret x,exit g,exit f"
scenario long_trace "one endless window" "enter f,switch b,miss a,switch a,exit f"
scenario long_trace "gaps and stray exits" "lost,exit f,enter f,exit g,irq x,irq x,iret y"
scenario long_trace "one endless run of turns" "switch b,enter f,exit f,switch a" "--turns 10"
scenario long_trace "many slices" "switch b,enter f,exit f,switch a" "--turns 10 --slice 11"
scenario long_trace "one endless named call" "enter f,enter g,exit g,exit f" "--brief 0 --fold main"
scenario long_trace "a named call that's kept" "enter f,exit f,exit g" \
  "--brief 0 --fold main --slice 11"
scenario many_ties

scenario tasks_share_a_library
scenario tasks_return_from_deep_calls 50000 20
scenario tasks_return_from_deep_calls 50000 40
scenario tasks_return_from_deep_calls 1000 2000 f
for means in exits resumed jump gap; do scenario deep_calls_end switch $means; done
for means in exits abandoned; do scenario deep_calls_end irq $means; done

scenario long_window_before_a_miss
for round in "enter f,exit f" "enter f,exit g,exit f" "irq x,iret x" "switch b" "miss a" "lost"; do
  scenario full_buffer_is_emptied "$round"
done
