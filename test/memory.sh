#!/bin/sh
# Checks that the memory of the built program, $PROGRAM, doesn't grow with the length of the trace.
# It compares the peaks of two runs, since what a run needs at first depends on the machine.
set -eu

if ! env time -f %M -o peak true 2> /dev/null; then
  echo "GNU time isn't installed" > "$SKIP_FILE"
  exit 0
fi

# Keeping as little as 8 bytes in each round would go over this.
allowed_growth_kb=4096
few_rounds=20000
many_rounds=1000000

# Prints a trace that repeats the lines in $2, which are separated by commas, $1 times.
trace() {
  awk -v rounds="$1" -v round="$2" 'BEGIN {
    n = split(round, lines, ",")
    print 0, "switch a"
    print 0, "enter main"
    for (r = 0; r < rounds; r++) for (i = 1; i <= n; i++) print ++t, lines[i]
  }'
}

peak_kb() {
  env time -f %M -o peak "$PROGRAM" "$@" > /dev/null && cat peak
}

expect_no_growth() {
  if [ "$3" -gt $(($2 + allowed_growth_kb)) ]; then
    echo "$1: memory grew from $2 KB to $3 KB"
    exit 1
  fi
}

# Any options are in $3.
check() {
  trace $few_rounds "$2" > short
  trace $many_rounds "$2" > long

  short_kb=$(peak_kb short ${3-})
  long_kb=$(peak_kb long ${3-})
  expect_no_growth "$1, from a file to a table" "$short_kb" "$long_kb"

  short_kb=$(cat short | peak_kb --format json ${3-})
  long_kb=$(cat long | peak_kb --format json ${3-})
  expect_no_growth "$1, from a pipe to JSON" "$short_kb" "$long_kb"
}

check "one endless summary" "enter f,enter g,irq x,iret x,exit g,exit f"
check "one endless window" "enter f,switch b,miss a,switch a,exit f"
check "gaps and stray exits" "lost,exit f,enter f,exit g,irq x,irq x,iret y"
check "one endless run of turns" "switch b,enter f,exit f,switch a" "--turns 10"
check "many slices" "switch b,enter f,exit f,switch a" "--turns 10 --slice 11"
check "one endless named call" "enter f,enter g,exit g,exit f" "--brief 0 --fold main"
check "a named call that's kept" "enter f,exit f,exit g" "--brief 0 --fold main --slice 11"

# A call ends that its caller could tie with, but its task never runs again. Then $1 pairs do tie.
ties() {
  awk -v rounds="$1" 'BEGIN {
    print "0 switch a\n0 enter main\n0 enter f\n1 exit f\n1 switch b"
    for (t = 1; t <= rounds; t++) {
      print t, "enter f"; print t, "enter g"; print t + 1, "exit g"; print t + 1, "exit f"
    }
  }'
}

short_kb=$(ties $few_rounds | peak_kb --brief 0 --format json)
long_kb=$(ties $many_rounds | peak_kb --brief 0 --format json)
expect_no_growth "tied spans" "$short_kb" "$long_kb"

# Each of $1 tasks calls the same 2,000 functions, and never has more than one call open.
shared_library() {
  awk -v tasks="$1" 'BEGIN {
    for (task = 0; task < tasks; task++) {
      print ++t, "switch t" task
      for (f = 0; f < 2000; f++) { print ++t, "enter f" f; print ++t, "exit f" f }
    }
  }'
}

short_kb=$(shared_library 10 | peak_kb)
long_kb=$(shared_library 500 | peak_kb)
expect_no_growth "many tasks that share a library" "$short_kb" "$long_kb"

# Each of $1 tasks goes $2 calls deep, and returns from them all. With $3, it's one function.
workers() {
  awk -v tasks="$1" -v depth="$2" -v name="${3-}" 'BEGIN {
    for (task = 0; task < tasks; task++) {
      print ++t, "switch w" task
      for (d = 1; d <= depth; d++) print ++t, "enter", name ? name : d
      for (d = depth; d; d--) print ++t, "exit", name ? name : d
    }
  }'
}

# Compares the peak for one task, in $3, with that for $2 of them, in $4.
expect_1_kb_each() {
  expect_no_growth "$1, beyond 1 KB a task" $(($3 + $2)) "$4"
}

for shape in "50000 20" "50000 40" "1000 2000 f"; do
  for format in tsv json; do
    short_kb=$(workers 1 ${shape#* } | peak_kb --format $format)
    long_kb=$(workers $shape | peak_kb --format $format)
    expect_1_kb_each "workers $shape, as $format" "${shape%% *}" "$short_kb" "$long_kb"
  done
done

# Each of $1 tracks begins with the event in $2, and calls main. It goes to a depth that's drawn,
# with a brief call at each level, and comes back out by the means in $3. Then they all do it again.
divers() {
  awk -v tracks="$1" -v begin="$2" -v means="$3" 'BEGIN {
    srand(1)
    for (round = 0; round < 2; round++) for (track = 0; track < tracks; track++) {
      print ++t, begin, track
      print ++t, "enter main"
      depth = 1 + int(rand() * 400)
      for (d = 1; d <= depth; d++) { print ++t, "enter", d; print t, "enter f"; print t, "exit f" }
      if (means == "resumed") { print ++t, "switch other"; print ++t, "switch", track }
      if (means == "jump") print ++t, "exit 1"
      else if (means == "gap") print ++t, "lost"
      else if (means != "abandoned") for (d = depth; d; d--) print ++t, "exit", d
      if (begin == "irq") print ++t, "iret", track
    }
  }'
}

for shape in "switch exits" "switch resumed" "switch jump" "switch gap" "irq exits" "irq abandoned"
do
  divers 1 $shape > short
  divers 1000 $shape > long
  for options in "" "--brief 0" "--fold main --format json"; do
    short_kb=$(peak_kb short $options)
    long_kb=$(peak_kb long $options)
    expect_1_kb_each "divers $shape, with '$options'" 1000 "$short_kb" "$long_kb"
  done
done

# With this, every event waits in the buffer until the trace ends.
whole_trace="--before 100000000"

# A missed deadline at the end keeps every call, but their rows needn't be held.
trace 500000 "enter f,exit f" > folded
{ cat folded; echo 2000000 miss a; } > kept
folded_kb=$(peak_kb folded $whole_trace --format json)
kept_kb=$(peak_kb kept $whole_trace --format json)
expect_no_growth "a long window before a miss" "$folded_kb" "$kept_kb"

# However a full buffer is emptied, and whatever rows it makes, that takes no more memory than
# filling it did. A damaged line stops the program when it has done just that.
for round in "enter f,exit f" "enter f,exit g,exit f" "irq x,iret x" "switch b" "miss a" "lost"; do
  trace 300000 "$round" > ended
  { cat ended; echo 200000000 switch a; } > paused
  { cat ended; echo damaged; } > damaged
  env time -q -f %M -o peak "$PROGRAM" damaged $whole_trace > /dev/null 2>&1 || [ $? = 1 ]
  filled_kb=$(cat peak)

  for file in ended paused; do
    for format in tsv json; do
      emptied_kb=$(peak_kb $file $whole_trace --brief 0 --format $format)
      expect_no_growth "$round, $file, as $format" "$filled_kb" "$emptied_kb"
    done
  done
done
