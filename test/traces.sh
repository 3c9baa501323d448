# The traces that memory.sh measures. Each function prints one.

# Prints a trace that repeats the lines in $2, which are separated by commas, $1 times.
rounds() {
  awk -v rounds="$1" -v round="$2" 'BEGIN {
    n = split(round, lines, ",")
    print 0, "switch a"
    print 0, "enter main"
    for (r = 0; r < rounds; r++) for (i = 1; i <= n; i++) print ++t, lines[i]
  }'
}

# A call ends that its caller could tie with, but its task never runs again. Then $1 pairs do tie.
ties() {
  awk -v rounds="$1" 'BEGIN {
    print "0 switch a\n0 enter main\n0 enter f\n1 exit f\n1 switch b"
    for (t = 1; t <= rounds; t++) {
      print t, "enter f"; print t, "enter g"; print t + 1, "exit g"; print t + 1, "exit f"
    }
  }'
}

# Each of $1 tasks calls the same 2,000 functions, and never has more than one call open.
shared_library() {
  awk -v tasks="$1" 'BEGIN {
    for (task = 0; task < tasks; task++) {
      print ++t, "switch t" task
      for (f = 0; f < 2000; f++) { print ++t, "enter f" f; print ++t, "exit f" f }
    }
  }'
}

# Each of $1 tasks goes $2 calls deep, and returns from them all. With $3, it's one function.
workers() {
  awk -v tasks="$1" -v depth="$2" -v name="${3-}" 'BEGIN {
    for (task = 0; task < tasks; task++) {
      print ++t, "switch w" task
      for (d = 1; d <= depth; d++) print ++t, "enter", name ? name : d
      for (d = depth; d; d--) print ++t, "exit", name ? name : d
    }
  }'
}

# Each of $1 tracks begins with the event in $2, and calls main. It goes to a depth that's drawn,
# with a brief call at each level, and comes back out by the means in $3. Then they all do it again.
divers() {
  awk -v tracks="$1" -v begin="$2" -v means="$3" 'BEGIN {
    srand(1)
    for (round = 0; round < 2; round++) for (track = 0; track < tracks; track++) {
      print ++t, begin, track
      print ++t, "enter main"
      depth = 1 + int(rand() * 400)
      for (d = 1; d <= depth; d++) { print ++t, "enter", d; print t, "enter f"; print t, "exit f" }
      if (means == "resumed") { print ++t, "switch other"; print ++t, "switch", track }
      if (means == "jump") print ++t, "exit 1"
      else if (means == "gap") print ++t, "lost"
      else if (means != "abandoned") for (d = depth; d; d--) print ++t, "exit", d
      if (begin == "irq") print ++t, "iret", track
    }
  }'
}
