#!/bin/sh
# Checks that in the built program, $PROGRAM, no kind of event is slowed by how many came before it.
# For each two kinds, a trace has a great many of the first, and then as many of the second.
set -eu

# A trace takes well under a second. If each event looked at all the earlier ones, it'd take minutes.
count=200000
allowed_seconds=20

kinds="enter exit switch irq iret miss lost"

# Prints events of kind $1 from tick $2 on. Each has a name of its own, which is also a fair count
# of lost events.
events() {
  awk -v kind="$1" -v start="$2" -v count=$count 'BEGIN {
    for (t = start; t < start + count; t++) print t, kind, t + 1
  }'
}

for kind in $kinds; do
  events "$kind" 0 > "early-$kind"
  events "$kind" $count > "late-$kind"
done

failures=0
for first in $kinds; do
  for second in $kinds; do
    # With these options, each half of the trace is a slice.
    for options in "" "--turns 10 --slice $count"; do
      cat "early-$first" "late-$second" |
        timeout $allowed_seconds "$PROGRAM" $options > /dev/null || {
        echo "$first, then $second, with '$options': exit code $?, where 124 means too slow"
        failures=$((failures + 1))
      }
    done
  done
done

[ $failures = 0 ]
