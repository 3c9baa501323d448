#!/bin/sh
# Runs large traces through the built program, $PROGRAM. Each one's rows go in the file `thinned`.
. "$(dirname "$0")/helpers.sh"

# Checks that there are $2 rows of the kind in $1.
expect_rows() {
  rows=$(grep -c "^$1" thinned || true)
  [ "$rows" = "$2" ] || fail "expected $2 $1 rows, but got $rows"
}

expect_lines_under() {
  lines=$(wc -l < thinned)
  [ "$lines" -lt "$1" ] || fail "expected under $1 lines, but got $lines"
}

# Checks that the files `expected` and `found` have the same lines, in any order.
expect_found() {
  sort -o found found
  sort expected | diff - found > differences || fail "expected <, but found >: $(head differences)"
}

# Ten million events: four tasks take turns, and a timer interrupts some of their calls.
# The generator adds up each task's ticks and all the calls for itself.
ten_million_events() {
  awk 'function spend(who, n) { t += n; ticks[who] += n }
  BEGIN {
    t = 0
    for (turn = 0; turn < 12500; turn++) {
      task = "task:t" turn % 4
      print t, "switch t" turn % 4
      print t, "enter step"
      for (i = 0; i < 200; i++) {
        spend(task, 1); print t, "enter read_sensor"
        spend(task, 2); print t, "enter filter_" i % 7
        if (i == 100) {
          print t, "irq timer"
          spend("irq:timer", 20); print t, "iret timer"
          calls++
        }
        if (i == 150 && turn % 2500 == 1) print t, "miss t1"
        spend(task, 3); print t, "exit filter_" i % 7
        spend(task, 1); print t, "exit read_sensor"
        calls += 2
      }
      print t, "exit step"
      calls++
      if (turn % 5000 == 4999) { t += 500; print t, "lost 100" }
    }
    for (who in ticks) print who, ticks[who] > "expected"
    print "calls", calls > "expected"
  }' | "$PROGRAM" > thinned

  awk -F '\t' '
    $1 == "call" || $1 == "summary" || $1 == "total" { own[$2] += $6 }
    $1 == "call" || $1 == "summary" { calls += $7 + $8 }
    END { for (who in own) print who, own[who]; print "calls", calls }' thinned > found
  expect_found
  expect_rows miss 5
  expect_rows gap 2
  expect_lines_under 100000
}

# No exit matches an entry, so the stack grows to half a million calls. This would take many
# minutes if each exit searched it.
stray_exits() {
  awk 'BEGIN { for (t = 0; t < 500000; t++) { print t, "enter f"; print t, "exit g" } }' > stray
  timeout 60 "$PROGRAM" stray > thinned
  expect_rows call 1000000
}

# Half a million calls nest inside a named one. This would take minutes if each of them searched
# the stack for it.
deep_named_call() {
  awk 'BEGIN {
    print t++, "enter poll"
    for (i = 0; i < 500000; i++) print t++, "enter f"
    for (i = 0; i < 500000; i++) print t++, "exit f"
    print t, "exit poll"
  }' > deep
  timeout 60 "$PROGRAM" deep --brief 0 --fold poll > thinned
  echo "summary unknown 0 1000001 1000001 1000001 1 500000 - poll" > expected
  grep -E '^(call|summary)' thinned | tr '\t' ' ' > found
  expect_found
  timeout 60 "$PROGRAM" deep --brief 0 --fold absent > thinned
  expect_rows call 500001
}

# Half a million calls of two tasks all tie, with turns between them. Each is named for its depth.
tied_calls() {
  awk 'BEGIN {
    for (i = 0; i < 500000; i++) { print 0, "switch t" i % 2; print 0, "enter", int(i / 2) }
    for (i = 499999; i >= 0; i--) { print 9, "switch t" i % 2; print 9, "exit", int(i / 2) }
  }' > tied
  timeout 60 "$PROGRAM" tied --brief 0 --format json > thinned
  awk -F '"' '
    $16 == "call" { if ($12 != int(calls / 2)) exit 1; calls++ }
    END { if (calls != 500000) exit 1 }' thinned || fail "expected 500000 calls, outermost first"
}

# Short-lived tasks come and go, and the tracer keeps losing events.
many_gaps() {
  awk 'BEGIN {
    for (t = 0; t < 200000; t++) { print t, "switch worker" t; print t, "lost" }
  }' > lossy
  timeout 60 "$PROGRAM" lossy > thinned
  expect_rows gap 200000
  expect_rows total 200001  # The unknown task runs after each gap.
}

# Three million brief turns among five tasks, with an interrupt in every tenth. The generator adds
# up each task's ticks and turns for itself.
brief_turns() {
  awk 'BEGIN {
    t = 0
    for (turn = 0; turn < 3000000; turn++) {
      task = "t" turn % 5
      print t, "switch", task
      if (turn % 10 == 0) { print t, "irq timer"; t += 20; print t, "iret timer" }
      t += turn % 7; ticks[task] += turn % 7; turns[task]++
    }
    print t, "miss t0"
    for (task in ticks) print "task:" task, ticks[task], turns[task] > "expected"
  }' | "$PROGRAM" --turns 10 --slice 100000 > thinned

  awk -F '\t' '
    $1 == "turn" || $1 == "share" { ticks[$10] += $5; turns[$10] += $1 == "turn" ? 1 : $7 }
    END { for (task in ticks) print task, ticks[task], turns[task] }' thinned > found
  expect_found
  expect_rows turns 150  # There's one for each slice.
  expect_lines_under 5000
}

# One run has half a million tasks, and then as many small runs follow, with a great many empty
# slices between them. None of those may cost what the first did.
crowded_run_and_empty_slices() {
  awk 'BEGIN {
    for (i = 0; i < 1000000; i++) print 0, "switch worker" i % 500000
    for (t = 1; t <= 500000; t++) for (i = 0; i < 4; i++) print t "000000000", "switch a"
  }' > crowded
  timeout 60 "$PROGRAM" crowded --turns 1 --slice 1 > thinned
  expect_rows turns 500001
  expect_rows share 1000000
}

scenario ten_million_events
scenario stray_exits
scenario deep_named_call
scenario tied_calls
scenario many_gaps
scenario brief_turns
scenario crowded_run_and_empty_slices
