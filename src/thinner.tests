// The columns are: kind track start end ticks own count nested cut name.
import ./helpers { spans, thin }
import ./settings { Settings }

test "an empty trace has no rows" { expect thin("").is_empty() }

test "a call's own time leaves out the calls that it made" {
  expect thin("0 switch a, 1 enter f, 3 enter g, 7 exit g, 15 exit f, 31 switch b") == [
    "call task:a 3 7 4 4 1 - - g",
    "call task:a 1 15 14 10 1 - - f",
    "turn cpu 0 31 31 - - - - task:a",
    "turn cpu 31 31 0 - - - - task:b",
    "total task:a - - 31 17 - - - -",
    "total task:b - - 0 0 - - - -",
  ]
}

test "each task has its own stack, and its time stops while it's switched out" {
  expect thin("0 switch a, 0 enter f, 2 switch b, 2 enter f, 10 switch a, 11 exit f") == [
    "turn cpu 0 2 2 - - - - task:a",
    "turn cpu 2 10 8 - - - - task:b",
    "call task:a 0 11 3 3 1 - - f",
    "turn cpu 10 11 1 - - - - task:a",
    "total task:a - - 3 0 - - - -",
    "call task:b 2 11 8 8 1 - end f",
    "total task:b - - 8 0 - - - -",
  ]
}

test "what comes before the first switch belongs to an unknown task" {
  expect thin("100 enter f, 104 switch a") == [
    "call unknown 100 104 4 4 1 - end f",
    "turn cpu 100 104 4 - - - - unknown",
    "turn cpu 104 104 0 - - - - task:a",
    "total unknown - - 4 0 - - - -",
    "total task:a - - 0 0 - - - -",
  ]
}

test "a call that began before the trace holds all that came since" {
  expect spans("10 switch a, 11 enter f, 13 exit f, 17 exit g, 25 exit main") == [
    "call task:a 11 13 2 2 1 - - f",
    "call task:a 10 17 7 5 1 - start g",
    "call task:a 10 25 15 8 1 - start main",
  ]
}

test "a long jump cuts off the calls that it leaves, up to the innermost of that name" {
  expect spans("0 switch a, 0 enter f, 1 enter f, 2 enter g, 3 enter h, 5 exit f, 9 exit f") == [
    "call task:a 3 5 2 2 1 - end h",
    "call task:a 2 5 3 1 1 - end g",
    "call task:a 1 5 4 1 1 - - f",
    "call task:a 0 9 9 5 1 - - f",
  ]
}

test "a stray exit inside a call leaves that call alone" {
  expect spans("0 switch a, 0 enter f, 1 enter g, 2 exit g, 3 exit g, 9 exit f") == [
    "call task:a 1 2 1 1 1 - - g",
    "call task:a 3 3 0 0 1 - start g",
    "call task:a 0 9 9 8 1 - - f",
  ]
}

test "time spent interrupted goes to the interrupt, even in another interrupt" {
  lines = "0 switch a, 0 enter f, 1 irq uart, 2 enter g, 4 irq timer, 8 iret timer, 16 exit g, "
    + "32 iret uart, 64 exit f"
  expect thin(lines) == [
    "call irq:timer 4 8 4 4 1 - - irq:timer",
    "call irq:uart 2 16 10 10 1 - - g",
    "call irq:uart 1 32 27 17 1 - - irq:uart",
    "call task:a 0 64 33 33 1 - - f",
    "turn cpu 0 64 33 - - - - task:a",
    "total task:a - - 33 0 - - - -",
    "total irq:uart - - 27 0 - - - -",
    "total irq:timer - - 4 0 - - - -",
  ]
}

test "a switch inside an interrupt chooses the task that runs after it" {
  expect thin("0 switch a, 1 irq timer, 3 switch b, 7 iret timer, 15 switch a").last_items(3) == [
    "total task:a - - 1 1 - - - -",
    "total irq:timer - - 6 0 - - - -",
    "total task:b - - 8 8 - - - -",
  ]
}

test "an interrupt whose return is missing ends when it comes again, or when an outer one ends" {
  expect spans("0 irq x, 1 irq y, 3 irq x, 4 irq y, 9 iret x, 20 iret y") == [
    "call irq:y 1 3 2 2 1 - end irq:y",
    "call irq:x 0 3 1 1 1 - end irq:x",
    "call irq:y 4 9 5 5 1 - end irq:y",
    "call irq:x 3 9 1 1 1 - - irq:x",
    "call irq:y 20 20 0 0 1 - start irq:y",
  ]
}

test "a function that's named after its interrupt isn't mistaken for it" {
  expect spans("0 irq x, 1 exit x, 3 iret x")
    == ["call irq:x 1 1 0 0 1 - start x", "call irq:x 0 3 3 3 1 - - irq:x"]
}

test "a run of brief calls becomes one summary, and a long call ends the run" {
  lines = "0 switch a, 1 enter f, 3 exit f, 5 enter g, 6 enter h, 7 exit h, 14 exit g, "
    + "20 enter slow, 30 exit slow, 31 enter f, 32 exit f, 40 enter f, 42 exit f"
  expect spans(lines, Settings { brief: 10 }) == [
    "summary task:a 1 14 11 11 2 1 - -",
    "call task:a 20 30 10 10 1 - - slow",
    "summary task:a 31 42 3 3 2 0 - f",
  ]
}

test "a summary leaves out the time spent interrupted or switched out" {
  lines = "0 switch a, 0 enter f, 1 irq x, 501 iret x, 502 exit f, "
    + "503 enter f, 504 switch b, 900 switch a, 902 exit f"
  expect spans(lines, Settings { brief: 10 })
    == ["call irq:x 1 501 500 500 1 - - irq:x", "summary task:a 0 902 5 5 2 0 - f"]
}

test "brief interrupts are folded too" {
  expect spans("0 irq x, 2 iret x, 100 irq x, 103 iret x", Settings { brief: 10 })
    == ["summary irq:x 0 103 5 5 2 0 - irq:x"]
}

test "a run never reaches into or out of a call that's kept" {
  lines = "0 switch a, 0 enter f, 1 exit f, 2 enter slow, 3 enter f, 4 exit f, 20 exit slow, "
    + "21 enter f, 22 exit f"
  expect spans(lines, Settings { brief: 10 }) == [
    "summary task:a 0 1 1 1 1 0 - f",
    "summary task:a 3 4 1 1 1 0 - f",
    "call task:a 2 20 18 17 1 - - slow",
    "summary task:a 21 22 1 1 1 0 - f",
  ]
}

test "a call that's cut is kept, and so are its callers" {
  expect spans("0 switch a, 0 enter f, 1 enter g, 2 exit f", Settings { brief: 10 })
    == ["call task:a 1 2 1 1 1 - end g", "call task:a 0 2 2 1 1 - - f"]
}

test "calls that are open when their task misses a deadline are kept, even if it isn't running" {
  lines = "0 switch a, 1 enter f, 1 enter g, 2 switch b, 500 miss a, 900 switch a, 900 exit g, "
    + "901 exit f, 902 enter f, 903 exit f"
  expect spans(lines, Settings { brief: 10 }) == [
    "miss task:a 500 500 - - - - - -",
    "call task:a 1 900 1 1 1 - - g",
    "call task:a 1 901 2 1 1 - - f",
    "summary task:a 902 903 1 1 1 0 - f",
  ]
}

test "a call of no length is kept if the deadline is missed inside it" {
  expect spans("5 switch a, 5 enter f, 5 miss a, 5 exit f", Settings { brief: 10 })
    == ["miss task:a 5 5 - - - - - -", "call task:a 5 5 0 0 1 - - f"]
}

test "a task that never ran can miss a deadline" {
  expect thin("5 miss a") == ["miss task:a 5 5 - - - - - -", "total task:a - - 0 0 - - - -"]
}

test "every call that touches a missed deadline's window is kept, in any task" {
  lines = "0 switch b, 88 enter f, 89 exit f, 89 enter g, 90 exit g, 95 irq x, 96 iret x, "
    + "100 miss a, 105 enter h, 106 exit h, 106 enter f, 107 exit f"
  expect spans(lines, Settings { brief: 10, before: 10, after: 5 }) == [
    "summary task:b 88 89 1 1 1 0 - f",
    "call task:b 89 90 1 1 1 - - g",
    "call irq:x 95 96 1 1 1 - - irq:x",
    "miss task:a 100 100 - - - - - -",
    "call task:b 105 106 1 1 1 - - h",
    "summary task:b 106 107 1 1 1 0 - f",
  ]
}

test "a summary doesn't reach across a window" {
  lines = "0 switch b, 1 enter f, 2 exit f, 100 miss a, 200 enter f, 201 exit f"
  expect spans(lines, Settings { brief: 10, before: 10, after: 10 }) == [
    "miss task:a 100 100 - - - - - -",
    "summary task:b 1 2 1 1 1 0 - f",
    "summary task:b 200 201 1 1 1 0 - f",
  ]
}

test "the largest ticks and windows don't overflow" {
  most = Int.max_value()
  lines = "0 switch a, 0 enter f, 0 exit f, {most} miss a, {most} enter f, {most} exit f"
  expect spans(lines, Settings { brief: most, before: most, after: most }) == [
    "call task:a 0 0 0 0 1 - - f",
    "miss task:a {most} {most} - - - - - -",
    "call task:a {most} {most} 0 0 1 - - f",
  ]
}

test "a gap cuts off every call, and its ticks are nobody's" {
  lines = "0 switch a, 1 enter f, 3 irq x, 7 enter g, 100 lost 12, 108 switch a, 124 exit f"
  expect thin(lines, Settings { brief: 1000 }) == [
    "turn cpu 0 7 3 - - - - task:a",
    "call task:a 1 7 2 2 1 - end f",
    "call irq:x 7 7 0 0 1 - end g",
    "call irq:x 3 7 4 4 1 - end irq:x",
    "gap cpu 7 100 93 - 12 - - -",
    "turn cpu 100 108 8 - - - - unknown",
    "call task:a 100 124 16 16 1 - start f",
    "turn cpu 108 124 16 - - - - task:a",
    "total task:a - - 19 1 - - - -",
    "total irq:x - - 4 0 - - - -",
    "total unknown - - 8 8 - - - -",
  ]
}

test "a summary doesn't reach across a gap" {
  lines = "0 switch a, 1 enter f, 2 exit f, 5 lost, 5 switch a, 6 enter f, 7 exit f"
  expect spans(lines, Settings { brief: 10 }) == [
    "summary task:a 1 2 1 1 1 0 - f",
    "gap cpu 2 5 3 - - - - -",
    "summary task:a 6 7 1 1 1 0 - f",
  ]
}

test "a trace can begin and end with lost events" {
  expect thin("5 lost 1, 9 lost 2") == ["gap cpu 5 5 0 - 1 - - -", "gap cpu 5 9 4 - 2 - - -"]
}

test "a call whose entry was lost still covers its task's missed deadline" {
  expect spans("0 switch a, 10 lost, 10 switch b, 20 miss a, 30 switch a, 31 exit f", Settings {
    brief: 10,
  })
    == [
      "gap cpu 0 10 10 - - - - -",
      "miss task:a 20 20 - - - - - -",
      "call task:a 10 31 1 1 1 - start f",
    ]
}

test "a late task's open calls are kept on the unknown track, even with the narrowest window" {
  expect spans("1 enter f, 2 enter g, 2 miss a, 2 exit g, 3 exit f, 4 switch a", Settings {
    brief: 10,
  })
    == [
      "miss task:a 2 2 - - - - - -",
      "call unknown 2 2 0 0 1 - - g",
      "call unknown 1 3 2 2 1 - - f",
    ]

  expect spans("0 switch a, 5 lost, 6 enter f, 7 miss a, 8 exit f, 9 switch a", Settings {
    brief: 10,
  }) == ["gap cpu 0 5 5 - - - - -", "miss task:a 7 7 - - - - - -", "call unknown 6 8 2 2 1 - - f"]
}

test "nothing is folded across an edge, and empty slices have no rows" {
  lines = "0 switch a, 1 enter f, 3 exit f, 7 enter f, 10 exit f, 10 enter f, 10 exit f, "
    + "10 enter g, 12 exit g, 17 enter outer, 18 enter f, 19 exit f, 21 enter f, 22 exit f, "
    + "23 exit outer, 24 enter g, 25 exit g, 9000000000001 enter g, 9000000000002 exit g, "
    + "9000000000009 enter f, 9000000000011 exit f"
  expect thin(lines, Settings { brief: 100, slice: 10 }) == [
    "summary task:a 1 10 5 5 3 0 - f",
    "summary task:a 10 12 2 2 1 0 - g",
    "summary task:a 18 19 1 1 1 0 - f",
    "summary task:a 21 22 1 1 1 0 - f",
    "call task:a 17 23 6 4 1 - - outer",
    "summary task:a 24 25 1 1 1 0 - g",
    "summary task:a 9000000000001 9000000000002 1 1 1 0 - g",
    "call task:a 9000000000009 9000000000011 2 2 1 - - f",
    "turn cpu 0 9000000000011 9000000000011 - - - - task:a",
    "total task:a - - 9000000000011 8999999999994 - - - -",
  ]
}

test "a call that begins a new run is still folded, with its callees" {
  lines = "0 switch a, 1 enter f, 2 exit f, 10 enter g, 10 enter h, 11 exit h, 12 enter h, "
    + "13 exit h, 14 exit g"
  expect spans(lines, Settings { brief: 100, slice: 10 })
    == ["summary task:a 1 2 1 1 1 0 - f", "summary task:a 10 14 4 4 1 2 - g"]
}

test "an interrupt of no length on an edge only joins a run from the slice that ends there" {
  lines = "1 irq x, 2 iret x, 10 irq x, 10 iret x, 20 irq x, 20 iret x, 21 irq x, 22 iret x, "
    + "29 irq x, 31 iret x"
  expect spans(lines, Settings { brief: 100, slice: 10 }) == [
    "summary irq:x 1 10 1 1 2 0 - irq:x",
    "summary irq:x 20 22 1 1 2 0 - irq:x",
    "call irq:x 29 31 2 2 1 - - irq:x",
  ]
}

test "an edge beyond the largest tick doesn't overflow" {
  most = Int.max_value()
  lines = "{most - 2} irq x, {most - 1} iret x, {most - 1} irq x, {most} iret x"
  expect spans(lines, Settings { brief: 10, slice: most - 1 }) == [
    "summary irq:x {most - 2} {most - 1} 1 1 1 0 - irq:x",
    "summary irq:x {most - 1} {most} 1 1 1 0 - irq:x",
  ]
}
