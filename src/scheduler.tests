// Which track gets each tick and call, across switches, interrupts and gaps.
// The columns are: kind track start end ticks own count nested cut name.
import server/scenarios
import ./command { expect_table, with_tool }
import ./helpers { spans, thin }
import ./settings { Settings }

test "an empty trace has no rows" { expect thin("").is_empty() }

test "each task has its own stack, and its time stops while it's switched out" {
  expect thin("0 switch a, 0 enter f, 2 switch b, 2 enter f, 10 switch a, 11 exit f") == [
    "turn cpu 0 2 2 - - - - task:a",
    "turn cpu 2 10 8 - - - - task:b",
    "call task:a 0 11 3 3 1 - - f",
    "turn cpu 10 11 1 - - - - task:a",
    "total task:a - - 3 0 - - - -",
    "call task:b 2 11 8 8 1 - end f",
    "total task:b - - 8 0 - - - -",
  ]
}

test "what comes before the first switch belongs to an unknown task" {
  expect thin("100 enter f, 104 switch a") == [
    "call unknown 100 104 4 4 1 - end f",
    "turn cpu 100 104 4 - - - - unknown",
    "turn cpu 104 104 0 - - - - task:a",
    "total unknown - - 4 0 - - - -",
    "total task:a - - 0 0 - - - -",
  ]
}

test "time spent interrupted goes to the interrupt, even in another interrupt" {
  lines = "0 switch a, 0 enter f, 1 irq uart, 2 enter g, 4 irq timer, 8 iret timer, 16 exit g, "
    + "32 iret uart, 64 exit f"
  expect thin(lines) == [
    "call irq:timer 4 8 4 4 1 - - irq:timer",
    "call irq:uart 2 16 10 10 1 - - g",
    "call irq:uart 1 32 27 17 1 - - irq:uart",
    "call task:a 0 64 33 33 1 - - f",
    "turn cpu 0 64 33 - - - - task:a",
    "total task:a - - 33 0 - - - -",
    "total irq:uart - - 27 0 - - - -",
    "total irq:timer - - 4 0 - - - -",
  ]
}

test "a switch inside an interrupt chooses the task that runs after it" {
  expect thin("0 switch a, 1 irq timer, 3 switch b, 7 iret timer, 15 switch a").last_items(3) == [
    "total task:a - - 1 1 - - - -",
    "total irq:timer - - 6 0 - - - -",
    "total task:b - - 8 8 - - - -",
  ]
}

test "an interrupt whose return is missing ends when it comes again, or when an outer one ends" {
  expect spans("0 irq x, 1 irq y, 3 irq x, 4 irq y, 9 iret x, 20 iret y") == [
    "call irq:y 1 3 2 2 1 - end irq:y",
    "call irq:x 0 3 1 1 1 - end irq:x",
    "call irq:y 4 9 5 5 1 - end irq:y",
    "call irq:x 3 9 1 1 1 - - irq:x",
    "call irq:y 20 20 0 0 1 - start irq:y",
  ]
}

test "a function that's named after its interrupt isn't mistaken for it" {
  expect spans("0 irq x, 1 exit x, 3 iret x")
    == ["call irq:x 1 1 0 0 1 - start x", "call irq:x 0 3 3 3 1 - - irq:x"]
}

test "a gap cuts off every call, and its ticks are nobody's" {
  lines = "0 switch a, 1 enter f, 3 irq x, 7 enter g, 100 lost 12, 108 switch a, 124 exit f"
  expect thin(lines, Settings { brief: 1000 }) == [
    "turn cpu 0 7 3 - - - - task:a",
    "call task:a 1 7 2 2 1 - end f",
    "call irq:x 7 7 0 0 1 - end g",
    "call irq:x 3 7 4 4 1 - end irq:x",
    "gap cpu 7 100 93 - 12 - - -",
    "turn cpu 100 108 8 - - - - unknown",
    "call task:a 100 124 16 16 1 - start f",
    "turn cpu 108 124 16 - - - - task:a",
    "total task:a - - 19 1 - - - -",
    "total irq:x - - 4 0 - - - -",
    "total unknown - - 8 8 - - - -",
  ]
}

test "a summary doesn't reach across a gap" {
  lines = "0 switch a, 1 enter f, 2 exit f, 5 lost, 5 switch a, 6 enter f, 7 exit f"
  expect spans(lines, Settings { brief: 10 }) == [
    "summary task:a 1 2 1 1 1 0 - f",
    "gap cpu 2 5 3 - - - - -",
    "summary task:a 6 7 1 1 1 0 - f",
  ]
}

test "a trace can begin and end with lost events" {
  expect thin("5 lost 1, 9 lost 2") == ["gap cpu 5 5 0 - 1 - - -", "gap cpu 5 9 4 - 2 - - -"]
}

test "of several brief interrupts, only a whole one is folded" with scenarios {
  lines = "0 switch a, 10 irq x, 11 irq y, 13 irq x, 14 switch b, 15 irq y, 19 iret x, 30 iret y"
  with_tool(() => {
    expect_table("", lines, [
      "call irq:y 11 13 2 2 1 - end irq:y",
      "call irq:x 10 13 1 1 1 - end irq:x",
      "turn cpu 0 14 10 - - - - task:a",
      "call irq:y 15 19 4 4 1 - end irq:y",
      "call irq:y 30 30 0 0 1 - start irq:y",
      "turn cpu 14 30 11 - - - - task:b",
      "total task:a - - 10 10 - - - -",
      "summary irq:x 13 19 2 2 1 0 - irq:x",
      "total irq:x - - 3 0 - - - -",
      "total irq:y - - 6 0 - - - -",
      "total task:b - - 11 11 - - - -",
    ])
  })
}
