// Missed deadlines, and the windows that the rolling buffer keeps around them.
// The columns are: kind track start end ticks own count nested cut name.
import ./helpers { spans, thin }
import ./settings { Settings }

test "calls that are open when their task misses a deadline are kept, even if it isn't running" {
  lines = "0 switch a, 1 enter f, 1 enter g, 2 switch b, 500 miss a, 900 switch a, 900 exit g, "
    + "901 exit f, 902 enter f, 903 exit f"
  expect spans(lines, Settings { brief: 10 }) == [
    "miss task:a 500 500 - - - - - -",
    "call task:a 1 900 1 1 1 - - g",
    "call task:a 1 901 2 1 1 - - f",
    "summary task:a 902 903 1 1 1 0 - f",
  ]
}

test "a call of no length is kept if the deadline is missed inside it" {
  expect spans("5 switch a, 5 enter f, 5 miss a, 5 exit f", Settings { brief: 10 })
    == ["miss task:a 5 5 - - - - - -", "call task:a 5 5 0 0 1 - - f"]
}

test "a task that never ran can miss a deadline" {
  expect thin("5 miss a") == ["miss task:a 5 5 - - - - - -", "total task:a - - 0 0 - - - -"]
}

test "every call that touches a missed deadline's window is kept, in any task" {
  lines = "0 switch b, 88 enter f, 89 exit f, 89 enter g, 90 exit g, 95 irq x, 96 iret x, "
    + "100 miss a, 105 enter h, 106 exit h, 106 enter f, 107 exit f"
  expect spans(lines, Settings { brief: 10, before: 10, after: 5 }) == [
    "summary task:b 88 89 1 1 1 0 - f",
    "call task:b 89 90 1 1 1 - - g",
    "call irq:x 95 96 1 1 1 - - irq:x",
    "miss task:a 100 100 - - - - - -",
    "call task:b 105 106 1 1 1 - - h",
    "summary task:b 106 107 1 1 1 0 - f",
  ]
}

test "a summary doesn't reach across a window" {
  lines = "0 switch b, 1 enter f, 2 exit f, 100 miss a, 200 enter f, 201 exit f"
  expect spans(lines, Settings { brief: 10, before: 10, after: 10 }) == [
    "miss task:a 100 100 - - - - - -",
    "summary task:b 1 2 1 1 1 0 - f",
    "summary task:b 200 201 1 1 1 0 - f",
  ]
}

test "the largest ticks and windows don't overflow" {
  most = Int.max_value()
  lines = "0 switch a, 0 enter f, 0 exit f, {most} miss a, {most} enter f, {most} exit f"
  expect spans(lines, Settings { brief: most, before: most, after: most }) == [
    "call task:a 0 0 0 0 1 - - f",
    "miss task:a {most} {most} - - - - - -",
    "call task:a {most} {most} 0 0 1 - - f",
  ]
}

test "a call whose entry was lost still covers its task's missed deadline" {
  expect spans("0 switch a, 10 lost, 10 switch b, 20 miss a, 30 switch a, 31 exit f", Settings {
    brief: 10,
  })
    == [
      "gap cpu 0 10 10 - - - - -",
      "miss task:a 20 20 - - - - - -",
      "call task:a 10 31 1 1 1 - start f",
    ]
}

test "a late task's open calls are kept on the unknown track, even with the narrowest window" {
  expect spans("1 enter f, 2 enter g, 2 miss a, 2 exit g, 3 exit f, 4 switch a", Settings {
    brief: 10,
  })
    == [
      "miss task:a 2 2 - - - - - -",
      "call unknown 2 2 0 0 1 - - g",
      "call unknown 1 3 2 2 1 - - f",
    ]

  expect spans("0 switch a, 5 lost, 6 enter f, 7 miss a, 8 exit f, 9 switch a", Settings {
    brief: 10,
  }) == ["gap cpu 0 5 5 - - - - -", "miss task:a 7 7 - - - - - -", "call unknown 6 8 2 2 1 - - f"]
}
