// A track's stack, the calls that are cut, and the runs that brief calls make.
// The columns are: kind track start end ticks own count nested cut name.
import server/scenarios
import ./command { expect_table, with_tool }
import ./helpers { spans, thin }
import ./settings { Settings }

test "a call's own time leaves out the calls that it made" {
  expect thin("0 switch a, 1 enter f, 3 enter g, 7 exit g, 15 exit f, 31 switch b") == [
    "call task:a 3 7 4 4 1 - - g",
    "call task:a 1 15 14 10 1 - - f",
    "turn cpu 0 31 31 - - - - task:a",
    "turn cpu 31 31 0 - - - - task:b",
    "total task:a - - 31 17 - - - -",
    "total task:b - - 0 0 - - - -",
  ]
}

test "a call that began before the trace holds all that came since" {
  expect spans("10 switch a, 11 enter f, 13 exit f, 17 exit g, 25 exit main") == [
    "call task:a 11 13 2 2 1 - - f",
    "call task:a 10 17 7 5 1 - start g",
    "call task:a 10 25 15 8 1 - start main",
  ]
}

test "a long jump cuts off the calls that it leaves, up to the innermost of that name" {
  expect spans("0 switch a, 0 enter f, 1 enter f, 2 enter g, 3 enter h, 5 exit f, 9 exit f") == [
    "call task:a 3 5 2 2 1 - end h",
    "call task:a 2 5 3 1 1 - end g",
    "call task:a 1 5 4 1 1 - - f",
    "call task:a 0 9 9 5 1 - - f",
  ]
}

test "a stray exit inside a call leaves that call alone" {
  expect spans("0 switch a, 0 enter f, 1 enter g, 2 exit g, 3 exit g, 9 exit f") == [
    "call task:a 1 2 1 1 1 - - g",
    "call task:a 3 3 0 0 1 - start g",
    "call task:a 0 9 9 8 1 - - f",
  ]
}

test "a run of brief calls becomes one summary, and a long call ends the run" {
  lines = "0 switch a, 1 enter f, 3 exit f, 5 enter g, 6 enter h, 7 exit h, 14 exit g, "
    + "20 enter slow, 30 exit slow, 31 enter f, 32 exit f, 40 enter f, 42 exit f"
  expect spans(lines, Settings { brief: 10 }) == [
    "summary task:a 1 14 11 11 2 1 - -",
    "call task:a 20 30 10 10 1 - - slow",
    "summary task:a 31 42 3 3 2 0 - f",
  ]
}

test "a summary leaves out the time spent interrupted or switched out" {
  lines = "0 switch a, 0 enter f, 1 irq x, 501 iret x, 502 exit f, "
    + "503 enter f, 504 switch b, 900 switch a, 902 exit f"
  expect spans(lines, Settings { brief: 10 })
    == ["call irq:x 1 501 500 500 1 - - irq:x", "summary task:a 0 902 5 5 2 0 - f"]
}

test "brief interrupts are folded too" {
  expect spans("0 irq x, 2 iret x, 100 irq x, 103 iret x", Settings { brief: 10 })
    == ["summary irq:x 0 103 5 5 2 0 - irq:x"]
}

test "a run never reaches into or out of a call that's kept" {
  lines = "0 switch a, 0 enter f, 1 exit f, 2 enter slow, 3 enter f, 4 exit f, 20 exit slow, "
    + "21 enter f, 22 exit f"
  expect spans(lines, Settings { brief: 10 }) == [
    "summary task:a 0 1 1 1 1 0 - f",
    "summary task:a 3 4 1 1 1 0 - f",
    "call task:a 2 20 18 17 1 - - slow",
    "summary task:a 21 22 1 1 1 0 - f",
  ]
}

test "a call that's cut is kept, and so are its callers" {
  expect spans("0 switch a, 0 enter f, 1 enter g, 2 exit f", Settings { brief: 10 })
    == ["call task:a 1 2 1 1 1 - end g", "call task:a 0 2 2 1 1 - - f"]
}

test "brief calls are still folded after a long jump and a stray exit" with scenarios {
  lines = "0 switch a, 0 enter f, 1 enter f, 2 enter g, 3 enter h, 5 exit f, 6 exit g, 7 enter h, "
    + "8 exit h, 9 exit f"
  with_tool(() => {
    expect_table("", lines, [
      "call task:a 3 5 2 2 1 - end h",
      "call task:a 2 5 3 1 1 - end g",
      "call task:a 1 5 4 1 1 - - f",
      "call task:a 6 6 0 0 1 - start g",
      "summary task:a 7 8 1 1 1 0 - h",
      "call task:a 0 9 9 4 1 - - f",
      "turn cpu 0 9 9 - - - - task:a",
      "total task:a - - 9 0 - - - -",
    ])
  })
}
