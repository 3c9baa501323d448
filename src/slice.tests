// How the edges of `--slice` keep calls and divide their runs. Turns are in cpu_track.tests.
// The columns are: kind track start end ticks own count nested cut name.
import ./helpers { spans, thin }
import ./settings { Settings }

test "nothing is folded across an edge, and empty slices have no rows" {
  lines = "0 switch a, 1 enter f, 3 exit f, 7 enter f, 10 exit f, 10 enter f, 10 exit f, "
    + "10 enter g, 12 exit g, 17 enter outer, 18 enter f, 19 exit f, 21 enter f, 22 exit f, "
    + "23 exit outer, 24 enter g, 25 exit g, 9000000000001 enter g, 9000000000002 exit g, "
    + "9000000000009 enter f, 9000000000011 exit f"
  expect thin(lines, Settings { brief: 100, slice: 10 }) == [
    "summary task:a 1 10 5 5 3 0 - f",
    "summary task:a 10 12 2 2 1 0 - g",
    "summary task:a 18 19 1 1 1 0 - f",
    "summary task:a 21 22 1 1 1 0 - f",
    "call task:a 17 23 6 4 1 - - outer",
    "summary task:a 24 25 1 1 1 0 - g",
    "summary task:a 9000000000001 9000000000002 1 1 1 0 - g",
    "call task:a 9000000000009 9000000000011 2 2 1 - - f",
    "turn cpu 0 9000000000011 9000000000011 - - - - task:a",
    "total task:a - - 9000000000011 8999999999994 - - - -",
  ]
}

test "a call that begins a new run is still folded, with its callees" {
  lines = "0 switch a, 1 enter f, 2 exit f, 10 enter g, 10 enter h, 11 exit h, 12 enter h, "
    + "13 exit h, 14 exit g"
  expect spans(lines, Settings { brief: 100, slice: 10 })
    == ["summary task:a 1 2 1 1 1 0 - f", "summary task:a 10 14 4 4 1 2 - g"]
}

test "an interrupt of no length on an edge only joins a run from the slice that ends there" {
  lines = "1 irq x, 2 iret x, 10 irq x, 10 iret x, 20 irq x, 20 iret x, 21 irq x, 22 iret x, "
    + "29 irq x, 31 iret x"
  expect spans(lines, Settings { brief: 100, slice: 10 }) == [
    "summary irq:x 1 10 1 1 2 0 - irq:x",
    "summary irq:x 20 22 1 1 2 0 - irq:x",
    "call irq:x 29 31 2 2 1 - - irq:x",
  ]
}

test "an edge beyond the largest tick doesn't overflow" {
  most = Int.max_value()
  lines = "{most - 2} irq x, {most - 1} iret x, {most - 1} irq x, {most} iret x"
  expect spans(lines, Settings { brief: 10, slice: most - 1 }) == [
    "summary irq:x {most - 2} {most - 1} 1 1 1 0 - irq:x",
    "summary irq:x {most - 1} {most} 1 1 1 0 - irq:x",
  ]
}
