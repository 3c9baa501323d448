// Turns, and the runs that `--turns` folds them into.
// The columns are: kind track start end ticks own count nested cut name.
import ./helpers { thin }
import ./settings { Settings }

fn on_cpu(printed: [Text]) -> List<Text> { printed.filter(row => row.contains(" cpu ")) }

test "a run of brief turns is folded if that takes fewer rows, with the largest share first" {
  lines = "0 switch b, 2 switch a, 5 switch c, 14 switch a, 15 switch b, 17 switch idle, "
    + "27 switch a, 30 switch b, 33 switch a, 36 switch idle, 56 switch a, 57 switch a, "
    + "58 switch a, 59 switch b"
  expect thin(lines, Settings { turns: 10 }) == [
    "turns cpu 0 17 17 - 5 - - -",
    "share cpu 0 17 9 - 1 - - task:c",
    "share cpu 0 17 4 - 2 - - task:b",
    "share cpu 0 17 4 - 2 - - task:a",
    "turn cpu 17 27 10 - - - - task:idle",
    "turn cpu 27 30 3 - - - - task:a",
    "turn cpu 30 33 3 - - - - task:b",
    "turn cpu 33 36 3 - - - - task:a",
    "turn cpu 36 56 20 - - - - task:idle",
    "turns cpu 56 59 3 - 3 - - -",
    "share cpu 56 59 3 - 3 - - task:a",
    "turn cpu 59 59 0 - - - - task:b",
    "total task:b - - 7 7 - - - -",
    "total task:a - - 13 13 - - - -",
    "total task:c - - 9 9 - - - -",
    "total task:idle - - 30 30 - - - -",
  ]
}

test "a turn is brief by its ticks, which leave out interrupts" {
  lines = "0 switch a, 1 enter work, 2 irq timer, 32 iret timer, 35 switch b, 38 switch a, "
    + "42 switch b, 44 switch a, 45 exit work, 46 switch b"
  expect thin(lines, Settings { brief: 5, turns: 10 }) == [
    "call irq:timer 2 32 30 30 1 - - irq:timer",
    "call task:a 1 45 9 9 1 - - work",
    "turns cpu 0 46 16 - 5 - - -",
    "share cpu 0 46 11 - 3 - - task:a",
    "share cpu 0 46 5 - 2 - - task:b",
    "turn cpu 46 46 0 - - - - task:b",
    "total task:a - - 11 2 - - - -",
    "total irq:timer - - 30 0 - - - -",
    "total task:b - - 5 5 - - - -",
  ]
}

test "a turn that touches a missed deadline's window is kept, even just at an end" {
  lines = "0 switch a, 5 switch b, 10 switch a, 15 switch b, 20 switch a, 25 switch b, "
    + "30 switch a, 32 miss b, 35 switch b, 40 switch a, 45 switch b, 50 switch a, 55 switch b, "
    + "60 switch a"
  expect thin(lines, Settings { before: 7, after: 3, turns: 10 }) == [
    "turns cpu 0 20 20 - 4 - - -",
    "share cpu 0 20 10 - 2 - - task:a",
    "share cpu 0 20 10 - 2 - - task:b",
    "turn cpu 20 25 5 - - - - task:a",
    "turn cpu 25 30 5 - - - - task:b",
    "miss task:b 32 32 - - - - - -",
    "turn cpu 30 35 5 - - - - task:a",
    "turn cpu 35 40 5 - - - - task:b",
    "turns cpu 40 60 20 - 4 - - -",
    "share cpu 40 60 10 - 2 - - task:a",
    "share cpu 40 60 10 - 2 - - task:b",
    "turn cpu 60 60 0 - - - - task:a",
    "total task:a - - 30 30 - - - -",
    "total task:b - - 30 30 - - - -",
  ]
}

test "a turn that a gap ends is kept, and so is the unknown task's" {
  lines = "0 switch a, 1 switch b, 3 switch a, 4 switch b, 6 switch a, 7 switch b, 20 lost 9, "
    + "22 switch a, 23 switch b, 25 switch a, 26 switch b, 28 switch a"
  expect thin(lines, Settings { turns: 10 }) == [
    "turns cpu 0 7 7 - 5 - - -",
    "share cpu 0 7 4 - 2 - - task:b",
    "share cpu 0 7 3 - 3 - - task:a",
    "turn cpu 7 7 0 - - - - task:b",
    "gap cpu 7 20 13 - 9 - - -",
    "turn cpu 20 22 2 - - - - unknown",
    "turns cpu 22 28 6 - 4 - - -",
    "share cpu 22 28 4 - 2 - - task:b",
    "share cpu 22 28 2 - 2 - - task:a",
    "turn cpu 28 28 0 - - - - task:a",
    "total task:a - - 5 5 - - - -",
    "total task:b - - 8 8 - - - -",
    "total unknown - - 2 2 - - - -",
  ]
}

test "a run of turns ends at an edge, and a turn that crosses one is kept" {
  lines = "4 switch a, 8 switch b, 12 switch a, 16 switch b, 20 switch a, 26 switch b, "
    + "28 switch a, 34 switch b, 36 switch a, 43 switch b, 45 switch a, 47 switch b"
  expect thin(lines, Settings { turns: 10, slice: 20 }) == [
    "turns cpu 4 20 16 - 4 - - -",
    "share cpu 4 20 8 - 2 - - task:a",
    "share cpu 4 20 8 - 2 - - task:b",
    "turns cpu 20 36 16 - 4 - - -",
    "share cpu 20 36 12 - 2 - - task:a",
    "share cpu 20 36 4 - 2 - - task:b",
    "turn cpu 36 43 7 - - - - task:a",
    "turn cpu 43 45 2 - - - - task:b",
    "turn cpu 45 47 2 - - - - task:a",
    "turn cpu 47 47 0 - - - - task:b",
    "total task:a - - 29 29 - - - -",
    "total task:b - - 14 14 - - - -",
  ]
}

test "a turn of no length on an edge joins the run before it" {
  lines = "7 switch a, 8 switch a, 10 switch a, 10 switch b, 11 switch a"
  expect on_cpu(thin(lines, Settings { turns: 10, slice: 10 })) == [
    "turns cpu 7 10 3 - 3 - - -",
    "share cpu 7 10 3 - 3 - - task:a",
    "turn cpu 10 11 1 - - - - task:b",
    "turn cpu 11 11 0 - - - - task:a",
  ]
}
