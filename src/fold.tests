// Which calls `--fold` folds.
// The columns are: kind track start end ticks own count nested cut name.
import ./helpers { spans, thin }
import ./settings { Settings }

test "named calls make runs with one another and with brief neighbors" {
  lines = "0 switch a, 1 enter poll, 5 enter read, 55 exit read, 61 exit poll, 62 enter poll, "
    + "92 exit poll, 100 enter read, 150 exit read, 151 enter f, 153 exit f, 154 enter poll, "
    + "194 exit poll"
  expect thin(lines, Settings { brief: 10, fold: ["poll"] }) == [
    "summary task:a 1 92 90 90 2 1 - poll",
    "call task:a 100 150 50 50 1 - - read",
    "turn cpu 0 194 194 - - - - task:a",
    "summary task:a 151 194 42 42 2 0 - -",
    "total task:a - - 194 12 - - - -",
  ]
}

test "a named call may be recursive, and its caller is judged by its whole running time" {
  lines = "0 switch a, 1 enter step, 3 enter poll, 43 exit poll, 44 enter poll, 46 enter poll, "
    + "66 exit poll, 67 enter read, 97 exit read, 98 exit poll, 99 enter read, 119 exit read, "
    + "120 exit step"
  expect thin(lines, Settings { brief: 10, fold: ["poll"] }) == [
    "summary task:a 3 98 94 94 2 2 - poll",
    "call task:a 99 119 20 20 1 - - read",
    "call task:a 1 120 119 5 1 - - step",
    "turn cpu 0 120 120 - - - - task:a",
    "total task:a - - 120 1 - - - -",
  ]
}

test "other tasks and interrupts aren't inside a named call" {
  lines = "0 switch a, 1 enter poll, 21 irq timer, 22 enter read, 42 exit read, 43 iret timer, "
    + "45 switch b, 46 enter read, 76 exit read, 80 switch a, 81 enter read, 101 exit read, "
    + "102 exit poll"
  expect thin(lines, Settings { brief: 10, fold: ["poll"] }) == [
    "call irq:timer 22 42 20 20 1 - - read",
    "call irq:timer 21 43 22 2 1 - - irq:timer",
    "turn cpu 0 45 23 - - - - task:a",
    "call task:b 46 76 30 30 1 - - read",
    "turn cpu 45 80 35 - - - - task:b",
    "turn cpu 80 102 22 - - - - task:a",
    "summary task:a 1 102 44 44 1 1 - poll",
    "total task:a - - 45 1 - - - -",
    "total irq:timer - - 22 0 - - - -",
    "total task:b - - 35 5 - - - -",
  ]
}

test "a name matches a function on any track, but never a task or an interrupt" {
  lines = "0 switch can, 1 enter work, 31 exit work, 40 irq can, 41 enter can, 71 exit can, "
    + "72 enter work, 92 exit work, 93 iret can"
  expect thin(lines, Settings { brief: 10, fold: ["can", each("can", "irq:can", "task:can")] }) == [
    "call task:can 1 31 30 30 1 - - work",
    "summary irq:can 41 71 30 30 1 0 - can",
    "call irq:can 72 92 20 20 1 - - work",
    "call irq:can 40 93 53 3 1 - - irq:can",
    "turn cpu 0 93 40 - - - - task:can",
    "total task:can - - 40 10 - - - -",
    "total irq:can - - 53 0 - - - -",
  ]
}

test "a named call that's cut is kept, and only calls after its entry are inside it" {
  lines = "0 switch a, 1 enter read, 21 exit read, 22 exit poll, 30 enter poll, 31 enter read, "
    + "51 exit read, 52 enter read, 82 exit read"
  expect thin(lines, Settings { brief: 10, fold: ["poll"] }) == [
    "call task:a 1 21 20 20 1 - - read",
    "call task:a 0 22 22 2 1 - start poll",
    "turn cpu 0 82 82 - - - - task:a",
    "summary task:a 31 82 50 50 2 0 - read",
    "call task:a 30 82 52 2 1 - end poll",
    "total task:a - - 82 8 - - - -",
  ]
}

test "a stray exit keeps the named call around it, whose other calls are still folded" {
  lines = "0 enter poll, 1 enter f, 2 exit f, 3 exit g, 4 enter f, 5 exit f, 6 exit poll"
  expect spans(lines, Settings { fold: ["poll"] }) == [
    "summary unknown 1 2 1 1 1 0 - f",
    "call unknown 3 3 0 0 1 - start g",
    "summary unknown 4 5 1 1 1 0 - f",
    "call unknown 0 6 6 4 1 - - poll",
  ]
}

test "nothing is inside a named call once it has been cut off" {
  earlier = each(
    "0 enter main, 1 enter poll, 2 exit main",
    "0 switch a, 1 enter poll, 2 lost, 2 switch a",
    "0 irq x, 1 enter poll, 2 irq x",
    "0 irq x, 1 enter poll, 2 iret x, 2 irq x",
  )

  printed = spans("{earlier}, 3 enter f, 4 exit f", Settings { fold: ["poll"] })
  expect printed.any(row => row.starts_with("call ") and row.ends_with(" 3 4 1 1 1 - - f"))
}

test "a named call, or one inside it, is kept if it touches a missed deadline's window" {
  lines = "0 switch a, 0 enter poll, 20 exit poll, 20 enter poll, 21 enter read, 41 exit read, "
    + "42 enter read, 62 exit read, 65 miss a, 70 enter read, 90 exit read, 91 exit poll, "
    + "92 enter poll, 112 exit poll"
  expect spans(lines, Settings { brief: 10, before: 3, after: 4, fold: ["poll"] }) == [
    "summary task:a 0 20 20 20 1 0 - poll",
    "summary task:a 21 41 20 20 1 0 - read",
    "call task:a 42 62 20 20 1 - - read",
    "miss task:a 65 65 - - - - - -",
    "summary task:a 70 90 20 20 1 0 - read",
    "call task:a 20 91 71 11 1 - - poll",
    "summary task:a 92 112 20 20 1 0 - poll",
  ]
}

test "a named call, or one inside it, is kept if it crosses an edge" {
  lines = "0 switch a, 0 enter poll, 1 enter read, 41 exit read, 42 enter read, 62 exit read, "
    + "70 enter read, 90 exit read, 91 exit poll, 92 enter poll, 100 exit poll, 100 enter poll, "
    + "150 exit poll"
  expect spans(lines, Settings { slice: 50, fold: ["poll"] }) == [
    "summary task:a 1 41 40 40 1 0 - read",
    "call task:a 42 62 20 20 1 - - read",
    "summary task:a 70 90 20 20 1 0 - read",
    "call task:a 0 91 91 11 1 - - poll",
    "summary task:a 92 100 8 8 1 0 - poll",
    "summary task:a 100 150 50 50 1 0 - poll",
  ]
}
