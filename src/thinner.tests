// The columns are: kind track start end ticks own count nested cut name.
import ./helpers { thin }

test "an empty trace has no rows" { expect thin("").is_empty() }

test "a call's own time leaves out the calls that it made" {
  expect thin("0 switch a, 1 enter f, 3 enter g, 7 exit g, 15 exit f, 31 switch b") == [
    "call task:a 3 7 4 4 1 - - g",
    "call task:a 1 15 14 10 1 - - f",
    "turn cpu 0 31 31 - - - - task:a",
    "turn cpu 31 31 0 - - - - task:b",
    "total task:a - - 31 17 - - - -",
    "total task:b - - 0 0 - - - -",
  ]
}

test "each task has its own stack, and its time stops while it's switched out" {
  expect thin("0 switch a, 0 enter f, 2 switch b, 2 enter f, 10 switch a, 11 exit f") == [
    "turn cpu 0 2 2 - - - - task:a",
    "turn cpu 2 10 8 - - - - task:b",
    "call task:a 0 11 3 3 1 - - f",
    "turn cpu 10 11 1 - - - - task:a",
    "total task:a - - 3 0 - - - -",
    "call task:b 2 11 8 8 1 - end f",
    "total task:b - - 8 0 - - - -",
  ]
}

test "what comes before the first switch belongs to an unknown task" {
  expect thin("100 enter f, 104 switch a") == [
    "call unknown 100 104 4 4 1 - end f",
    "turn cpu 100 104 4 - - - - unknown",
    "turn cpu 104 104 0 - - - - task:a",
    "total unknown - - 4 0 - - - -",
    "total task:a - - 0 0 - - - -",
  ]
}
