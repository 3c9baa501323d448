// The order of tied spans.
// The columns are: kind track start end ticks own count nested cut name.
import server/scenarios { run_command }
import ./cases { Case, text_of }
import ./command { json_rows, table_rows, with_tool }
import ./viewer { expect_right_callees }

test "of two tied calls, the JSON has the caller first, and the table the callee" with scenarios {
  lines = "0 switch a, 10 enter outer, 10 enter inner, 500 exit inner, 500 exit outer"
  outer = "call task:a 10 500 490 0 1 - - outer"
  inner = "call task:a 10 500 490 490 1 - - inner"
  (turn, total) = ("turn cpu 0 500 500 - - - - task:a", "total task:a - - 500 10 - - - -")
  with_tool(() => {
    expect json_rows("", lines) == [outer, inner, turn, total]
    expect table_rows("", lines) == [inner, outer, turn, total]
  })
}

test "in JSON, a summary follows its tied callers, and a longer caller stays put" with scenarios {
  lines = "0 switch a, 10 enter main, 10 enter outer, 10 enter inner, 10 enter log, 500 exit log, "
    + "500 exit inner, 500 exit outer, 510 exit main"
  with_tool(() => {
    expect json_rows("--fold log", lines) == [
      "call task:a 10 500 490 0 1 - - outer",
      "call task:a 10 500 490 0 1 - - inner",
      "summary task:a 10 500 490 490 1 0 - log",
      "call task:a 10 510 500 10 1 - - main",
      "turn cpu 0 510 510 - - - - task:a",
      "total task:a - - 510 10 - - - -",
    ]
  })
}

test "in JSON, the rows between two tied calls stay put" with scenarios {
  lines = "0 switch a, 10 enter outer, 10 enter inner, 500 exit inner, 500 switch b, 500 miss a, "
    + "500 switch a, 500 exit outer"
  with_tool(() => {
    expect json_rows("", lines) == [
      "call task:a 10 500 490 0 1 - - outer",
      "turn cpu 0 500 500 - - - - task:a",
      "miss task:a 500 500 - - - - - -",
      "turn cpu 500 500 0 - - - - task:b",
      "call task:a 10 500 490 490 1 - - inner",
      "turn cpu 500 500 0 - - - - task:a",
      "total task:a - - 500 10 - - - -",
      "total task:b - - 0 0 - - - -",
    ]
  })
}

test "in JSON, spans of no length stay put" with scenarios {
  lines = "0 switch a, 10 enter outer, 10 enter inner, 10 exit inner, 10 exit outer, "
    + "10 enter next, 10 exit next"
  with_tool(() => {
    expect json_rows("--brief 0", lines) == [
      "call task:a 10 10 0 0 1 - - inner",
      "call task:a 10 10 0 0 1 - - outer",
      "call task:a 10 10 0 0 1 - - next",
      "turn cpu 0 10 10 - - - - task:a",
      "total task:a - - 10 10 - - - -",
    ]
  })
}

test "in JSON, an interrupt comes before a tied call inside it" with scenarios {
  lines = "0 switch a, 10 enter f, 10 irq x, 10 enter g, 200 exit g, 200 iret x, 200 exit f"
  with_tool(() => {
    expect json_rows("", lines) == [
      "call irq:x 10 200 190 0 1 - - irq:x",
      "call irq:x 10 200 190 190 1 - - g",
      "turn cpu 0 200 10 - - - - task:a",
      "summary task:a 10 200 0 0 1 0 - f",
      "total task:a - - 10 10 - - - -",
      "total irq:x - - 190 0 - - - -",
    ]
  })
}

test "in JSON, a cut call comes before a tied call inside it" with scenarios {
  lines = "0 switch a, 10 enter outer, 10 enter inner, 200 exit inner, 300 lost 2, 300 switch a, "
    + "300 enter inner, 450 exit inner, 450 exit outer"
  with_tool(() => {
    expect json_rows("", lines) == [
      "call task:a 10 200 190 0 1 - end outer",
      "turn cpu 0 200 200 - - - - task:a",
      "call task:a 10 200 190 190 1 - - inner",
      "gap cpu 200 300 100 - 2 - - -",
      "call task:a 300 450 150 0 1 - start outer",
      "call task:a 300 450 150 150 1 - - inner",
      "turn cpu 300 450 150 - - - - task:a",
      "total task:a - - 350 10 - - - -",
    ]
  })
}

test "with a coarse clock, a viewer finds each call's own callees" (case: Case) with scenarios {
  input = text_of(case.coarse_lines(), "\n")
  with_tool(() => {
    expect_right_callees(
      run_command("--format json {case.settings().arguments()}", input: input).stdout
    )
  })
}
