// Compares the two formats with each other and with the model, on generated traces.
import server/scenarios
import ./cases { Case, fixed_cases, text_of }
import ./command { json_rows, table_rows, with_tool }
import ./model { in_json_order }

// Runs a trace in both formats, checks that they agree, and returns the table's rows.
fn rows_in_both_formats(options: Str, lines: Str) -> List<Text> {
  printed = table_rows(options, lines)
  expect json_rows(options, lines) == in_json_order(printed)
  printed
}

test "the table and the JSON both have the model's rows" (case: Case) with scenarios {
  expected = case.model().rows()
  with_tool(() => {
    expect rows_in_both_formats(case.settings().arguments(), case.text(",")).sorted() == expected
  })
}

test "with a coarse clock, the JSON moves just the tied spans" (case: Case) with scenarios {
  with_tool(() => {
    _ = rows_in_both_formats(case.settings().arguments(), text_of(case.coarse_lines(), ","))
  })
}

test "the table and the JSON agree on every form of row" with scenarios {
  // How each form begins and ends.
  forms = [
    ("call task:", " - - 1"),
    ("call irq:", " - - irq:1"),
    ("call ", " start 1"),
    ("call ", " end 1"),
    ("call unknown ", ""),
    ("summary ", " - 1"),
    ("summary ", " - -"),  // of mixed calls
    ("summary unknown ", ""),
    ("turn ", " unknown"),
    ("turns ", ""),
    ("share ", " task:1"),
    ("miss ", ""),
    ("gap ", " - 1 - - -"),
    ("gap ", " - 2 - - -"),
    ("gap ", " - - - - -"),  // with no count
    ("total unknown ", ""),
  ]

  with_tool(() => {
    printed = fixed_cases()
      .flat_map(case => rows_in_both_formats(case.settings().arguments(), case.text(",")))
    for (start, end) in forms {
      expect printed.any(row => row.starts_with(start) and row.ends_with(end))
    }
  })
}
