// Helpers for the tests that run the real main, on a simulated machine.
import server/scenarios { CommandResult, run_command }
import ./main
import ./viewer { rows_from_json }

pub fn with_tool(scene: fn()) {
  scenarios.run(
    main.main,
    autostart: false,
    files: [("in", "0 switch a\n5 enter f\n9 exit f\n")],
    scene,
  )
}

// Runs a trace whose lines are separated by commas, and returns the JSON's rows in order.
pub fn json_rows(options: Str, lines: Str) -> List<Text> {
  result = run_command("--format json {options}", input: lines.replace(",", "\n"))
  expect result.exit_code == 0
  rows_from_json(result.stdout)
}

// The same for the table.
pub fn table_rows(options: Str, lines: Str) -> List<Text> {
  result = run_command(options, input: lines.replace(",", "\n"))
  expect result.exit_code == 0
  result.stdout.lines()[1..].map(line => line.replace("\t", " "))
}

// Runs such a trace, and expects exactly the table that has these rows.
pub fn expect_table(options: Str, lines: Str, rows: [Text]) {
  expect run_command(options, input: lines.replace(", ", "\n") + "\n")
    == CommandResult { stdout: table_of(rows) }
}

// Takes rows that have spaces for tabs.
pub fn table_of(rows: [Text]) -> Text {
  header = "kind track start end ticks own count nested cut name\n"
  (header + rows.map(row => "{row}\n").join("")).replace(" ", "\t")
}
