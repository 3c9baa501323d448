// The command's exit code and message when a run fails.
import server/scenarios { CommandResult, run_command, start_command }
import ./command { table_of, with_tool }

test "a damaged line is reported by its number" with scenarios {
  with_tool(() => {
    result = run_command("", input: "# A comment\n5 enter f\n4 exit f\n")
    expect result.exit_code == 1
    expect result.stderr == "thin-trace: line 3: the tick is earlier than the one before it\n"
  })
}

test "the JSON has the rows that were put out before a damaged line" with scenarios {
  input = "0 switch a\n10 enter outer\n10 enter inner\n500 exit inner\n500 exit outer\n"
    + "501 enter f\ndamaged\n"
  with_tool(() => {
    result = run_command("--format json --before 0", input: input)
    expect result.exit_code == 1
    expect result.stdout.lines() is [_, _, first, second]
      and first.contains(`"outer"`)
      and second.contains(`"inner"`)
  })
}

test "a missing file or a wrong option exits with 2" with scenarios {
  with_tool(() => {
    expect run_command("in").exit_code == 0
    expect run_command("x")
      == CommandResult { exit_code: 2, stderr: "thin-trace: \"x\": no such file or folder\n" }
    expect run_command(each("--nothing", "--brief -1", "--brief soon")).exit_code == 2
  })
}

test "a reader that goes away ends the tool with 141" with scenarios {
  with_tool(() => {
    process = start_command("in")
    process.close_output()
    expect process.wait_for_exit(1m) == 141
  })
}

test "the events that are still in the buffer at a damaged line get no rows" with scenarios {
  with_tool(() => {
    result = run_command("", input: "# a comment\n0 switch a\n5 enter f\n4 exit f\n9 miss a\n")
    expect result.exit_code == 1 and result.stdout == table_of([])
    expect result.stderr.contains("earlier")
  })
}

test "a file that can't be opened gives not even a header" with scenarios {
  with_tool(() => {
    result = run_command("absent.trace")
    expect result.exit_code == 2 and result.stdout.is_empty()
    expect result.stderr.contains("absent.trace")
  })
}
