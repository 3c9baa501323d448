// Reading the trace from FILE or standard input.
import sim
import server/scenarios { CommandResult, run_command, write_file }
import ./command { with_tool }

test "a file and standard input give the same table" with scenarios {
  expected = """
    kind\ttrack\tstart\tend\tticks\town\tcount\tnested\tcut\tname
    turn\tcpu\t0\t9\t9\t-\t-\t-\t-\ttask:a
    summary\ttask:a\t5\t9\t4\t4\t1\t0\t-\tf
    total\ttask:a\t-\t-\t9\t5\t-\t-\t-\t-

    """
  with_tool(() => {
    expect run_command(each("in", "-", ""), input: "0 switch a\r\n5 enter f\r\n9 exit f")
      == CommandResult { stdout: expected }
  })
}

// Whenever the change comes, the tool either thins one whole version of the file, or says so.
test "a file that changes never gives a mixed or partial answer" with scenarios {
  comment = "#".repeat(5000)  // With this, the file takes more than one read.
  original = "10 switch a\n{comment}\n20 switch a\n"
  changed: Text = each(
    original + "30 miss a\n",
    original.replace(" a", " b"),
    original.replace("0 ", "  "),  // A mixture with this one has a tick out of order.
    "10 switch b\n",
    "",
  )

  operation = each(1..=16)
  with_tool(() => {
    answers = [original, changed].map(text => run_command("", input: text))
    write_file("live", original)
    (result, change) = sim.pause_at_file_operation(
      operation,
      1m,
      () => run_command("live"),
      _ => write_file("live", changed),
    )

    if operation == 16 { expect change is none }  // So no operation was left out.
    if change is none {
      expect result == answers[0]
    } else if result != answers[1] {
      expect result.exit_code == 2 and not result.stdout.contains("total")
      expect result.stderr.contains("\"live\"") and result.stderr.contains("changed")
    }
  })
}

test "a trace may have comments, blanks, CR LF, spaced names and no last line end" with scenarios {
  input = "# from the board\r\n\r\n 0\tswitch  Tmr Svc \r\n5 enter café\r\n9 exit café\r\n"
    + "  # a note\r\n12 enter read sensor\r\n212 exit read sensor"
  expected = """
    kind\ttrack\tstart\tend\tticks\town\tcount\tnested\tcut\tname
    summary\ttask:Tmr Svc\t5\t9\t4\t4\t1\t0\t-\tcafé
    call\ttask:Tmr Svc\t12\t212\t200\t200\t1\t-\t-\tread sensor
    turn\tcpu\t0\t212\t212\t-\t-\t-\t-\ttask:Tmr Svc
    total\ttask:Tmr Svc\t-\t-\t212\t8\t-\t-\t-\t-

    """
  with_tool(() => {
    expect run_command("-", input: input) == CommandResult { stdout: expected }
  })
}
