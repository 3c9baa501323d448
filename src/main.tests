// These tests run the real main on a simulated machine.
import json
import sim
import server/scenarios { CommandResult, run_command, start_command, write_file }
import ./cases { Case, fixed_cases, text_of }
import ./model { in_json_order }
import ./viewer { expect_right_callees, rows_from_json }

fn with_tool(scene: fn()) {
  scenarios.run(main, autostart: false, files: [("in", "0 switch a\n5 enter f\n9 exit f\n")], scene)
}

test "a damaged line is reported by its number" with scenarios {
  with_tool(() => {
    result = run_command("", input: "# A comment\n5 enter f\n4 exit f\n")
    expect result.exit_code == 1
    expect result.stderr == "thin-trace: line 3: the tick is earlier than the one before it\n"
  })
}

test "a missing file or a wrong option exits with 2" with scenarios {
  with_tool(() => {
    expect run_command("in").exit_code == 0
    expect run_command("x")
      == CommandResult { exit_code: 2, stderr: "thin-trace: \"x\": no such file or folder\n" }
    expect run_command(each("--nothing", "--brief -1", "--brief soon")).exit_code == 2
  })
}

test "a length of time has to be a whole number of ticks" with scenarios {
  option = each("--brief", "--turns", "--slice")
  value = each("-1", "soon", "1.5", "9223372036854775808")
  with_tool(() => {
    result = run_command("{option} {value}", input: "0 switch a\n")
    expect result.exit_code == 2 and result.stdout.is_empty() and result.stderr.contains(option)
  })
}

test "a file and standard input give the same table" with scenarios {
  expected = """
    kind\ttrack\tstart\tend\tticks\town\tcount\tnested\tcut\tname
    turn\tcpu\t0\t9\t9\t-\t-\t-\t-\ttask:a
    summary\ttask:a\t5\t9\t4\t4\t1\t0\t-\tf
    total\ttask:a\t-\t-\t9\t5\t-\t-\t-\t-

    """
  with_tool(() => {
    expect run_command(each("in", "-", ""), input: "0 switch a\r\n5 enter f\r\n9 exit f")
      == CommandResult { stdout: expected }
  })
}

test "a reader that goes away ends the tool with 141" with scenarios {
  with_tool(() => {
    process = start_command("in")
    process.close_output()
    expect process.wait_for_exit(1m) == 141
  })
}

// Whenever the change comes, the tool either thins one whole version of the file, or says so.
test "a file that changes never gives a mixed or partial answer" with scenarios {
  comment = "#".repeat(5000)  // With this, the file takes more than one read.
  original = "10 switch a\n{comment}\n20 switch a\n"
  changed: Text = each(
    original + "30 miss a\n",
    original.replace(" a", " b"),
    original.replace("0 ", "  "),  // A mixture with this one has a tick out of order.
    "10 switch b\n",
    "",
  )

  operation = each(1..=16)
  with_tool(() => {
    answers = [original, changed].map(text => run_command("", input: text))
    write_file("live", original)
    (result, change) = sim.pause_at_file_operation(
      operation,
      1m,
      () => run_command("live"),
      _ => write_file("live", changed),
    )

    if operation == 16 { expect change is none }  // So no operation was left out.
    if change is none {
      expect result == answers[0]
    } else if result != answers[1] {
      expect result.exit_code == 2 and not result.stdout.contains("total")
      expect result.stderr.contains("\"live\"") and result.stderr.contains("changed")
    }
  })
}

test "--brief sets which calls are folded" with scenarios {
  with_tool(() => {
    expect run_command("in --brief 5").stdout.contains("summary\t")
    expect run_command("in --brief 4").stdout.contains("call\t")
  })
}

test "--fold takes whole names, with their case and spaces, even with --brief 0" with scenarios {
  input = "0 switch a\n1 enter log line\n2 enter put\n3 exit put\n4 exit log line\n5 enter poll\n"
    + "8 exit poll\n9 enter put\n10 exit put\n11 enter log\n12 exit log\n13 enter Poll\n"
    + "14 exit Poll\n15 enter poll_all\n16 exit poll_all\n"
  expected = """
    kind\ttrack\tstart\tend\tticks\town\tcount\tnested\tcut\tname
    summary\ttask:a\t1\t8\t6\t6\t2\t1\t-\t-
    call\ttask:a\t9\t10\t1\t1\t1\t-\t-\tput
    call\ttask:a\t11\t12\t1\t1\t1\t-\t-\tlog
    call\ttask:a\t13\t14\t1\t1\t1\t-\t-\tPoll
    call\ttask:a\t15\t16\t1\t1\t1\t-\t-\tpoll_all
    turn\tcpu\t0\t16\t16\t-\t-\t-\t-\ttask:a
    total\ttask:a\t-\t-\t16\t6\t-\t-\t-\t-

    """
  with_tool(() => {
    expect run_command("--brief 0 --fold 'log line' --fold poll", input: input)
      == CommandResult { stdout: expected }
  })
}

test "--fold can name any function that a trace can" with scenarios {
  name = each("café", "map<a, b>::get", "-[View draw]", "\u{10fe80}")

  // A real machine escapes the last of those in an argument, but the simulated one doesn't.
  argument = system.decode_file_name(name)
  with_tool(() => {
    result = run_command("--brief 0 '--fold={argument}'", input: "0 enter {name}\n1 exit {name}\n")
    expect result.stdout.contains("summary\tunknown\t0\t1\t1\t1\t1\t0\t-\t{name}\n")
  })
}

test "a name that's repeated or never called changes nothing, even in JSON" with scenarios {
  input = "0 switch a\n1 enter poll\n201 exit poll\n202 enter poll\n502 exit poll\n"
  expected = [
    `{"traceEvents":[`,
    `{"ph":"M","pid":1,"tid":1,"name":"thread_name","args":{"name":"cpu"}},`,
    `{"ph":"X","pid":1,"tid":1,"name":"task:a","cat":"turn","ts":0,"dur":502,`
      + `"args":{"ticks":502}},`,
    `{"ph":"X","pid":1,"tid":3,"name":"2 brief calls of poll","cat":"summary","ts":1,"dur":501,`
      + `"args":{"ticks":500,"count":2,"nested":0}},`,
    `{"ph":"i","pid":1,"tid":3,"name":"total","cat":"total","ts":502,"s":"t",`
      + `"args":{"ticks":502,"own":2}},`,
    `{"ph":"M","pid":1,"tid":3,"name":"thread_name","args":{"name":"task:a"}}`,
    `]}`,
  ]

  options = each("--fold poll", "--fold absent --fold poll --fold poll")
  with_tool(() => {
    expect run_command("{options} --format json", input: input)
      == CommandResult { stdout: expected.join("\n") + "\n" }
  })
}

test "--fold needs a name" with scenarios {
  options = each("--fold", "--fold ''", "--fold=", "--fold f --fold ''", "--fold --brief 5")
  with_tool(() => {
    result = run_command(options, input: "0 switch a\n")
    expect result.exit_code == 2 and result.stdout.is_empty() and result.stderr.contains("--fold")
  })
}

test "--before and --after set the window around a missed deadline" with scenarios {
  input = "0 switch a\n0 enter f\n1 exit f\n4 miss a\n9 enter g\n9 exit g\n"
  with_tool(() => {
    early = run_command("--before 3 --after 4", input: input).stdout
    expect early.contains("call\ttask:a\t0\t") and early.contains("summary\ttask:a\t9\t")
    late = run_command("--before 2 --after 5", input: input).stdout
    expect late.contains("summary\ttask:a\t0\t") and late.contains("call\ttask:a\t9\t")
  })
}

test "--format json writes every kind of row for a viewer" with scenarios {
  input = "0 switch x\n1 irq x\n2 iret x\n5 enter \"f\\\n6 miss x\n9 lost 2\n"
  expected = [
    `{"traceEvents":[`,
    `{"ph":"M","pid":1,"tid":1,"name":"thread_name","args":{"name":"cpu"}},`,
    `{"ph":"i","pid":1,"tid":3,"name":"MISSED DEADLINE","cat":"miss","ts":6,"s":"t","args":{}},`,
    `{"ph":"X","pid":1,"tid":1,"name":"task:x","cat":"turn","ts":0,"dur":6,"args":{"ticks":5}},`,
    `{"ph":"X","pid":1,"tid":3,"name":"\"f\\ (end not seen)","cat":"call","ts":5,"dur":1,`
      + `"args":{"ticks":1,"own":1}},`,
    `{"ph":"X","pid":1,"tid":4,"name":"1 brief call of irq:x","cat":"summary","ts":1,"dur":1,`
      + `"args":{"ticks":1,"count":1,"nested":0}},`,
    `{"ph":"X","pid":1,"tid":1,"name":"GAP: 2 events lost","cat":"gap","ts":6,"dur":3,"args":{}},`,
    `{"ph":"i","pid":1,"tid":3,"name":"total","cat":"total","ts":9,"s":"t",`
      + `"args":{"ticks":5,"own":4}},`,
    `{"ph":"M","pid":1,"tid":3,"name":"thread_name","args":{"name":"task:x"}},`,
    `{"ph":"i","pid":1,"tid":4,"name":"total","cat":"total","ts":9,"s":"t",`
      + `"args":{"ticks":1,"own":0}},`,
    `{"ph":"M","pid":1,"tid":4,"name":"thread_name","args":{"name":"irq:x"}}`,
    `]}`,
  ]

  with_tool(() => {
    stdout = run_command("--format json --before 0", input: input).stdout
    expect stdout == expected.join("\n") + "\n"
    _ = json.parse(stdout)
    _ = json.parse(run_command("--format json", input: "").stdout)
  })
}

test "in JSON, a run of turns is one span, with its shares as arguments" with scenarios {
  input = "0 switch a\n4 switch b\n8 switch a\n12 switch b\n16 switch a\n20 switch b\n"
  expected = [
    `{"traceEvents":[`,
    `{"ph":"M","pid":1,"tid":1,"name":"thread_name","args":{"name":"cpu"}},`,
    `{"ph":"X","pid":1,"tid":1,"name":"5 brief turns","cat":"turns","ts":0,"dur":20,`
      + `"args":{"ticks":20,"count":5,`
      + `"shares":{"task:a":{"ticks":12,"count":3},"task:b":{"ticks":8,"count":2}}}},`,
    `{"ph":"X","pid":1,"tid":1,"name":"task:b","cat":"turn","ts":20,"dur":0,"args":{"ticks":0}},`,
    `{"ph":"i","pid":1,"tid":3,"name":"total","cat":"total","ts":20,"s":"t",`
      + `"args":{"ticks":12,"own":12}},`,
    `{"ph":"M","pid":1,"tid":3,"name":"thread_name","args":{"name":"task:a"}},`,
    `{"ph":"i","pid":1,"tid":5,"name":"total","cat":"total","ts":20,"s":"t",`
      + `"args":{"ticks":8,"own":8}},`,
    `{"ph":"M","pid":1,"tid":5,"name":"thread_name","args":{"name":"task:b"}}`,
    `]}`,
  ]

  with_tool(() => {
    expect run_command("--turns 10 --format json", input: input)
      == CommandResult { stdout: expected.join("\n") + "\n" }

    quoted = run_command("--turns 10 --format json", input: input.replace(" a", ` "a\`)).stdout
    expect quoted.contains(`"shares":{"task:\"a\\":{`)
  })
}

// Runs a trace whose lines are separated by commas, and returns the JSON's rows in order.
fn json_rows(options: Str, lines: Str) -> List<Text> {
  result = run_command("--format json {options}", input: lines.replace(",", "\n"))
  expect result.exit_code == 0
  rows_from_json(result.stdout)
}

// The same for the table.
fn table_rows(options: Str, lines: Str) -> List<Text> {
  result = run_command(options, input: lines.replace(",", "\n"))
  expect result.exit_code == 0
  result.stdout.lines()[1..].map(line => line.replace("\t", " "))
}

test "the table has no quoting" with scenarios {
  with_tool(() => {
    expect table_rows("", `0 switch a, 10 enter "x, 500 exit "x, 600 miss a`) == [
      `call task:a 10 500 490 490 1 - - "x`,
      "miss task:a 600 600 - - - - - -",
      "turn cpu 0 600 600 - - - - task:a",
      "total task:a - - 600 110 - - - -",
    ]
  })
}

test "of two tied calls, the JSON has the caller first, and the table the callee" with scenarios {
  lines = "0 switch a, 10 enter outer, 10 enter inner, 500 exit inner, 500 exit outer"
  outer = "call task:a 10 500 490 0 1 - - outer"
  inner = "call task:a 10 500 490 490 1 - - inner"
  (turn, total) = ("turn cpu 0 500 500 - - - - task:a", "total task:a - - 500 10 - - - -")
  with_tool(() => {
    expect json_rows("", lines) == [outer, inner, turn, total]
    expect table_rows("", lines) == [inner, outer, turn, total]
  })
}

test "in JSON, a summary follows its tied callers, and a longer caller stays put" with scenarios {
  lines = "0 switch a, 10 enter main, 10 enter outer, 10 enter inner, 10 enter log, 500 exit log, "
    + "500 exit inner, 500 exit outer, 510 exit main"
  with_tool(() => {
    expect json_rows("--fold log", lines) == [
      "call task:a 10 500 490 0 1 - - outer",
      "call task:a 10 500 490 0 1 - - inner",
      "summary task:a 10 500 490 490 1 0 - log",
      "call task:a 10 510 500 10 1 - - main",
      "turn cpu 0 510 510 - - - - task:a",
      "total task:a - - 510 10 - - - -",
    ]
  })
}

test "in JSON, the rows between two tied calls stay put" with scenarios {
  lines = "0 switch a, 10 enter outer, 10 enter inner, 500 exit inner, 500 switch b, 500 miss a, "
    + "500 switch a, 500 exit outer"
  with_tool(() => {
    expect json_rows("", lines) == [
      "call task:a 10 500 490 0 1 - - outer",
      "turn cpu 0 500 500 - - - - task:a",
      "miss task:a 500 500 - - - - - -",
      "turn cpu 500 500 0 - - - - task:b",
      "call task:a 10 500 490 490 1 - - inner",
      "turn cpu 500 500 0 - - - - task:a",
      "total task:a - - 500 10 - - - -",
      "total task:b - - 0 0 - - - -",
    ]
  })
}

test "in JSON, spans of no length stay put" with scenarios {
  lines = "0 switch a, 10 enter outer, 10 enter inner, 10 exit inner, 10 exit outer, "
    + "10 enter next, 10 exit next"
  with_tool(() => {
    expect json_rows("--brief 0", lines) == [
      "call task:a 10 10 0 0 1 - - inner",
      "call task:a 10 10 0 0 1 - - outer",
      "call task:a 10 10 0 0 1 - - next",
      "turn cpu 0 10 10 - - - - task:a",
      "total task:a - - 10 10 - - - -",
    ]
  })
}

test "in JSON, an interrupt comes before a tied call inside it" with scenarios {
  lines = "0 switch a, 10 enter f, 10 irq x, 10 enter g, 200 exit g, 200 iret x, 200 exit f"
  with_tool(() => {
    expect json_rows("", lines) == [
      "call irq:x 10 200 190 0 1 - - irq:x",
      "call irq:x 10 200 190 190 1 - - g",
      "turn cpu 0 200 10 - - - - task:a",
      "summary task:a 10 200 0 0 1 0 - f",
      "total task:a - - 10 10 - - - -",
      "total irq:x - - 190 0 - - - -",
    ]
  })
}

test "in JSON, a cut call comes before a tied call inside it" with scenarios {
  lines = "0 switch a, 10 enter outer, 10 enter inner, 200 exit inner, 300 lost 2, 300 switch a, "
    + "300 enter inner, 450 exit inner, 450 exit outer"
  with_tool(() => {
    expect json_rows("", lines) == [
      "call task:a 10 200 190 0 1 - end outer",
      "turn cpu 0 200 200 - - - - task:a",
      "call task:a 10 200 190 190 1 - - inner",
      "gap cpu 200 300 100 - 2 - - -",
      "call task:a 300 450 150 0 1 - start outer",
      "call task:a 300 450 150 150 1 - - inner",
      "turn cpu 300 450 150 - - - - task:a",
      "total task:a - - 350 10 - - - -",
    ]
  })
}

test "the JSON has the rows that were put out before a damaged line" with scenarios {
  input = "0 switch a\n10 enter outer\n10 enter inner\n500 exit inner\n500 exit outer\n"
    + "501 enter f\ndamaged\n"
  with_tool(() => {
    result = run_command("--format json --before 0", input: input)
    expect result.exit_code == 1
    expect result.stdout.lines() is [_, _, first, second]
      and first.contains(`"outer"`)
      and second.contains(`"inner"`)
  })
}

// Runs a trace in both formats, checks that they agree, and returns the table's rows.
fn rows_in_both_formats(options: Str, lines: Str) -> List<Text> {
  printed = table_rows(options, lines)
  expect json_rows(options, lines) == in_json_order(printed)
  printed
}

test "the table and the JSON both have the model's rows" (case: Case) with scenarios {
  expected = case.model().rows()
  with_tool(() => {
    expect rows_in_both_formats(case.settings().arguments(), case.text(",")).sorted() == expected
  })
}

test "with a coarse clock, the JSON moves just the tied spans" (case: Case) with scenarios {
  with_tool(() => {
    _ = rows_in_both_formats(case.settings().arguments(), text_of(case.coarse_lines(), ","))
  })
}

test "with a coarse clock, a viewer finds each call's own callees" (case: Case) with scenarios {
  input = text_of(case.coarse_lines(), "\n")
  with_tool(() => {
    expect_right_callees(
      run_command("--format json {case.settings().arguments()}", input: input).stdout
    )
  })
}

test "the table and the JSON agree on every form of row" with scenarios {
  // How each form begins and ends.
  forms = [
    ("call task:", " - - 1"),
    ("call irq:", " - - irq:1"),
    ("call ", " start 1"),
    ("call ", " end 1"),
    ("call unknown ", ""),
    ("summary ", " - 1"),
    ("summary ", " - -"),  // of mixed calls
    ("summary unknown ", ""),
    ("turn ", " unknown"),
    ("turns ", ""),
    ("share ", " task:1"),
    ("miss ", ""),
    ("gap ", " - 1 - - -"),
    ("gap ", " - 2 - - -"),
    ("gap ", " - - - - -"),  // with no count
    ("total unknown ", ""),
  ]

  with_tool(() => {
    printed = fixed_cases()
      .flat_map(case => rows_in_both_formats(case.settings().arguments(), case.text(",")))
    for (start, end) in forms {
      expect printed.any(row => row.starts_with(start) and row.ends_with(end))
    }
  })
}

const example: [u8] = embed "../examples/late.trace"

test "the README's example" with scenarios {
  with_tool(() => {
    table_text = run_command("--before 50", input: example).stdout.replace("\t", " ")
    expect table_text.lines()[1..] == [
      "turn cpu 0 302 277 - - - - task:control",
      "call task:logger 480 483 3 3 1 - - put_char",
      "summary task:control 12 54 12 12 3 0 - read_sensor",
      "miss task:control 500 500 - - - - - -",
      "turn cpu 302 520 218 - - - - task:logger",
      "call task:control 300 521 3 3 1 - - lock",
      "call task:control 10 530 277 262 1 - - step",
      "turn cpu 520 530 10 - - - - task:control",
      "summary irq:timer 20 45 25 25 1 0 - irq:timer",
      "gap cpu 530 900 370 - 14 - - -",
      "call task:logger 900 950 50 50 1 - start flush",
      "turn cpu 900 950 50 - - - - task:logger",
      "total task:control - - 287 10 - - - -",
      "total irq:timer - - 25 0 - - - -",
      "total task:logger - - 268 215 - - - -",
    ]
  })
}
