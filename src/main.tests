// The command's options.
import server/scenarios { CommandResult, run_command }
import ./command { expect_table, with_tool }

test "a length of time has to be a whole number of ticks" with scenarios {
  option = each("--brief", "--turns", "--slice")
  value = each("-1", "soon", "1.5", "9223372036854775808")
  with_tool(() => {
    result = run_command("{option} {value}", input: "0 switch a\n")
    expect result.exit_code == 2 and result.stdout.is_empty() and result.stderr.contains(option)
  })
}

test "--brief sets which calls are folded" with scenarios {
  with_tool(() => {
    expect run_command("in --brief 5").stdout.contains("summary\t")
    expect run_command("in --brief 4").stdout.contains("call\t")
  })
}

test "--fold takes whole names, with their case and spaces, even with --brief 0" with scenarios {
  input = "0 switch a\n1 enter log line\n2 enter put\n3 exit put\n4 exit log line\n5 enter poll\n"
    + "8 exit poll\n9 enter put\n10 exit put\n11 enter log\n12 exit log\n13 enter Poll\n"
    + "14 exit Poll\n15 enter poll_all\n16 exit poll_all\n"
  expected = """
    kind\ttrack\tstart\tend\tticks\town\tcount\tnested\tcut\tname
    summary\ttask:a\t1\t8\t6\t6\t2\t1\t-\t-
    call\ttask:a\t9\t10\t1\t1\t1\t-\t-\tput
    call\ttask:a\t11\t12\t1\t1\t1\t-\t-\tlog
    call\ttask:a\t13\t14\t1\t1\t1\t-\t-\tPoll
    call\ttask:a\t15\t16\t1\t1\t1\t-\t-\tpoll_all
    turn\tcpu\t0\t16\t16\t-\t-\t-\t-\ttask:a
    total\ttask:a\t-\t-\t16\t6\t-\t-\t-\t-

    """
  with_tool(() => {
    expect run_command("--brief 0 --fold 'log line' --fold poll", input: input)
      == CommandResult { stdout: expected }
  })
}

test "--fold can name any function that a trace can" with scenarios {
  name = each("café", "map<a, b>::get", "-[View draw]", "\u{10fe80}")

  // A real machine escapes the last of those in an argument, but the simulated one doesn't.
  argument = system.decode_file_name(name)
  with_tool(() => {
    result = run_command("--brief 0 '--fold={argument}'", input: "0 enter {name}\n1 exit {name}\n")
    expect result.stdout.contains("summary\tunknown\t0\t1\t1\t1\t1\t0\t-\t{name}\n")
  })
}

test "a name that's repeated or never called changes nothing, even in JSON" with scenarios {
  input = "0 switch a\n1 enter poll\n201 exit poll\n202 enter poll\n502 exit poll\n"
  expected = [
    `{"traceEvents":[`,
    `{"ph":"M","pid":1,"tid":1,"name":"thread_name","args":{"name":"cpu"}},`,
    `{"ph":"X","pid":1,"tid":1,"name":"task:a","cat":"turn","ts":0,"dur":502,`
      + `"args":{"ticks":502}},`,
    `{"ph":"X","pid":1,"tid":3,"name":"2 brief calls of poll","cat":"summary","ts":1,"dur":501,`
      + `"args":{"ticks":500,"count":2,"nested":0}},`,
    `{"ph":"i","pid":1,"tid":3,"name":"total","cat":"total","ts":502,"s":"t",`
      + `"args":{"ticks":502,"own":2}},`,
    `{"ph":"M","pid":1,"tid":3,"name":"thread_name","args":{"name":"task:a"}}`,
    `]}`,
  ]

  options = each("--fold poll", "--fold absent --fold poll --fold poll")
  with_tool(() => {
    expect run_command("{options} --format json", input: input)
      == CommandResult { stdout: expected.join("\n") + "\n" }
  })
}

test "--fold needs a name" with scenarios {
  options = each("--fold", "--fold ''", "--fold=", "--fold f --fold ''", "--fold --brief 5")
  with_tool(() => {
    result = run_command(options, input: "0 switch a\n")
    expect result.exit_code == 2 and result.stdout.is_empty() and result.stderr.contains("--fold")
  })
}

test "--before and --after set the window around a missed deadline" with scenarios {
  input = "0 switch a\n0 enter f\n1 exit f\n4 miss a\n9 enter g\n9 exit g\n"
  with_tool(() => {
    early = run_command("--before 3 --after 4", input: input).stdout
    expect early.contains("call\ttask:a\t0\t") and early.contains("summary\ttask:a\t9\t")
    late = run_command("--before 2 --after 5", input: input).stdout
    expect late.contains("summary\ttask:a\t0\t") and late.contains("call\ttask:a\t9\t")
  })
}

test "the window has both its ends, and keeps the calls of every task" with scenarios {
  lines = "0 switch a, 1 enter lock, 2 switch b, 88 enter f, 89 exit f, 89 enter g, 90 exit g, "
    + "100 miss a, 105 enter h, 106 exit h, 106 enter f, 107 exit f, 900 switch a, "
    + "901 exit lock"
  with_tool(() => {
    expect_table("--before 10 --after 5", lines, [
      "turn cpu 0 2 2 - - - - task:a",
      "summary task:b 88 89 1 1 1 0 - f",
      "call task:b 89 90 1 1 1 - - g",
      "miss task:a 100 100 - - - - - -",
      "call task:b 105 106 1 1 1 - - h",
      "turn cpu 2 900 898 - - - - task:b",
      "call task:a 1 901 2 2 1 - - lock",
      "turn cpu 900 901 1 - - - - task:a",
      "total task:a - - 3 1 - - - -",
      "summary task:b 106 107 1 1 1 0 - f",
      "total task:b - - 898 894 - - - -",
    ])
  })
}

test "--before and --after can be as large as a tick" with scenarios {
  most = Int.max_value()
  lines = "0 switch a, 0 enter f, 1 exit f, {most - 1} miss a, {most} enter g, {most} exit g"
  with_tool(() => {
    expect_table("--before {most} --after {most}", lines, [
      "call task:a 0 1 1 1 1 - - f",
      "miss task:a {most - 1} {most - 1} - - - - - -",
      "call task:a {most} {most} 0 0 1 - - g",
      "turn cpu 0 {most} {most} - - - - task:a",
      "total task:a - - {most} {most - 1} - - - -",
    ])
  })
}
