// The JSON's form.
import json
import server/scenarios { CommandResult, run_command }
import ./command { with_tool }

test "--format json writes every kind of row for a viewer" with scenarios {
  input = "0 switch x\n1 irq x\n2 iret x\n5 enter \"f\\\n6 miss x\n9 lost 2\n"
  expected = [
    `{"traceEvents":[`,
    `{"ph":"M","pid":1,"tid":1,"name":"thread_name","args":{"name":"cpu"}},`,
    `{"ph":"i","pid":1,"tid":3,"name":"MISSED DEADLINE","cat":"miss","ts":6,"s":"t","args":{}},`,
    `{"ph":"X","pid":1,"tid":1,"name":"task:x","cat":"turn","ts":0,"dur":6,"args":{"ticks":5}},`,
    `{"ph":"X","pid":1,"tid":3,"name":"\"f\\ (end not seen)","cat":"call","ts":5,"dur":1,`
      + `"args":{"ticks":1,"own":1}},`,
    `{"ph":"X","pid":1,"tid":4,"name":"1 brief call of irq:x","cat":"summary","ts":1,"dur":1,`
      + `"args":{"ticks":1,"count":1,"nested":0}},`,
    `{"ph":"X","pid":1,"tid":1,"name":"GAP: 2 events lost","cat":"gap","ts":6,"dur":3,"args":{}},`,
    `{"ph":"i","pid":1,"tid":3,"name":"total","cat":"total","ts":9,"s":"t",`
      + `"args":{"ticks":5,"own":4}},`,
    `{"ph":"M","pid":1,"tid":3,"name":"thread_name","args":{"name":"task:x"}},`,
    `{"ph":"i","pid":1,"tid":4,"name":"total","cat":"total","ts":9,"s":"t",`
      + `"args":{"ticks":1,"own":0}},`,
    `{"ph":"M","pid":1,"tid":4,"name":"thread_name","args":{"name":"irq:x"}}`,
    `]}`,
  ]

  with_tool(() => {
    stdout = run_command("--format json --before 0", input: input).stdout
    expect stdout == expected.join("\n") + "\n"
    _ = json.parse(stdout)
    _ = json.parse(run_command("--format json", input: "").stdout)
  })
}

test "in JSON, a run of turns is one span, with its shares as arguments" with scenarios {
  input = "0 switch a\n4 switch b\n8 switch a\n12 switch b\n16 switch a\n20 switch b\n"
  expected = [
    `{"traceEvents":[`,
    `{"ph":"M","pid":1,"tid":1,"name":"thread_name","args":{"name":"cpu"}},`,
    `{"ph":"X","pid":1,"tid":1,"name":"5 brief turns","cat":"turns","ts":0,"dur":20,`
      + `"args":{"ticks":20,"count":5,`
      + `"shares":{"task:a":{"ticks":12,"count":3},"task:b":{"ticks":8,"count":2}}}},`,
    `{"ph":"X","pid":1,"tid":1,"name":"task:b","cat":"turn","ts":20,"dur":0,"args":{"ticks":0}},`,
    `{"ph":"i","pid":1,"tid":3,"name":"total","cat":"total","ts":20,"s":"t",`
      + `"args":{"ticks":12,"own":12}},`,
    `{"ph":"M","pid":1,"tid":3,"name":"thread_name","args":{"name":"task:a"}},`,
    `{"ph":"i","pid":1,"tid":5,"name":"total","cat":"total","ts":20,"s":"t",`
      + `"args":{"ticks":8,"own":8}},`,
    `{"ph":"M","pid":1,"tid":5,"name":"thread_name","args":{"name":"task:b"}}`,
    `]}`,
  ]

  with_tool(() => {
    expect run_command("--turns 10 --format json", input: input)
      == CommandResult { stdout: expected.join("\n") + "\n" }

    quoted = run_command("--turns 10 --format json", input: input.replace(" a", ` "a\`)).stdout
    expect quoted.contains(`"shares":{"task:\"a\\":{`)
  })
}

test "the JSON has the unknown task, a gap with no count and a task that never ran" with scenarios {
  input = "100 enter boot\n104 switch a\n110 lost\n115 miss b\n"
  expected = [
    `{"traceEvents":[`,
    `{"ph":"M","pid":1,"tid":1,"name":"thread_name","args":{"name":"cpu"}},`,
    `{"ph":"X","pid":1,"tid":2,"name":"boot (end not seen)","cat":"call","ts":100,"dur":4,`
      + `"args":{"ticks":4,"own":4}},`,
    `{"ph":"X","pid":1,"tid":1,"name":"unknown","cat":"turn","ts":100,"dur":4,"args":{"ticks":4}},`,
    `{"ph":"X","pid":1,"tid":1,"name":"task:a","cat":"turn","ts":104,"dur":0,"args":{"ticks":0}},`,
    `{"ph":"X","pid":1,"tid":1,"name":"GAP: events lost","cat":"gap","ts":104,"dur":6,"args":{}},`,
    `{"ph":"i","pid":1,"tid":7,"name":"MISSED DEADLINE","cat":"miss","ts":115,"s":"t","args":{}},`,
    `{"ph":"X","pid":1,"tid":1,"name":"unknown","cat":"turn","ts":110,"dur":5,"args":{"ticks":5}},`,
    `{"ph":"i","pid":1,"tid":2,"name":"total","cat":"total","ts":115,"s":"t",`
      + `"args":{"ticks":9,"own":5}},`,
    `{"ph":"M","pid":1,"tid":2,"name":"thread_name","args":{"name":"unknown"}},`,
    `{"ph":"i","pid":1,"tid":5,"name":"total","cat":"total","ts":115,"s":"t",`
      + `"args":{"ticks":0,"own":0}},`,
    `{"ph":"M","pid":1,"tid":5,"name":"thread_name","args":{"name":"task:a"}},`,
    `{"ph":"i","pid":1,"tid":7,"name":"total","cat":"total","ts":115,"s":"t",`
      + `"args":{"ticks":0,"own":0}},`,
    `{"ph":"M","pid":1,"tid":7,"name":"thread_name","args":{"name":"task:b"}}`,
    `]}`,
  ]

  with_tool(() => {
    expect run_command("--format json", input: input)
      == CommandResult { stdout: expected.join("\n") + "\n" }
  })
}
