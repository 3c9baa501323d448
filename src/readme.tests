// The examples in README.md.
import server/scenarios { run_command }
import ./command { with_tool }

const example: [u8] = embed "../examples/late.trace"

test "the README's example" with scenarios {
  with_tool(() => {
    table_text = run_command("--before 50", input: example).stdout.replace("\t", " ")
    expect table_text.lines()[1..] == [
      "turn cpu 0 302 277 - - - - task:control",
      "call task:logger 480 483 3 3 1 - - put_char",
      "summary task:control 12 54 12 12 3 0 - read_sensor",
      "miss task:control 500 500 - - - - - -",
      "turn cpu 302 520 218 - - - - task:logger",
      "call task:control 300 521 3 3 1 - - lock",
      "call task:control 10 530 277 262 1 - - step",
      "turn cpu 520 530 10 - - - - task:control",
      "summary irq:timer 20 45 25 25 1 0 - irq:timer",
      "gap cpu 530 900 370 - 14 - - -",
      "call task:logger 900 950 50 50 1 - start flush",
      "turn cpu 900 950 50 - - - - task:logger",
      "total task:control - - 287 10 - - - -",
      "total irq:timer - - 25 0 - - - -",
      "total task:logger - - 268 215 - - - -",
    ]
  })
}

const busy: [u8] = embed "../examples/busy.trace"

test "the README's example for a viewer" with scenarios {
  with_tool(() => {
    expect busy_spans("") == 33
    expect busy_spans("--turns 200 --fold poll --slice 1000") == 7
  })
}

fn busy_spans(options: Str) -> Int {
  run_command("--format json {options}", input: busy).stdout.count(`"ph":"X"`)
}
