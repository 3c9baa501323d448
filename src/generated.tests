// Tries the thinner on generated traces, against the model and against the rules in NOTES.md.
import random
import ./helpers { thin }
import ./model { Line, Model }

type Few = Int where 0 <= it <= 12
type Length = Int where 0 <= it <= 150

// Out of every hundred lines, `damage` are of any kind at all, whether or not that makes sense.
data Case { seed: u64, length: Length, damage: Few, brief: Few, before: Few, after: Few }

const words: List<Text> = ["enter", "exit", "switch", "irq", "iret", "miss", "lost"]

fn Case.lines(self) -> List<Line> {
  var rng = random.new(@seed), lines = List<Line>(), at = rng.below(3)
  var task = "", interrupts = List<Text>(), stacks = Map<Text, List<Text>>()
  for _ in 0..@length {
    at += rng.below(3)
    name = "{1 + rng.below(3)}"  // This also does for a count of lost events.
    if rng.below(100) < @damage {
      lines.push(Line { at, word: words[rng.below(words.size)], name })
      continue
    }

    edit stack =
      stacks.get_or_insert(if interrupts.last() is some(irq) { "irq{irq}" } else { task }, [])
    roll = rng.below(100)
    if roll < 2 {
      lines.push(Line { at, word: "miss", name })
    } else if roll < 12 {
      task = name
      lines.push(Line { at, word: "switch", name })
    } else if roll < 18 and not interrupts.has(name) {
      interrupts.push(name)
      lines.push(Line { at, word: "irq", name })
    } else if roll >= 45 and stack.pop() is some(callee) {
      lines.push(Line { at, word: "exit", name: callee })
    } else if roll >= 45 and interrupts.pop() is some(irq) {
      lines.push(Line { at, word: "iret", name: irq })
    } else {
      stack.push(name)
      lines.push(Line { at, word: "enter", name })
    }
  }

  lines
}

fn Case.thinned(self) -> List<Text> {
  text = @lines().map(line => "{line.at} {line.word} {line.name}").join(",")
  thin(text, @brief, @before, @after)
}

// A row of the output, with 0 for a dash.
data Printed { kind: Text, track: Text, start: Int, end: Int, ticks: Int, own: Int, calls: Int }

fn Case.printed(self) -> List<Printed> {
  @thinned().map(row => {
    cells = row.split(' ').list()
    numbers = cells.map(cell => cell.to_int() else 0)
    Printed {
      kind: cells[0],
      track: cells[1],
      start: numbers[2],
      end: numbers[3],
      ticks: numbers[4],
      own: numbers[5],
      calls: numbers[6] + numbers[7],
    }
  })
}

test "the rows are the model's" (case: Case) {
  expect case.thinned().sorted() == Model(case.lines(), case.brief, case.before, case.after).rows()
}

test "thinning changes no track's ticks, and loses no call" (case: Case) {
  thinned = case.printed()
  whole = Case { ..case, brief: 0 }.printed()
  for total in whole.filter(row => row.kind == "total") {
    rows = thinned.filter(row => row.track == total.track)
    expect rows.sum(row => row.own) == total.ticks
    expect rows.sum(row => row.calls)
      == whole.count(row => row.track == total.track and row.kind == "call")
  }
}

test "every tick of the trace is in one total or one gap" (case: Case) {
  lines = case.lines()
  length = (lines.last()?.at else 0) - (lines.first()?.at else 0)
  expect case.printed().filter(row => row.kind is "total" | "gap").sum(row => row.ticks) == length
}

test "spans nest, and none reaches into a gap" (case: Case) {
  rows = case.printed().filter(row => row.kind != "total")
  for i, later in rows {
    for earlier in rows[..i] {
      is_apart = earlier.end <= later.start or later.end <= earlier.start
      if earlier.kind == "gap" or later.kind == "gap" { expect is_apart }
      if earlier.track == later.track {
        expect earlier.end <= later.end
        expect is_apart or (later.kind == "call" and later.start <= earlier.start)
      }
    }
  }
}

test "no summary touches a missed deadline's window" (case: Case) {
  summaries = case.printed().filter(row => row.kind == "summary")
  for miss in case.lines().filter(line => line.word == "miss") {
    expect summaries.all(row => row.end < miss.at - case.before or row.start > miss.at + case.after)
  }
}

test "the generated traces have every kind of row" {
  cases = List.filled_by(10, seed => Case {
    seed: u64(seed),
    length: 150,
    damage: 5,
    brief: 6,
    before: 3,
    after: 3,
  })

  rows = cases.flat_map(case => case.printed())
  for kind in ["call", "summary", "miss", "gap", "turn", "total"] {
    expect rows.any(row => row.kind == kind)
  }

  expect rows.any(row => row.kind == "summary" and row.calls > 3)
}
