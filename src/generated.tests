// Tries the thinner on generated traces, against the model and against the rules in NOTES.md.
import ./cases { Case, fixed_cases, text_of }
import ./helpers { thin }
import ./model { Line, Model }
import ./settings { Settings }

fn Case.thinned(self) -> List<Text> { thin(@text(","), @settings()) }

// A row of the output, with 0 for a dash.
data Printed {
  kind: Text,
  track: Text,
  start: Int,
  end: Int,
  ticks: Int,
  own: Int,
  calls: Int,
  name: Text,
}

fn Case.printed(self) -> List<Printed> {
  @thinned().map(row => {
    cells = row.split(' ').list()
    numbers = cells.map(cell => cell.to_int() else 0)
    Printed {
      kind: cells[0],
      track: cells[1],
      start: numbers[2],
      end: numbers[3],
      ticks: numbers[4],
      own: numbers[5],
      calls: numbers[6] + numbers[7],
      name: cells[9],
    }
  })
}

test "the rows are the model's" (drawn: Case) {
  case = drawn.with_each_option()
  expect case.thinned().sorted() == case.model().rows()
}

// The proofs say nothing of a run that panics, as one would if a sum of ticks overflowed.
test "the rows are the model's when the ticks are huge" (drawn: Case) {
  case = drawn.with_each_option()
  longest = (case.lines().last()?.at else 0) + case.brief + case.before + case.after
  scale = Int.max_value() / (max(longest, max(case.turns, case.slice)) + 1)
  lines = case.lines().map(line => Line { ..line, at: line.at * scale })
  settings = case.settings().scaled(scale)
  expect thin(text_of(lines, ","), settings).sorted() == Model(lines, settings).rows()
}

test "thinning changes no track's ticks, and loses no call" (case: Case) {
  thinned = case.printed()
  whole = Case { ..case, brief: 0, named: 0 }.printed()
  for total in whole.filter(row => row.kind == "total") {
    rows = thinned.filter(row => row.track == total.track)
    expect rows.sum(row => row.own) == total.ticks
    expect rows.sum(row => row.calls)
      == whole.count(row => row.track == total.track and row.kind == "call")
  }
}

test "folding turns moves no other row, and puts each run where the next turn was" (case: Case) {
  var places = case.model().cpu_rows(), expected = List<Text>()
  for row in Case { ..case, turns: 0 }.thinned() {
    if row.contains(" cpu ") { expected.append(places.remove(0)) } else { expected.push(row) }
  }

  expect case.thinned() == expected
}

fn Case.totals_and_cpu_rows(self) -> List<Text> {
  @thinned().filter(row => row.starts_with("total ") or row.contains(" cpu "))
}

test "naming functions changes no total, and no row of the cpu track" (case: Case) {
  expect case.totals_and_cpu_rows() == Case { ..case, named: 0 }.totals_and_cpu_rows()
}

// Interrupts can't be named, so they're left out.
test "naming every function writes the same rows, in order, as if all were brief" (case: Case) {
  lines = text_of(case.lines().filter(line => line.word is not "irq" | "iret"), ",")
  expect thin(lines, Case { ..case, named: 3 }.settings())
    == thin(lines, Settings { ..case.settings(), brief: Int.max_value(), fold: [] })
}

test "a task's turns and shares add up to its ticks and its switches" (case: Case) {
  rows = case.printed()
  for total in rows.filter(row => row.kind == "total" and row.track.starts_with("task:")) {
    own = rows.filter(row => row.kind is "turn" | "share" and row.name == total.track)
    expect own.sum(row => row.ticks) == total.ticks
    expect own.sum(row => if row.kind == "turn" { 1 } else { row.calls })
      == case.lines().count(line => line.word == "switch" and "task:{line.name}" == total.track)
  }
}

test "every tick of the trace is in one total or one gap" (case: Case) {
  lines = case.lines()
  length = (lines.last()?.at else 0) - (lines.first()?.at else 0)
  expect case.printed().filter(row => row.kind is "total" | "gap").sum(row => row.ticks) == length
}

test "spans nest, and none reaches into a gap" (case: Case) {
  rows = case.printed().filter(row => row.kind is not "total" | "share")
  for i, later in rows {
    for earlier in rows[..i] {
      is_apart = earlier.end <= later.start or later.end <= earlier.start
      if earlier.kind == "gap" or later.kind == "gap" { expect is_apart }
      if earlier.track == later.track {
        expect earlier.end <= later.end
        expect is_apart or (later.kind == "call" and later.start <= earlier.start)
      }
    }
  }
}

test "nothing that's folded touches a missed deadline's window" (case: Case) {
  summaries = case.printed().filter(row => row.kind is "summary" | "turns")
  for miss in case.lines().filter(line => line.word == "miss") {
    expect summaries.all(row => row.end < miss.at - case.before or row.start > miss.at + case.after)
  }
}

test "nothing that's folded crosses an edge" (case: Case) {
  for row in case.printed().filter(row => row.kind is "summary" | "turns") {
    for tick in row.start + 1..row.end { expect case.slice == 0 or tick % case.slice != 0 }
  }
}

test "the generated traces have every kind of row" {
  rows = fixed_cases().flat_map(case => case.printed())
  for kind in ["call", "summary", "miss", "gap", "turn", "turns", "share", "total"] {
    expect rows.any(row => row.kind == kind)
  }

  expect rows.any(row => row.kind == "summary" and row.calls > 3)
}
