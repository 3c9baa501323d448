// A slow and plain thinner, which shares no code with the real one. It holds the whole trace, finds
// every call, and only then decides what to fold.
import ./settings { Settings }

// One line of a trace.
pub data Line { at: Int, word: Text, name: Text }

// `from` and `to` are the positions of the lines at which it begins and ends.
data Span { track: Text, name: Text, from: Int, to: Int = 0, cut: Text = "-" }

data Replay {
  task: Text = "unknown",
  interrupts: List<Text> = [],
  origin: Int = 0,
  tracks: List<Text> = [],
  open: List<Span> = [],
  calls: List<Span> = [],    // in the order in which they ended
  runners: List<Text> = [],  // who ran up to each line, or nobody in a gap
}

fn Replay.running(self) -> Text { @interrupts.last() else @task }

// Ends a track's open calls from position `first` on, innermost first.
fn Replay.cut(edit self, track: Str, first: Int, to: Int) {
  for i in reverse first..@open.size {
    if @open[i].track == track { @calls.push(Span { ..@open.remove(i), to, cut: "end" }) }
  }
}

fn Replay.cut_all(edit self, to: Int) {
  while @open.pop() is some(call) { @calls.push(Span { ..call, to, cut: "end" }) }
  @interrupts.clear()
  @task = "unknown"
}

fn Replay.exit(edit self, track: Str, name: Str, to: Int) {
  if @open.find_last_where(call => call.track == track and call.name == name) is some(i) {
    @cut(track, i + 1, to)
    @calls.push(Span { ..@open.remove(i), to })
  } else {
    is_earlier = not track.starts_with("irq:") and not @open.any(call => call.track == track)
    @calls.push(Span { track, name, from: if is_earlier { @origin } else { to }, to, cut: "start" })
  }
}

fn Replay.cut_interrupts(edit self, first: Int, to: Int) {
  for track in @interrupts.split_off(first) { @cut(track, 0, to) }
}

fn replay(lines: [Line]) -> Replay {
  var state = Replay {}
  for i, line in lines {
    running = state.running()
    irq = "irq:{line.name}"
    state.runners.push(if line.word == "lost" { "nobody" } else { running })
    if line.word != "lost" and duration(lines, i) > 0 { state.tracks.push_unique(running) }

    match line.word {
      "enter" => state.open.push(Span { track: running, name: line.name, from: i })
      "exit" => state.exit(running, line.name, i)
      "switch" => {
        state.cut("unknown", 0, i)
        state.task = "task:{line.name}"
        state.tracks.push_unique("task:{line.name}")
      }
      "irq" => {
        if state.interrupts.find(irq) is some(level) { state.cut_interrupts(level, i) }
        state.interrupts.push(irq)
        state.open.push(Span { track: irq, name: irq, from: i })
      }
      "iret" => {
        if state.interrupts.find(irq) is some(level) {
          state.cut_interrupts(level + 1, i)
          state.interrupts.pop()
        }

        state.exit(irq, irq, i)
      }
      "miss" => state.tracks.push_unique("task:{line.name}")
      else => {
        state.cut_all(i - 1)
        state.origin = i
      }
    }
  }

  state.cut_all(lines.size - 1)
  for call in state.calls { state.tracks.push_unique(call.track) }
  state
}

// The time from the line before to this one.
fn duration(lines: [Line], i: Int) -> Int {
  if i == 0 { 0 } else { lines[i].at - lines[i - 1].at }
}

pub type Model { lines: List<Line>, state: Replay, settings: Settings }

pub fn Model.new(lines: [Line], settings: Settings) -> Model {
  Model { lines, state: replay(lines), settings }
}

fn Model.ticks(self, span: Span) -> Int {
  var ticks = 0
  for i in span.from + 1..=span.to {
    if @state.runners[i] == span.track { ticks += duration(@lines, i) }
  }

  ticks
}

fn Model.touches_window(self, from: Int, to: Int) -> Bool {
  @lines.any(miss => {
    miss.word == "miss"
      and @lines[from].at <= miss.at + @settings.after
      and @lines[to].at >= miss.at - @settings.before
  })
}

// Says whether its first tick and its last are in different slices.
fn Model.crosses_edge(self, from: Int, to: Int) -> Bool {
  @settings.slice > 0 and @lines[from].at / @settings.slice < (@lines[to].at - 1) / @settings.slice
}

fn Model.can_hide(self, from: Int, to: Int) -> Bool {
  not @touches_window(from, to) and not @crosses_edge(from, to)
}

// Says whether it's a named call, or is entered after one's `enter` and before that one's end.
fn Model.is_in_named_call(self, call: Span) -> Bool {
  @state.calls.any(named => {
    @settings.fold.has(named.name)
      and named.cut != "start"
      and @lines[named.from].word == "enter"
      and named.track == call.track
      and named.from <= call.from < named.to
  })
}

fn Model.place(self, span: Span) -> Text {
  "{span.track} {@lines[span.from].at} {@lines[span.to].at} {@ticks(span)}"
}

// What's worked out about a call from the calls inside it.
data Node { caller: Int? = none, nested: Int = 0, callee_ticks: Int = 0, is_kept: Bool = false }

fn Model.tree(self) -> List<Node> {
  calls = @state.calls
  var nodes = List.filled(calls.size, Node {})
  for i, call in calls {
    is_too_long = @ticks(call) >= @settings.brief and not @is_in_named_call(call)
    if call.cut != "-" or is_too_long or not @can_hide(call.from, call.to) {
      nodes[i].is_kept = true
    }

    later =
      calls[i + 1..].find_where(outer => outer.track == call.track and outer.from <= call.from)
    caller = i + 1 + (later else continue)
    nodes[i].caller = caller
    nodes[caller].nested += 1 + nodes[i].nested
    nodes[caller].callee_ticks += @ticks(call)
    if nodes[i].is_kept { nodes[caller].is_kept = true }
  }

  nodes
}

fn Model.can_join(self, earlier: Span, later: Span) -> Bool {
  is_broken = @lines[earlier.to..later.from].any(line => {
    line.word == "lost" or (line.word == "switch" and later.track == "unknown")
  })

  not is_broken and @can_hide(earlier.from, later.to)
}

fn Model.track_rows(self, track: Str, nodes: [Node]) -> List<Text> {
  calls = @state.calls
  var rows = List<Text>(), runs = List<List<Int>>(), is_in_run = false, in_calls = 0
  for i, call in calls {
    if call.track != track { continue }
    node = nodes[i]
    if node.caller is none { in_calls += @ticks(call) }

    if node.is_kept {
      own = @ticks(call) - node.callee_ticks
      rows.push("call {@place(call)} {own} 1 - {call.cut} {call.name}")
      is_in_run = false
    } else if node.caller.map(caller => nodes[caller].is_kept) else true {
      first = runs.last()?.first() else 0
      if not (is_in_run and nodes[first].caller == node.caller and @can_join(calls[first], call)) {
        runs.push([])
      }

      runs[runs.size - 1].push(i)
      is_in_run = true
    }
  }

  for run in runs {
    (first, last) = (calls[run[0]], calls[run[run.size - 1]])
    ticks = run.sum(i => @ticks(calls[i]))
    name = if run.all(i => calls[i].name == first.name) { first.name[..] } else { "-" }
    rows.push(
      "summary {track} {@lines[first.from].at} {@lines[last.to].at} {ticks} {ticks} {run.size} "
        + "{run.sum(i => nodes[i].nested)} - {name}"
    )
  }

  total = @ticks(Span { track, name: "", from: 0, to: @lines.size - 1 })
  rows + ["total {track} - - {total} {total - in_calls} - - - -"]
}

// The turn that begins at this line.
fn Model.turn(self, task: Str, from: Int) -> Span {
  for to in from + 1..@lines.size {
    if @lines[to].word == "switch" { return Span { track: task, name: task, from, to } }
    if @lines[to].word == "lost" {
      return Span { track: task, name: task, from, to: to - 1, cut: "end" }
    }
  }

  Span { track: task, name: task, from, to: @lines.size - 1, cut: "end" }
}

fn Model.turns_place(self, run: [Span], counted: [Span]) -> Text {
  (start, end) = (@lines[run[0].from].at, @lines[run[run.size - 1].to].at)
  "cpu {start} {end} {counted.sum(turn => @ticks(turn))}"
}

fn Model.turn_row(self, turn: Span) -> Text {
  "turn {@turns_place([turn], [turn])} - - - - {turn.name}"
}

fn Model.run_rows(self, run: [Span]) -> List<Text> {
  if run.is_empty() { return [] }

  var tasks = List<Text>()
  for turn in run { tasks.push_unique(turn.name) }

  var rows: List<Text> = ["turns {@turns_place(run, run)} - {run.size} - - -"]
  while not tasks.is_empty() {
    ticks = tasks.map(task => run.filter(turn => turn.name == task).sum(turn => @ticks(turn)))
    task = tasks.remove(ticks.find(ticks.max() else 0) else 0)
    own = run.filter(turn => turn.name == task)
    rows.push("share {@turns_place(run, own)} - {own.size} - - {task}")
  }

  if rows.size < run.size { rows } else { run.map(turn => @turn_row(turn)) }
}

// For each row that the cpu track would have with no turns folded, the rows that take its place.
pub fn Model.cpu_rows(self) -> List<List<Text>> {
  var places = List<List<Text>>(), run = List<Span>()
  for i, line in @lines {
    if line.word == "lost" {
      length = duration(@lines, i)
      count = if line.name.is_empty() { "-" } else { line.name[..] }
      places.push(["gap cpu {line.at - length} {line.at} {length} - {count} - - -"])
    }

    if line.word != "switch" and line.word != "lost" and i > 0 { continue }
    turn = @turn(if line.word == "switch" { "task:{line.name}" } else { "unknown" }, i)
    if turn.name == "unknown" and line.at == @lines[turn.to].at { continue }

    is_kept = turn.name == "unknown"
      or turn.cut != "-"
      or @ticks(turn) >= @settings.turns
      or not @can_hide(turn.from, turn.to)
    if is_kept {
      places.push(@run_rows(run) + [@turn_row(turn)])
      run = []
    } else if run.is_empty() or not @crosses_edge(run[0].from, turn.to) {
      places.push([])
      run.push(turn)
    } else {
      places.push(@run_rows(run))
      run = [turn]
    }
  }

  places
}

// All the rows, sorted as text, with spaces for tabs.
pub fn Model.rows(self) -> List<Text> {
  nodes = @tree()
  var rows = @state.tracks.flat_map(track => @track_rows(track, nodes))
  for place in @cpu_rows() { rows.extend(place) }
  for line in @lines.filter(line => line.word == "miss") {
    rows.push("miss task:{line.name} {line.at} {line.at} - - - - - -")
  }

  rows.sorted()
}

// Takes the table's rows in order. Those spans of one track that have the same start and end, and
// some length, take one another's places in reverse.
pub fn in_json_order(rows: [Text]) -> List<Text> {
  spans: List<Text?> = rows.map(row => {
    [kind, track, start, end, ..] = row.split(' ').list() else panic("a row has ten columns")
    if kind == "share" or start == end { none } else { "{track} {start} {end}" }
  })

  List.filled_by(rows.size, place => {
    if spans[place] is none { return rows[place] }
    tied = List.filled_by(rows.size, i => i).filter(i => spans[i] == spans[place])
    rows[tied[tied.count(other => other > place)]]
  })
}
