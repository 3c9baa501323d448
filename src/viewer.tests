// Reads the JSON as a viewer would, and rebuilds the table from it. It shares no code with either.
import json { Json }

data Document { events: List<Event> }
Document is Json { events as "traceEvents" }

data Event {
  ph: Text,
  pid: Int,
  tid: Int,
  name: Text,
  cat: Text = "",
  ts: Int?,
  dur: Int?,
  s: Text?,
  args: Args,
}

data Args {
  name: Text?,
  ticks: Int?,
  own: Int?,
  count: Int?,
  nested: Int?,
  shares: Map<Text, Share>?,
}

data Share { ticks: Int, count: Int }

// The table's rows in order, with spaces for tabs.
pub fn rows_from_json(text: Str) -> List<Text> {
  events = json.decode_strict<Document>(text).events
  expect events.all(event => event.pid == 1)

  var threads = Map<Int, Text>()
  for event in events.filter(event => event.ph == "M") {
    expect event.name == "thread_name" and not threads.has(event.tid)
    threads[event.tid] = event.args.name else panic("a thread has a name")
  }

  events.filter(event => event.ph != "M").flat_map(event => {
    track = threads[event.tid]
    [event.row(track)] + event.share_rows(track)
  })
}

fn cell(number: Int?) -> Text {
  if number is some(known) { "{known}" } else { "-" }
}

fn Event.row(self, track: Str) -> Text {
  if @cat is "miss" | "total" {
    expect @ph == "i" and @s == "t" and @dur is none
  } else {
    expect @ph == "X" and @s is none and @dur is not none
  }

  (ticks, own) = (cell(@args.ticks), cell(@args.own))
  rest = match @cat {
    "call" => "{ticks} {own} 1 - {@cut_and_callee()}"
    "summary" => "{ticks} {ticks} {cell(@args.count)} {cell(@args.nested)} - {@shared_callee()}"
    "turn" => "{ticks} - - - - {@name}"
    "turns" if @name == "{cell(@args.count)} brief turns" => "{ticks} - {cell(@args.count)} - - -"
    "gap" => "{cell(@dur)} - {@lost_count()} - - -"
    "miss" if @name == "MISSED DEADLINE" => "- - - - - -"
    "total" if @name == "total" => "{ticks} {own} - - - -"
    else => panic("no row is of this kind")
  }

  "{@cat} {track} {@place()} {rest}"
}

fn Event.place(self) -> Text {
  if @cat == "total" { "- -" } else { "{@start()} {@end()}" }
}

fn Event.share_rows(self, track: Str) -> List<Text> {
  expect (@args.shares is not none) == (@cat == "turns")
  shares = @args.shares else return []
  shares.map((task, share) => "share {track} {@place()} {share.ticks} - {share.count} - - {task}")
}

fn Event.cut_and_callee(self) -> Text {
  if @name.strip_suffix(" (start not seen)") is some(callee) { return "start {callee}" }
  if @name.strip_suffix(" (end not seen)") is some(callee) { return "end {callee}" }
  "- {@name}"
}

fn Event.shared_callee(self) -> Text {
  (calls, callee) = @name.cut_text(" of ")
  expect calls == if @args.count == 1 { "1 brief call" } else { "{cell(@args.count)} brief calls" }
  expect callee != "-"
  callee else "-"
}

fn Event.lost_count(self) -> Text {
  match @name.words().list() {
    ["GAP:", "events", "lost"] => "-"
    ["GAP:", "1", "event", "lost"] => "1"
    ["GAP:", count, "events", "lost"] if count.to_int() is some(n) and n > 1 => count
    else => panic("a gap's title says what was lost")
  }
}

// Nests the spans as a reader does that settles ties by their order. If that finds the true
// callers, then each call's ticks are its own and those of the spans directly inside it.
pub fn expect_right_callees(text: Str) {
  spans = json.decode_strict<Document>(text).events
    .filter(event => event.cat is "call" | "summary" and event.dur != 0)
    .sorted_by(span => (span.start(), -span.end()))
  var unexplained = spans.map(span => span.ticks() - (span.args.own else span.ticks()))
  for i, span in spans {
    caller =
      spans[..i].find_last_where(outer => outer.tid == span.tid and span.end() <= outer.end())
    if caller is some(at) { unexplained[at] -= span.ticks() }
  }

  expect unexplained.all(ticks => ticks == 0)
}

fn Event.start(self) -> Int { @ts else panic("a row has a time") }

fn Event.end(self) -> Int { @start() + (@dur else 0) }

fn Event.ticks(self) -> Int { @args.ticks else panic("a call or a summary has ticks") }
