// Writes rows in Chrome's Trace Event Format, the JSON that trace viewers open. Each track is a
// thread, and each tick is a microsecond.
import json
import ./rows { Row, TrackId }
import ./trace { Names }

// The header ends with an event, so that every later one can begin with a comma.
pub const header = `{"traceEvents":[`
  + "\n"
  + `{"ph":"M","pid":1,"tid":1,"name":"thread_name","args":{"name":"cpu"}}`

pub const footer = "\n]}\n"

pub fn add_row(edit text: Text, row: Row, names: Names) {
  track = row.track.label(names)
  match row.detail {
    :call(call) => {
      name = call.callee.label(track, names)
      title = if call.cut is some(cut) { "{name} ({cut.name} not seen)" } else { "{name}" }
      add_span(edit text, row, "call", title, "\"ticks\":{call.ticks},\"own\":{call.own}")
    }
    :summary(summary) => {
      var title = summary.count.with_noun("brief call", "brief calls")
      if summary.callee is some(callee) { title.add(" of {callee.label(track, names)}") }
      args = "\"ticks\":{summary.ticks},\"count\":{summary.count},\"nested\":{summary.nested}"
      add_span(edit text, row, "summary", title, args)
    }
    :turn(task, ticks) => add_span(edit text, row, "turn", task.label(names), "\"ticks\":{ticks}")
    :turns(turns) => {
      shares = turns.shares.map(share => {
        name = json.quote(share.task.label(names))
        "{name}:\{\"ticks\":{share.ticks},\"count\":{share.count}}"
      })

      args = "\"ticks\":{turns.ticks},\"count\":{turns.count},\"shares\":\{{shares.join(",")}}"
      add_span(edit text, row, "turns", "{turns.count} brief turns", args)
    }
    :gap(lost) => {
      events = if lost is some(count) { count.with_noun("event", "events") } else { "events" }
      add_span(edit text, row, "gap", "GAP: {events} lost", "")
    }
    :miss => add_instant(edit text, row, "miss", "MISSED DEADLINE", "")
    :total(ticks, own) => {
      add_instant(edit text, row, "total", "total", "\"ticks\":{ticks},\"own\":{own}")

      // A track has just one total, so this is where it's named.
      add_event(
        edit text,
        "M",
        row.track,
        "thread_name",
        "\"args\":\{\"name\":{json.quote(track)}}",
      )
    }
  }
}

fn add_span(edit text: Text, row: Row, kind: Str, title: Str, args: Str) {
  rest = "\"cat\":\"{kind}\",\"ts\":{row.start},\"dur\":{row.end - row.start},\"args\":\{{args}}"
  add_event(edit text, "X", row.track, title, rest)
}

fn add_instant(edit text: Text, row: Row, kind: Str, title: Str, args: Str) {
  rest = "\"cat\":\"{kind}\",\"ts\":{row.start},\"s\":\"t\",\"args\":\{{args}}"
  add_event(edit text, "i", row.track, title, rest)
}

fn add_event(edit text: Text, phase: Str, track: TrackId, name: Str, rest: Str) {
  text.add(",\n\{\"ph\":\"{phase}\",\"pid\":1,\"tid\":{track.number()},")
  text.add("\"name\":{json.quote(name)},{rest}}")
}
