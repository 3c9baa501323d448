// Rules 1 to 8 of NOTES.md, as statements about all of a trace's events and all the rows put out.
// `Thinner.finish` claims them. Rules 9 to 12 aren't here, and are only tested.
import ./activity { EndedCall, Period, running_ticks }
import ./policy { Barrier, Limits }
import ./replay { gaps_in, unthinned }
import ./rows { Row, Share, Summary, TrackId, are_apart, gaps_among, nest_properly, on_track }
import ./trace { Event, Name }

pub spec fn all_hold(events: [Event], limits: Limits, written: [Row]) -> Bool {
  ticks_are_kept(events, written)
    and spans_nest(written)
    and late_calls_are_kept(events, written)
    and windows_are_kept(events, limits, written)
    and edges_are_kept(events, limits, written)
    and calls_are_counted(events, written)
    and gaps_are_marked(events, written)
    and turns_are_counted(events, written)
    and slow_calls_are_kept(events, limits, written)
}

// Rule 1.
pub spec fn ticks_are_kept(events: [Event], written: [Row]) -> Bool {
  every id: TrackId {
    if id != :cpu {
      add_up_to(on_track(written, id), running_ticks(unthinned(events, id).ran))
    }
  }
}

// A track's rows add up to its running time, which the last of them gives.
pub spec fn add_up_to(track_rows: [Row], ticks: Int) -> Bool {
  track_rows.sum(row => row.own_ticks()) == ticks
    and if track_rows.last() is some(last) { last.detail is :total(total, _) and total == ticks }
}

// Rule 2.
pub spec fn spans_nest(written: [Row]) -> Bool {
  every id: TrackId { nest_properly(on_track(written, id)) }
}

// Rule 3. It's about every track, since the late task's calls may be on the unknown one.
pub spec fn late_calls_are_kept(events: [Event], written: [Row]) -> Bool {
  every event in events {
    moment = Period { start: event.at, end: event.at }
    if event.action is :miss(_) { keeps_calls_at(:window(moment), events, written) }
  }
}

// Each call that the barrier blocks has a row of its own.
spec fn keeps_calls_at(barrier: Barrier, events: [Event], written: [Row]) -> Bool {
  every id: TrackId {
    if id != :cpu {
      shows_calls_at(barrier, on_track(written, id), unthinned(events, id).ended)
    }
  }
}

spec fn shows_calls_at(barrier: Barrier, track_rows: [Row], calls: [EndedCall]) -> Bool {
  every call in calls {
    if barrier.blocks(call.start, call.end) {
      any row in track_rows { is_row_of(row, call) }
    }
  }
}

// Rule 4, for windows. Here and at an edge, it's only tested that each turn keeps its own row.
pub spec fn windows_are_kept(events: [Event], limits: Limits, written: [Row]) -> Bool {
  every event in events {
    if event.action is :miss(_) {
      window = Barrier.window(limits.window(event.at))
      keeps_calls_at(window, events, written) and has_nothing_folded_at(window, written)
    }
  }
}

// Rule 4, for edges.
pub spec fn edges_are_kept(events: [Event], limits: Limits, written: [Row]) -> Bool {
  every edge: Int {
    if limits.is_edge(edge) {
      keeps_calls_at(:edge(edge), events, written) and has_nothing_folded_at(:edge(edge), written)
    }
  }
}

spec fn has_nothing_folded_at(barrier: Barrier, written: [Row]) -> Bool {
  every id: TrackId { fold_nothing_at(on_track(written, id), barrier) }
}

pub spec fn fold_nothing_at(track_rows: [Row], barrier: Barrier) -> Bool {
  every row in track_rows {
    if row.detail is :summary(_) | :turns(_) { not barrier.blocks(row.start, row.end) }
  }
}

// Rule 5.
pub spec fn calls_are_counted(events: [Event], written: [Row]) -> Bool {
  every id: TrackId {
    if id != :cpu {
      account_for(on_track(written, id), unthinned(events, id).ended)
    }
  }
}

// The rows share out the calls, in the order in which they ended, so each call is in just one row.
pub spec fn account_for(track_rows: [Row], calls: [EndedCall]) -> Bool {
  last = track_rows.last() else return calls.is_empty()
  first = calls.size - call_count(last)
  0 <= first <= calls.size
    and describes(last, calls[first..])
    and account_for(track_rows[..track_rows.size - 1], calls[..first])
}

spec fn call_count(row: Row) -> Int {
  match row.detail {
    :call(_) => 1
    :summary(summary) => summary.count + summary.nested
    :miss | :gap(_) | :turn(_, _) | :turns(_) | :total(_, _) => 0
  }
}

pub spec fn describes(row: Row, calls: [EndedCall]) -> Bool {
  claim if result { calls.size == call_count(row) }

  match row.detail {
    :call(_) => calls.size == 1 and is_row_of(row, calls[0])
    :summary(summary) => summarizes(summary, row.start, row.end, calls)
    :miss | :gap(_) | :turn(_, _) | :turns(_) | :total(_, _) => calls.is_empty()
  }
}

spec fn is_row_of(row: Row, call: EndedCall) -> Bool {
  row.detail is :call(shown)
    and row.start == call.start
    and row.end == call.end
    and shown.callee == call.callee
    and shown.ticks == call.ticks
    and shown.cut == call.cut
}

// A summary counts and times the outermost of its calls, and the rest are `nested`.
pub spec fn summarizes(summary: Summary, start: Int, end: Int, calls: [EndedCall]) -> Bool {
  last = calls.last() else return false
  outermost = at_depth(calls, last.depth)
  summary.count == outermost.size
    and summary.nested == calls.size - outermost.size
    and summary.ticks == outermost.sum(call => call.ticks)
    and every call in calls {
      call.depth >= last.depth and call.cut is none and start <= call.start and call.end <= end
    }
}

pub spec fn at_depth(calls: [EndedCall], depth: Int) -> [EndedCall] {
  calls.filter(call => call.depth == depth)
}

// Rule 6.
pub spec fn gaps_are_marked(events: [Event], written: [Row]) -> Bool {
  gaps_among(on_track(written, :cpu)) == gaps_in(events)
    and every id: TrackId { are_apart(on_track(written, id), gaps_in(events)) }
}

// Rule 7. Only ticks are claimed of the unknown task, whose turns have no row if they have no
// length.
pub spec fn turns_are_counted(events: [Event], written: [Row]) -> Bool {
  cpu_rows = on_track(written, :cpu)
  shares_add_up(cpu_rows) and every id: TrackId {
    (if id is :unknown | :task(_) {
      turn_ticks(cpu_rows, id) == running_ticks(unthinned(events, id).ran)
    }) and if id is :task(name) { turn_count(cpu_rows, id) == switches_to(events, name) }
  }
}

pub spec fn switches_to(events: [Event], task: Name) -> Int {
  events.count(event => event.action == :switch(task))
}

pub spec fn shares_add_up(cpu_rows: [Row]) -> Bool {
  every row in cpu_rows {
    if row.detail is :turns(turns) {
      turns.ticks == turns.shares.sum(share => share.ticks)
        and turns.count == turns.shares.sum(share => share.count)
    }
  }
}

// The ticks in a task's `turn` and `share` rows.
pub spec fn turn_ticks(cpu_rows: [Row], id: TrackId) -> Int {
  cpu_rows.sum(row => match row.detail {
    :turn(task, ticks) if task == id => ticks
    :turns(turns) => share_ticks(turns.shares, id)
    else => 0
  })
}

// How many turns those rows stand for.
pub spec fn turn_count(cpu_rows: [Row], id: TrackId) -> Int {
  cpu_rows.sum(row => match row.detail {
    :turn(task, _) if task == id => 1
    :turns(turns) => share_count(turns.shares, id)
    else => 0
  })
}

pub spec fn share_ticks(shares: [Share], id: TrackId) -> Int {
  shares.sum(share => if share.task == id { share.ticks } else { 0 })
}

pub spec fn share_count(shares: [Share], id: TrackId) -> Int {
  shares.sum(share => if share.task == id { share.count } else { 0 })
}

// Rule 8.
pub spec fn slow_calls_are_kept(events: [Event], limits: Limits, written: [Row]) -> Bool {
  every id: TrackId {
    if id != :cpu {
      shows_slow_calls(on_track(written, id), unthinned(events, id).ended, limits.brief)
    }
  }
}

pub spec fn shows_slow_calls(track_rows: [Row], calls: [EndedCall], ticks: Int) -> Bool {
  every call in calls {
    if call.ticks >= ticks and not call.is_routine {
      any row in track_rows { is_row_of(row, call) }
    }
  }
}

pub proof fn one_more_row(track_rows: [Row], calls: [EndedCall], row: Row, more: [EndedCall]) {
  require account_for(track_rows, calls), describes(row, more)
  claim account_for(track_rows + [row], calls + more)
}

// Every call is in some row, so one that can't be in a summary has a row of its own.
pub proof fn windows_keep_calls(events: [Event], limits: Limits, written: [Row]) {
  require calls_are_counted(events, written)
  require every event in events {
    if event.action is :miss(_) {
      has_nothing_folded_at(:window(limits.window(event.at)), written)
    }
  }

  claim windows_are_kept(events, limits, written) and late_calls_are_kept(events, written)

  prove every event in events {
    if event.action is :miss(_) {
      keeps_calls_at(:window(limits.window(event.at)), events, written)
    }
  } by {
    barrier_keeps_calls(:window(limits.window(event.at)), events, written)
  }
}

pub proof fn edges_keep_calls(events: [Event], limits: Limits, written: [Row]) {
  require calls_are_counted(events, written)
  require every edge: Int {
    if limits.is_edge(edge) { has_nothing_folded_at(:edge(edge), written) }
  }

  claim edges_are_kept(events, limits, written)

  prove every edge: Int {
    if limits.is_edge(edge) { keeps_calls_at(:edge(edge), events, written) }
  } by {
    barrier_keeps_calls(:edge(edge), events, written)
  }
}

proof fn barrier_keeps_calls(barrier: Barrier, events: [Event], written: [Row]) {
  require calls_are_counted(events, written), has_nothing_folded_at(barrier, written)
  claim keeps_calls_at(barrier, events, written)

  prove every id: TrackId {
    if id != :cpu {
      shows_calls_at(barrier, on_track(written, id), unthinned(events, id).ended)
    }
  } by {
    track_keeps_calls(barrier, on_track(written, id), unthinned(events, id).ended)
  }
}

proof fn track_keeps_calls(barrier: Barrier, track_rows: [Row], calls: [EndedCall]) {
  require account_for(track_rows, calls), fold_nothing_at(track_rows, barrier)
  claim shows_calls_at(barrier, track_rows, calls)

  if track_rows.last() is some(last) {
    first = calls.size - call_count(last)
    track_keeps_calls(barrier, track_rows[..track_rows.size - 1], calls[..first])
  }
}
