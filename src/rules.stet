// The rules of NOTES.md, as statements about all of a trace's events and all the rows put out.
import ./activity { Period, running_ticks }
import ./policy { Limits }
import ./replay { gaps_in, unthinned }
import ./rows { Row, TrackId, are_apart, gaps_among, nest_properly, on_track }
import ./trace { Event }

pub spec fn all_hold(events: [Event], limits: Limits, written: [Row]) -> Bool {
  ticks_are_kept(events, written)
    and spans_nest(written)
    and windows_are_kept(events, limits, written)
    and gaps_are_marked(events, written)
}

// Rule 1.
pub spec fn ticks_are_kept(events: [Event], written: [Row]) -> Bool {
  every id: TrackId {
    if id != :cpu {
      add_up_to(on_track(written, id), running_ticks(unthinned(events, id).ran))
    }
  }
}

// A track's rows add up to its running time, which the last of them gives.
pub spec fn add_up_to(track_rows: [Row], ticks: Int) -> Bool {
  track_rows.sum(row => row.own_ticks()) == ticks
    and if track_rows.last() is some(last) { last.detail is :total(total, _) and total == ticks }
}

// Rule 2.
pub spec fn spans_nest(written: [Row]) -> Bool {
  every id: TrackId { nest_properly(on_track(written, id)) }
}

// Rule 4.
pub spec fn windows_are_kept(events: [Event], limits: Limits, written: [Row]) -> Bool {
  every event in events {
    if event.action is :miss(_) {
      every id: TrackId {
        no_summary_touches(on_track(written, id), limits.window(event.at))
      }
    }
  }
}

pub spec fn no_summary_touches(track_rows: [Row], window: Period) -> Bool {
  every row in track_rows {
    if row.detail is :summary(_) { not window.touches(row.start, row.end) }
  }
}

// Rule 6.
pub spec fn gaps_are_marked(events: [Event], written: [Row]) -> Bool {
  gaps_among(on_track(written, :cpu)) == gaps_in(events)
    and every id: TrackId { are_apart(on_track(written, id), gaps_in(events)) }
}
