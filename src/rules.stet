// The rules of NOTES.md, as statements about all of a trace's events and all the rows put out.
import ./rows { Row, TrackId, nest_properly, on_track }
import ./trace { Event }

pub spec fn all_hold(_events: [Event], written: [Row]) -> Bool { spans_nest(written) }

// Rule 2.
pub spec fn spans_nest(written: [Row]) -> Bool {
  every id: TrackId { nest_properly(on_track(written, id)) }
}
