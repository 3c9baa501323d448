// The two things that happen to every track at once: a gap, and the end of the trace.
import ./activity { Period }
import ./rows { Row, TrackId, on_track }
import ./rules
import ./trace { Ticks }
import ./track { Track }

pub type Tracks = Map<TrackId, Track>

pub spec fn rows_of(tracks: Tracks, id: TrackId) -> [Row] {
  if tracks.get(id) is some(track) { track.written } else { [] }
}

// Says that `out` got just the rows that were added to the tracks, with each track's in order.
pub spec fn puts_out(before: Tracks, after: Tracks, out_before: [Row], out: [Row]) -> Bool {
  out_before.is_prefix_of(out) and every id: TrackId {
    rows_of(after, id) == rows_of(before, id) + on_track(out[out_before.size..], id)
  }
}

// Says that one track has put out some rows, and that the others have put out none.
spec fn one_puts_out(
  id: TrackId,
  before: Tracks,
  after: Tracks,
  out_before: [Row],
  out: [Row],
) -> Bool {
  rows.puts_out(rows_of(before, id), rows_of(after, id), out_before, out)
    and rows_of(after, id).all(row => row.track == id)
    and every other: TrackId {
      other == id or rows_of(after, other) == rows_of(before, other)
    }
}

proof fn one_more(
  id: TrackId,
  first: Tracks,
  second: Tracks,
  third: Tracks,
  a: [Row],
  b: [Row],
  c: [Row],
) {
  require puts_out(first, second, a, b), one_puts_out(id, second, third, b, c)
  claim puts_out(first, third, a, c)

  added = rows_of(third, id)[rows_of(second, id).size..]
  prove c[a.size..] == b[a.size..] + added
  prove every other: TrackId {
    on_track(added, other) == if other == id { added } else { [] }
  }
}

pub spec fn is_cut_off(before: Track, after: Track, at: Int) -> Bool {
  after.id == before.id
    and after.late == before.late
    and after.activity == before.activity.cut_off(at)
    and every window: Period {
      if before.avoids(window) { after.avoids(window) }
    }
}

pub spec fn has_skipped(before: Track, after: Track, gap: Row) -> Bool {
  is_cut_off(before, after, gap.start)
    and after.since() == gap.end
    and after.now == gap.end
    and after.gaps == before.gaps + [gap]
}

pub fn skip_gap(edit tracks: Tracks, gap: Row, edit out: List<Row>) {
  proved require every id, track in tracks { track.id == id }
  claim puts_out(old tracks, tracks, old out, out)
  claim every id: TrackId { tracks.has(id) == (old tracks).has(id) }
  claim every id, track in tracks {
    (old tracks).get(id) is some(was) and has_skipped(was, track, gap)
  }

  for key, edit track in tracks {
    invariant puts_out(old tracks, tracks, old out, out)
    invariant every id: TrackId { tracks.has(id) == (old tracks).has(id) }
    invariant every id, each_track in tracks {
      (old tracks).get(id) is some(was)
        and if _rest.has(id) {
          identical(each_track, was)
        } else {
          has_skipped(was, each_track, gap)
        }
    }

    spec (before, out_before) = (tracks, out)
    track.wait_until(gap.start)
    track.skip_gap(gap, edit out)
    proof one_more(key, old tracks, before, tracks, old out, out_before, out)
  }
}

pub spec fn has_finished(before: Track, after: Track, at: Int) -> Bool {
  is_cut_off(before, after, at)
    and after.since() == before.since()
    and after.now == at
    and after.gaps == before.gaps
    and rules.add_up_to(after.written, after.ticks)
    and rules.account_for(after.written, after.activity.ended)
}

pub fn finish(edit tracks: Tracks, at: Ticks, edit out: List<Row>) {
  proved require every id, track in tracks { track.id == id }
  claim puts_out(old tracks, tracks, old out, out)
  claim every id: TrackId { tracks.has(id) == (old tracks).has(id) }
  claim every id, track in tracks {
    (old tracks).get(id) is some(was) and has_finished(was, track, at)
  }

  for key, edit track in tracks {
    invariant puts_out(old tracks, tracks, old out, out)
    invariant every id: TrackId { tracks.has(id) == (old tracks).has(id) }
    invariant every id, each_track in tracks {
      (old tracks).get(id) is some(was)
        and if _rest.has(id) {
          identical(each_track, was)
        } else {
          has_finished(was, each_track, at)
        }
    }

    spec (before, out_before) = (tracks, out)
    track.wait_until(at)
    track.finish(edit out)
    proof one_more(key, old tracks, before, tracks, old out, out_before, out)
  }
}
