// Finds a track, and has it do one thing. Each claim restates the track's own for the whole
// scheduler, which keeps the callers' proofs short.
part of scheduler

// Returns the track, with its clock brought up to now.
fn Scheduler.track(edit self, id: TrackId) -> edit Track {
  edit track = @tracks.get_or_insert_by(id, () => Track(id, @brief))
  if track.stretch != @stretch {
    track.begin_stretch(@stretch, @since, @cpu.gaps)
    @in_use.push(id)
  }

  track.wait_until(@now)
  track
}

inline fn Scheduler.add_track(edit self, id: TrackId) {
  proved require id != :cpu
  claim every other: TrackId { @rows_of(other) == (old self).rows_of(other) }
  claim every other: TrackId { @activity_of(other) == (old self).activity_of(other) }

  _ = @track(id)
}

inline fn Scheduler.enter(
  edit self,
  id: TrackId,
  callee: Callee,
  is_named: Bool,
  policy: Policy,
  edit out: List<Row>,
) {
  proved require id != :cpu
  claim merges_rows(old self, self, old out, out)
  claim @differs_only_on(old self, id)
  claim @activity_of(id) == (old self).activity_of(id).enter(callee, @now, is_named)
  claim policy.is_obeyed(old self, self)

  @track(id).enter(callee, is_named, policy, edit out)
}

inline fn Scheduler.exit(
  edit self,
  id: TrackId,
  callee: Callee,
  policy: Policy,
  edit out: List<Row>,
) {
  proved require policy.limits.brief == @brief
  proved require id != :cpu
  claim merges_rows(old self, self, old out, out)
  claim @differs_only_on(old self, id)
  claim @activity_of(id) == (old self).activity_of(id).exit(callee, @since, @now)
  claim policy.is_obeyed(old self, self)

  @track(id).exit(callee, policy, edit out)
}

fn Scheduler.mark_stray_return(edit self, id: TrackId, edit out: List<Row>) {
  proved require id != :cpu
  claim merges_rows(old self, self, old out, out)
  claim @differs_only_on(old self, id)
  claim @activity_of(id) == (old self).activity_of(id).exit_unentered(:handler, @now, @now)

  @track(id).mark_stray_exit(:handler, edit out)

  // These shorten the search for the claim about `out`.
  prove every other: TrackId { other == id or @rows_of(other) == (old self).rows_of(other) }
  prove rows.puts_out((old self).rows_of(id), @rows_of(id), old out, out)
}

fn Scheduler.miss(edit self, id: TrackId, edit out: List<Row>) {
  proved require id != :cpu
  claim merges_rows(old self, self, old out, out)
  claim every other: TrackId { @activity_of(other) == (old self).activity_of(other) }

  @track(id).miss(edit out)
}

fn Scheduler.cut_off(edit self, id: TrackId, edit out: List<Row>) {
  proved require id != :cpu
  claim merges_rows(old self, self, old out, out)
  claim @changes_only(old self, id) and @differs_only_on(old self, id)
  claim if (old @in_use).has(id) { @in_use == old @in_use }
  claim @activity_of(id) == (old self).activity_of(id).cut_off(@now)
  claim @tracks.get(id) is some(track) and track.is_idle()

  @track(id).cut_off(edit out)
}

fn Scheduler.finish_track(edit self, id: TrackId, edit out: List<Row>) {
  proved require @tracks.has(id)
  claim merges_rows(old self, self, old out, out)
  claim @changes_only(old self, id)
  claim @activity_of(id) == (old self).activity_of(id).cut_off(@now)
  claim @has_finished(id)

  @track(id).finish(edit out)
}

// Frees the room that the tracks have kept for calls that have ended. That visits every track and
// may move every open call, so the next trim waits for as many more events.
fn Scheduler.trim(edit self) {
  claim every id: TrackId { @rows_of(id) == (old self).rows_of(id) }
  claim every id: TrackId { @activity_of(id) == (old self).activity_of(id) }

  @events_until_trim = min_events_between_trims
  for _, edit track in @tracks {
    track.trim()
    @events_until_trim += 1 + track.stack.depth()
  }
}
