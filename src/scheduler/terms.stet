// The terms that the scheduler's claims use, and two lemmas about them. Nothing here runs.
part of scheduler

pub spec fn Scheduler.processor(self) -> Processor {
  Processor { now: @now, since: @since, task: @cpu.turn.task, interrupts: @interrupts }
}

pub spec fn Scheduler.activity_of(self, id: TrackId) -> Activity {
  if @tracks.get(id) is some(track) { track.stack.activity } else { Activity {} }
}

pub spec fn Scheduler.rows_of(self, id: TrackId) -> [Row] {
  if id == :cpu { return @cpu.written }
  if @tracks.get(id) is some(track) { track.written } else { [] }
}

spec fn Scheduler.ticks_of(self, id: TrackId) -> Int { @tracks.get(id)?.stack.ticks else 0 }

pub Scheduler is Folding {
  spec fn avoids(self, barrier: Barrier) -> Bool {
    opaque

    claim if barrier.is_window_after(@now) { result }

    @cpu.avoids(barrier) and every _, track in @tracks { track.avoids(barrier) }
  }
}

// This only holds between events, so it's a Feeder that claims it.
pub spec fn Scheduler.has_right_handlers(self) -> Bool {
  every id: TrackId { replay.has_right_handler(@activity_of(id), id, @processor()) }
}

pub spec fn Scheduler.adds_turn_of(self, before: Scheduler, event: Event) -> Bool {
  every task: Name {
    @cpu.count_of(task) == before.cpu.count_of(task) + rules.switches_to([event], task)
  }
}

spec fn Scheduler.has_ticks_of(self, other: Scheduler) -> Bool {
  every id: TrackId { @ticks_of(id) == other.ticks_of(id) }
}

spec fn Scheduler.differs_only_on(self, other: Scheduler, changed: TrackId) -> Bool {
  every id: TrackId { id == changed or @activity_of(id) == other.activity_of(id) }
}

spec fn Scheduler.changes_only(self, before: Scheduler, changed: TrackId) -> Bool {
  every id: TrackId {
    id == changed or identical(@tracks.get(id), before.tracks.get(id))
  }
}

// Says that these tracks have been cut off, and that the others have done nothing.
spec fn Scheduler.has_cut_off(self, before: Scheduler, ids: [TrackId]) -> Bool {
  every id: TrackId {
    past = before.activity_of(id)
    @activity_of(id) == if ids.has(id) { past.cut_off(@now) } else { past }
  }
}

// Says that some of the innermost interrupts have been cut off, and that nothing else has happened.
spec fn Scheduler.has_abandoned(self, before: Scheduler) -> Bool {
  @interrupts.is_prefix_of(before.interrupts) and every id: TrackId {
    is_abandoned = before.interrupts.has(id) and not @interrupts.has(id)
    past = before.activity_of(id)
    @activity_of(id) == if is_abandoned { past.cut_off(@now) } else { past }
  }
}

spec fn Scheduler.has_finished(self, id: TrackId) -> Bool {
  @tracks.get(id) is some(track)
    and rules.add_up_to(track.written, track.stack.ticks)
    and rules.account_for(track.written, track.stack.activity.ended)
    and track.is_idle()
}

// Says that `out` got just the rows that were added to the tracks, with each track's in order.
pub spec fn merges_rows(
  before: Scheduler,
  after: Scheduler,
  out_before: [Row],
  out: [Row],
) -> Bool {
  opaque
  out_before.is_prefix_of(out) and every id: TrackId {
    after.rows_of(id) == before.rows_of(id) + on_track(out[out_before.size..], id)
  }
}

proof fn merges_in_turn(
  first: Scheduler,
  second: Scheduler,
  third: Scheduler,
  a: [Row],
  b: [Row],
  c: [Row],
) {
  about merges_rows(first, second, a, b), merges_rows(second, third, b, c)

  require merges_rows(first, second, a, b), merges_rows(second, third, b, c)

  claim merges_rows(first, third, a, c)
}

proof fn merges_cpu_rows(before: Scheduler, after: Scheduler, out_before: [Row], out: [Row]) {
  require rows.puts_out(before.cpu.written, after.cpu.written, out_before, out)
  require identical(before.tracks, after.tracks)
  claim merges_rows(before, after, out_before, out)
}
