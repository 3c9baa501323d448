// Follows who has the processor, and hands each event and each tick to that one's track.
import ./policy { Policy }
import ./rows { Row, TrackId }
import ./trace { Event, Ticks }
import ./track { Track }

// A task's time from one switch to the next.
data Turn { task: TrackId, start: Ticks, ticks: Ticks = 0 }

pub type Scheduler {
  now: Ticks,
  since: Ticks,  // the start of the trace, or the end of the last gap
  turn: Turn,
  interrupts: List<TrackId> = [],  // those being handled, with the innermost last
  tracks: Map<TrackId, Track> = Map(),
}

pub fn Scheduler.new(start: Ticks) -> Scheduler {
  Scheduler { now: start, since: start, turn: Turn { task: :unknown, start } }
}

pub fn Scheduler.apply(edit self, event: Event, policy: Policy, edit out: List<Row>) {
  require event.at >= @now

  // The time since the last event goes to whoever was running, unless it's a gap.
  claim @now == event.at
  claim every id: TrackId {
    is_charged = id == (old self).running() and event.action is not :lost(_)
    @ticks_of(id) == (old self).ticks_of(id) + if is_charged { event.at - old @now } else { 0 }
  }

  // A missed deadline protects the calls of the task that it names, whoever is running.
  claim if event.action is :miss(task) {
    @tracks.get(:task(task)) is some(track) and track.is_all_late()
  }

  if event.action is not :lost(_) { @run_until(event.at) }
  match event.action {
    :enter(name) => @track(@running()).enter(:function(name), policy, edit out)
    :exit(name) => @track(@running()).exit(:function(name), policy, edit out)
    :switch(task) => @switch_to(:task(task), edit out)
    :irq(name) => @begin_interrupt(:interrupt(name), policy, edit out)
    :iret(name) => @end_interrupt(:interrupt(name), policy, edit out)
    :miss(task) => @track(:task(task)).miss(edit out)
    :lost(count) => @skip_gap(event.at, count, edit out)
  }
}

// Ends the trace at its last event.
pub fn Scheduler.finish(edit self, edit out: List<Row>) {
  claim @has_ticks_of(old self)
  claim every _, track in @tracks { track.written.sum(row => row.own_ticks()) == track.ticks }

  @switch_to(:unknown, edit out)
  for _, edit track in @tracks {
    track.wait_until(@now)
    track.finish(edit out)
  }
}

spec fn Scheduler.ticks_of(self, id: TrackId) -> Int { @tracks.get(id)?.ticks else 0 }

spec fn Scheduler.has_ticks_of(self, other: Scheduler) -> Bool {
  every id: TrackId { @ticks_of(id) == other.ticks_of(id) }
}

fn Scheduler.running(self) -> TrackId { @interrupts.last() else @turn.task }

// Returns the track, with its clock brought up to now.
fn Scheduler.track(edit self, id: TrackId) -> edit Track {
  (since, now) = (@since, @now)
  edit track = @tracks.get_or_insert_by(id, () => Track(id, since))
  track.wait_until(now)
  track
}

fn Scheduler.run_until(edit self, at: Ticks) {
  elapsed = at - @now
  if elapsed == 0 { return }

  @track(@running()).run_until(at)
  if @interrupts.is_empty() { @turn.ticks += elapsed }
  @now = at
}

fn Scheduler.switch_to(edit self, task: TrackId, edit out: List<Row>) {
  claim @has_ticks_of(old self)

  // The unknown task's calls go on under its real name, where they can't be matched up.
  if @tracks.has(:unknown) { @track(:unknown).cut_off(edit out) }

  if @turn.task != :unknown or @turn.start < @now {
    out.push(Row {
      track: :cpu,
      start: @turn.start,
      end: @now,
      detail: :turn(@turn.task, @turn.ticks),
    })
  }

  // Even a task that runs for no time has a total.
  if task != :unknown { _ = @track(task) }
  @turn = Turn { task, start: @now }
}

fn Scheduler.begin_interrupt(edit self, id: TrackId, policy: Policy, edit out: List<Row>) {
  claim @has_ticks_of(old self)

  // An interrupt can't interrupt itself, so its last return must be missing from the trace.
  while @track(id).is_in(:handler) { @abandon_interrupt(edit out) }

  @track(id).enter(:handler, policy, edit out)
  @interrupts.push(id)
}

fn Scheduler.end_interrupt(edit self, id: TrackId, policy: Policy, edit out: List<Row>) {
  claim @has_ticks_of(old self)

  if not @track(id).is_in(:handler) {
    @track(id).mark_stray_exit(:handler, edit out)
    return
  }

  while @running() != id { @abandon_interrupt(edit out) }
  @track(id).exit(:handler, policy, edit out)
  @interrupts.pop()
}

// Ends the innermost interrupt, whose return the trace doesn't show.
fn Scheduler.abandon_interrupt(edit self, edit out: List<Row>) {
  claim @has_ticks_of(old self)

  id = @interrupts.pop() else panic("a track is in its handler only while it's in `interrupts`")
  @track(id).cut_off(edit out)
}

// Nothing is known of the time since the last event, or of who is running after it.
fn Scheduler.skip_gap(edit self, end: Ticks, lost: Int?, edit out: List<Row>) {
  claim @has_ticks_of(old self)

  @switch_to(:unknown, edit out)
  for _, edit track in @tracks {
    track.wait_until(@now)
    track.skip_gap(end, edit out)
  }

  out.push(Row { track: :cpu, start: @now, end, detail: :gap(lost) })

  @now = end
  @since = end
  @turn.start = end
  @interrupts.clear()
}
