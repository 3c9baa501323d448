// Follows who has the processor, and hands each event and each tick to that one's track.
import ./activity { Activity, running_ticks }
import ./cpu_track { CpuTrack }
import ./policy { Barrier, Folding, Policy }
import ./replay { Processor }
import ./rows { Callee, Row, TrackId, are_apart, on_track }
import ./rules
import ./trace { Event, Name, Ticks }
import ./track { Track }

// Tracks that are in use have to grow again after a trim, so it mustn't come more often than this.
const min_events_between_trims = 10_000

pub type Scheduler {
  now: Ticks,
  since: Ticks,  // the start of the trace, or the end of the last gap
  pub readonly cpu: CpuTrack,
  interrupts: List<TrackId> = [],  // those being handled, with the innermost last
  tracks: Map<TrackId, Track> = Map(),

  // Gaps divide the trace into stretches. A gap only visits the tracks that were used in the one
  // that it ends, and a track catches up when it's next used.
  stretch: Int = 1,
  in_use: List<TrackId> = [],

  events_until_trim: Int = min_events_between_trims,

  // `--brief`, which is the same in every policy that it's given.
  pub readonly brief: ProofOnly<Ticks>,

  // Every event so far.
  pub readonly applied: ProofOnly<List<Event>> = proof_only([]),
}
  claim @since <= @cpu.turn.start <= @now - @cpu.turn.ticks
  claim every id in @interrupts { id is :interrupt(_) }
  claim every id, track in @tracks { track.id == id and id != :cpu }
  claim every _, track in @tracks { track.stack.now <= @now and track.brief == @brief }
  claim every j in 0..@interrupts.size {
    every i in 0..j { @interrupts[i] != @interrupts[j] }
  }

  // A track that's in use knows of every gap, and any other has done nothing since the last one.
  claim every gap in @cpu.gaps { gap.end <= @since }
  claim @stretch > 0
  claim every id in @in_use { @tracks.get(id)?.stretch == @stretch }
  claim every id, track in @tracks {
    if track.stretch == @stretch {
      @in_use.has(id) and track.since() == @since and track.gaps == @cpu.gaps
    } else {
      track.stretch < @stretch
        and track.is_idle()
        and track.stack.now <= @since
        and are_apart(track.written, @cpu.gaps)
    }
  }

  // A task's turns have the ticks that its track has.
  claim every id: TrackId {
    if id is :unknown | :task(_) { @cpu.ticks_of(id) == @ticks_of(id) }
  }

  // Only the passing of time changes a track's ticks.
  claim every method except [track, apply, run_until] { @has_ticks_of(old self) }

  // Only a switch begins a turn.
  claim every method except [track, apply, act, switch_to] {
    every task: Name { @cpu.count_of(task) == (old self).cpu.count_of(task) }
  }

  // No method folds anything at a barrier. Those that take a policy claim that for themselves.
  claim every method except [
    track,
    apply,
    act,
    enter,
    exit,
    switch_to,
    begin_interrupt,
    end_interrupt,
  ] {
    every barrier: Barrier {
      if (old self).avoids(barrier) { @avoids(barrier) }
    }
  }

pub Scheduler is Folding {
  spec fn avoids(self, barrier: Barrier) -> Bool {
    opaque

    claim if barrier.is_window_after(@now) { result }

    @cpu.avoids(barrier) and every _, track in @tracks { track.avoids(barrier) }
  }
}

pub spec fn Scheduler.processor(self) -> Processor {
  Processor { now: @now, since: @since, task: @cpu.turn.task, interrupts: @interrupts }
}

pub spec fn Scheduler.activity_of(self, id: TrackId) -> Activity {
  if @tracks.get(id) is some(track) { track.stack.activity } else { Activity {} }
}

// This only holds between events, so it's a Feeder that claims it.
pub spec fn Scheduler.has_right_handlers(self) -> Bool {
  every id: TrackId { replay.has_right_handler(@activity_of(id), id, @processor()) }
}

spec fn Scheduler.differs_only_on(self, other: Scheduler, changed: TrackId) -> Bool {
  every id: TrackId { id == changed or @activity_of(id) == other.activity_of(id) }
}

spec fn Scheduler.changes_only(self, before: Scheduler, changed: TrackId) -> Bool {
  every id: TrackId {
    id == changed or identical(@tracks.get(id), before.tracks.get(id))
  }
}

// Says that these tracks have been cut off, and that the others have done nothing.
spec fn Scheduler.has_cut_off(self, before: Scheduler, ids: [TrackId]) -> Bool {
  every id: TrackId {
    past = before.activity_of(id)
    @activity_of(id) == if ids.has(id) { past.cut_off(@now) } else { past }
  }
}

pub spec fn Scheduler.rows_of(self, id: TrackId) -> [Row] {
  if id == :cpu { return @cpu.written }
  if @tracks.get(id) is some(track) { track.written } else { [] }
}

// Says that `out` got just the rows that were added to the tracks, with each track's in order.
pub spec fn merges_rows(
  before: Scheduler,
  after: Scheduler,
  out_before: [Row],
  out: [Row],
) -> Bool {
  opaque
  out_before.is_prefix_of(out) and every id: TrackId {
    after.rows_of(id) == before.rows_of(id) + on_track(out[out_before.size..], id)
  }
}

proof fn merges_in_turn(
  first: Scheduler,
  second: Scheduler,
  third: Scheduler,
  a: [Row],
  b: [Row],
  c: [Row],
) {
  about merges_rows(first, second, a, b), merges_rows(second, third, b, c)

  require merges_rows(first, second, a, b), merges_rows(second, third, b, c)

  claim merges_rows(first, third, a, c)
}

proof fn merges_cpu_rows(before: Scheduler, after: Scheduler, out_before: [Row], out: [Row]) {
  require rows.puts_out(before.cpu.written, after.cpu.written, out_before, out)
  require identical(before.tracks, after.tracks)
  claim merges_rows(before, after, out_before, out)
}

pub fn Scheduler.new(start: Ticks, brief: ProofOnly<Ticks>) -> Scheduler {
  claim every barrier: Barrier { result.avoids(barrier) }

  Scheduler { now: start, since: start, cpu: CpuTrack(start), brief }
}

pub fn Scheduler.apply(edit self, event: Event, policy: Policy, edit out: List<Row>) {
  require event.at >= @now
  proved require policy.limits.brief == @brief
  proved require @has_right_handlers()
  claim @applied == old @applied + [event]
  claim @adds_turn_of(old self, event)
  claim merges_rows(old self, self, old out, out)
  claim policy.is_obeyed(old self, self)

  // It does what the event means.
  claim @processor() == (old self).processor().after(event)
  claim @cpu.gaps == old @cpu.gaps + replay.gap_before(event, old @now)
  claim every id: TrackId {
    @activity_of(id) == replay.step((old self).activity_of(id), id, (old self).processor(), event)
  }

  @events_until_trim -= 1
  if @events_until_trim == 0 { @trim() }

  @applied = proof_only(@applied + [event])

  // The time since the last event goes to whoever was running, unless it's a gap.
  if event.action is not :lost(_) { @run_until(event.at) }
  prove merges_rows(old self, self, old out, out)
  @act(event, policy, edit out)
}

// Frees the room that the tracks have kept for calls that have ended. That visits every track and
// may move every open call, so the next trim waits for as many more events.
fn Scheduler.trim(edit self) {
  claim every id: TrackId { @rows_of(id) == (old self).rows_of(id) }
  claim every id: TrackId { @activity_of(id) == (old self).activity_of(id) }

  @events_until_trim = min_events_between_trims
  for _, edit track in @tracks {
    track.trim()
    @events_until_trim += 1 + track.stack.depth()
  }
}

// Does what an event says, once any running time before it has been counted.
inline fn Scheduler.act(edit self, event: Event, policy: Policy, edit out: List<Row>) {
  proved require policy.limits.brief == @brief
  proved require @has_right_handlers()
  proved require if event.action is :lost(_) { @now <= event.at } else { @now == event.at }
  claim @adds_turn_of(old self, event)
  claim merges_rows(old self, self, old out, out)
  claim @processor() == (old self).processor().after(event)
  claim @cpu.gaps == old @cpu.gaps + replay.gap_before(event, old @now)
  claim every id: TrackId {
    @activity_of(id) == replay.act((old self).activity_of(id), id, (old self).processor(), event)
  }

  claim policy.is_obeyed(old self, self)

  match event.action {
    :enter(name, is_named) => @enter(@running(), :function(name), is_named, policy, edit out)
    :exit(name) => @exit(@running(), :function(name), policy, edit out)
    :switch(task) => @switch_to(task, policy, edit out)
    :irq(name) => @begin_interrupt(:interrupt(name), policy, edit out)
    :iret(name) => @end_interrupt(:interrupt(name), policy, edit out)
    :miss(task) => @miss(:task(task), edit out)
    :lost(count) => @skip_gap(event.at, count, edit out)
  }
}

// Ends the trace at its last event.
pub fn Scheduler.finish(edit self, edit out: List<Row>) {
  claim merges_rows(old self, self, old out, out)

  // No call or tick is still waiting for a row.
  claim every id: TrackId {
    if id != :cpu { rules.account_for(@rows_of(id), @activity_of(id).ended) }
  }

  claim every id: TrackId { @activity_of(id) == (old self).activity_of(id).cut_off(@now) }
  claim every id: TrackId {
    if id != :cpu {
      rules.add_up_to(@rows_of(id), running_ticks(@activity_of(id).ran))
    }
  }

  // No turn is still waiting for a row.
  claim every id: TrackId {
    if id is :unknown | :task(_) {
      rules.turn_ticks(@cpu.written, id) == running_ticks(@activity_of(id).ran)
    }
  }

  claim every task: Name {
    rules.turn_count(@cpu.written, :task(task)) == (old self).cpu.count_of(task)
  }

  @cut_off_turn(edit out)
  spec before = self
  ids = @tracks.keys()
  for i, id in ids {
    invariant @has_ticks_of(old self)
    invariant merges_rows(old self, self, old out, out)
    invariant every other: TrackId { @tracks.has(other) == ids.has(other) }
    invariant @has_cut_off(before, ids[..i])
    invariant every other in ids[..i] { @has_finished(other) }

    @finish_track(id, edit out)
  }

  prove every id: TrackId { @activity_of(id) == before.activity_of(id).cut_off(old @now) }
}

spec fn Scheduler.has_finished(self, id: TrackId) -> Bool {
  @tracks.get(id) is some(track)
    and rules.add_up_to(track.written, track.stack.ticks)
    and rules.account_for(track.written, track.stack.activity.ended)
    and track.is_idle()
}

fn Scheduler.finish_track(edit self, id: TrackId, edit out: List<Row>) {
  proved require @tracks.has(id)
  claim merges_rows(old self, self, old out, out)
  claim @changes_only(old self, id)
  claim @activity_of(id) == (old self).activity_of(id).cut_off(@now)
  claim @has_finished(id)

  @track(id).finish(edit out)
}

pub spec fn Scheduler.adds_turn_of(self, before: Scheduler, event: Event) -> Bool {
  every task: Name {
    @cpu.count_of(task) == before.cpu.count_of(task) + rules.switches_to([event], task)
  }
}

spec fn Scheduler.ticks_of(self, id: TrackId) -> Int { @tracks.get(id)?.stack.ticks else 0 }

spec fn Scheduler.has_ticks_of(self, other: Scheduler) -> Bool {
  every id: TrackId { @ticks_of(id) == other.ticks_of(id) }
}

fn Scheduler.running(self) -> TrackId { @interrupts.last() else @cpu.turn.task }

fn Scheduler.is_handling(self, id: TrackId) -> Bool {
  claim result == @activity_of(id).is_in(:handler)

  @tracks.get(id) is some(track) and track.stack.is_in(:handler)
}

// Returns the track, with its clock brought up to now.
fn Scheduler.track(edit self, id: TrackId) -> edit Track {
  edit track = @tracks.get_or_insert_by(id, () => Track(id, @brief))
  if track.stretch != @stretch {
    track.begin_stretch(@stretch, @since, @cpu.gaps)
    @in_use.push(id)
  }

  track.wait_until(@now)
  track
}

fn Scheduler.run_until(edit self, at: Ticks) {
  claim @differs_only_on(old self, @running())
  claim @activity_of(@running()) == (old self).activity_of(@running()).run(old @now, at)
  claim @now == at
  claim every id: TrackId { @rows_of(id) == (old self).rows_of(id) }
  claim every id: TrackId {
    @ticks_of(id) == (old self).ticks_of(id) + if id == @running() { at - old @now } else { 0 }
  }

  elapsed = at - @now
  if elapsed == 0 { return }

  @track(@running()).run_until(at)
  if @interrupts.is_empty() { @cpu.run_for(elapsed) }
  @now = at
}

inline fn Scheduler.enter(
  edit self,
  id: TrackId,
  callee: Callee,
  is_named: Bool,
  policy: Policy,
  edit out: List<Row>,
) {
  proved require id != :cpu
  claim merges_rows(old self, self, old out, out)
  claim @differs_only_on(old self, id)
  claim @activity_of(id) == (old self).activity_of(id).enter(callee, @now, is_named)
  claim policy.is_obeyed(old self, self)

  @track(id).enter(callee, is_named, policy, edit out)
}

inline fn Scheduler.exit(
  edit self,
  id: TrackId,
  callee: Callee,
  policy: Policy,
  edit out: List<Row>,
) {
  proved require policy.limits.brief == @brief
  proved require id != :cpu
  claim merges_rows(old self, self, old out, out)
  claim @differs_only_on(old self, id)
  claim @activity_of(id) == (old self).activity_of(id).exit(callee, @since, @now)
  claim policy.is_obeyed(old self, self)

  @track(id).exit(callee, policy, edit out)
}

fn Scheduler.miss(edit self, id: TrackId, edit out: List<Row>) {
  proved require id != :cpu
  claim merges_rows(old self, self, old out, out)
  claim every other: TrackId { @activity_of(other) == (old self).activity_of(other) }

  @track(id).miss(edit out)
}

fn Scheduler.cut_off(edit self, id: TrackId, edit out: List<Row>) {
  proved require id != :cpu
  claim merges_rows(old self, self, old out, out)
  claim @changes_only(old self, id) and @differs_only_on(old self, id)
  claim if (old @in_use).has(id) { @in_use == old @in_use }
  claim @activity_of(id) == (old self).activity_of(id).cut_off(@now)
  claim @tracks.get(id) is some(track) and track.is_idle()

  @track(id).cut_off(edit out)
}

fn Scheduler.switch_to(edit self, task: Name, policy: Policy, edit out: List<Row>) {
  claim merges_rows(old self, self, old out, out)
  claim @differs_only_on(old self, :unknown)
  claim @activity_of(:unknown) == (old self).activity_of(:unknown).cut_off(@now)
  claim policy.is_obeyed(old self, self)
  claim every name: Name {
    @cpu.count_of(name) == (old self).cpu.count_of(name) + if name == task { 1 } else { 0 }
  }

  // The unknown task's calls go on under its real name, where they can't be matched up.
  if @tracks.has(:unknown) { @cut_off(:unknown, edit out) }
  prove @differs_only_on(old self, :unknown)  // This shortens the search.

  spec (before, out_before) = (self, out)
  @cpu.switch_to(task, @now, policy, edit out)
  proof merges_cpu_rows(before, self, out_before, out)
  @add_track(:task(task))  // Even a task that runs for no time has a total.
}

inline fn Scheduler.add_track(edit self, id: TrackId) {
  proved require id != :cpu
  claim every other: TrackId { @rows_of(other) == (old self).rows_of(other) }
  claim every other: TrackId { @activity_of(other) == (old self).activity_of(other) }

  _ = @track(id)
}

// Ends the turn at a gap, or at the end of the trace.
fn Scheduler.cut_off_turn(edit self, edit out: List<Row>) {
  claim merges_rows(old self, self, old out, out)
  claim @differs_only_on(old self, :unknown)
  claim @activity_of(:unknown) == (old self).activity_of(:unknown).cut_off(@now)

  if @tracks.has(:unknown) { @cut_off(:unknown, edit out) }
  spec (before, out_before) = (self, out)
  @cpu.cut_off(@now, edit out)
  proof merges_cpu_rows(before, self, out_before, out)
}

fn Scheduler.begin_interrupt(edit self, id: TrackId, policy: Policy, edit out: List<Row>) {
  proved require id is :interrupt(_)
  proved require @has_right_handlers()
  claim merges_rows(old self, self, old out, out)
  claim @interrupts == (old self).processor().outside(id) + [id]
  claim every other: TrackId {
    @activity_of(other)
      == replay.after_irq((old self).activity_of(other), other, (old self).processor(), id)
  }

  claim policy.is_obeyed(old self, self)

  // An interrupt can't interrupt itself, so its last return must be missing from the trace.
  while @is_handling(id) {
    invariant @has_abandoned(old self)
    invariant @interrupts.size >= (old self).processor().level(id)

    @abandon_interrupt(edit out)
  }

  prove not @interrupts.has(id)
  @enter(id, :handler, is_named: false, policy, edit out)
  @interrupts.push(id)
}

fn Scheduler.end_interrupt(edit self, id: TrackId, policy: Policy, edit out: List<Row>) {
  proved require policy.limits.brief == @brief
  proved require id is :interrupt(_)
  proved require @has_right_handlers()
  claim merges_rows(old self, self, old out, out)
  claim @interrupts == (old self).processor().outside(id)
  claim every other: TrackId {
    @activity_of(other)
      == replay.after_iret((old self).activity_of(other), other, (old self).processor(), id)
  }

  claim policy.is_obeyed(old self, self)

  if not @is_handling(id) {
    prove not @interrupts.has(id)
    @mark_stray_return(id, edit out)
    return
  }

  while @running() != id {
    invariant @has_abandoned(old self)

    @abandon_interrupt(edit out)
  }

  @exit(id, :handler, policy, edit out)
  @interrupts.pop()
}

fn Scheduler.mark_stray_return(edit self, id: TrackId, edit out: List<Row>) {
  proved require id != :cpu
  claim merges_rows(old self, self, old out, out)
  claim @differs_only_on(old self, id)
  claim @activity_of(id) == (old self).activity_of(id).exit_unentered(:handler, @now, @now)

  @track(id).mark_stray_exit(:handler, edit out)

  // These shorten the search for the claim about `out`.
  prove every other: TrackId { other == id or @rows_of(other) == (old self).rows_of(other) }
  prove rows.puts_out((old self).rows_of(id), @rows_of(id), old out, out)
}

// Says that some of the innermost interrupts have been cut off, and that nothing else has happened.
spec fn Scheduler.has_abandoned(self, before: Scheduler) -> Bool {
  @interrupts.is_prefix_of(before.interrupts) and every id: TrackId {
    is_abandoned = before.interrupts.has(id) and not @interrupts.has(id)
    past = before.activity_of(id)
    @activity_of(id) == if is_abandoned { past.cut_off(@now) } else { past }
  }
}

// Ends the innermost interrupt, whose return the trace doesn't show.
fn Scheduler.abandon_interrupt(edit self, edit out: List<Row>) {
  claim merges_rows(old self, self, old out, out)
  claim (old @interrupts).last() is some(innermost)
    and @interrupts == (old @interrupts)[..old @interrupts.size - 1]
    and @differs_only_on(old self, innermost)
    and @activity_of(innermost) == (old self).activity_of(innermost).cut_off(@now)

  id = @interrupts.pop() else panic("a track is in its handler only while it's in `interrupts`")
  @cut_off(id, edit out)
}

// Nothing is known of the time since the last event, or of who is running after it.
fn Scheduler.skip_gap(edit self, end: Ticks, lost: Int?, edit out: List<Row>) {
  proved require end >= @now
  claim merges_rows(old self, self, old out, out)
  claim @processor() == Processor { now: end, since: end }
  claim every id: TrackId {
    @activity_of(id) == (old self).activity_of(id).cut_off(old @now)
  }

  claim @cpu.gaps == old @cpu.gaps + [Row { track: :cpu, start: old @now, end, detail: :gap(lost) }]

  @cut_off_turn(edit out)
  spec before = self
  ids = copy @in_use
  for i, id in ids {
    invariant @has_ticks_of(old self)
    invariant merges_rows(old self, self, old out, out)
    invariant @in_use == ids
    invariant @has_cut_off(before, ids[..i])
    invariant every other in ids[..i] { @tracks.get(other) is some(track) and track.is_idle() }

    @cut_off(id, edit out)
  }

  spec (idle, out_before) = (self, out)
  @cpu.skip_gap(end, lost, edit out)
  @now = end
  @since = end
  @interrupts.clear()
  @stretch += 1
  @in_use.clear()
  prove merges_rows(idle, self, out_before, out)
  prove every id: TrackId { @activity_of(id) == before.activity_of(id).cut_off(old @now) }
}
