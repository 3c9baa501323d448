// Follows who has the processor, and hands each event and each tick to that one's track.
//
// The rules rest on the claims of `apply` and `finish`, and on those of the tracks' types. The
// other methods' claims are only steps toward them.
import ./activity { Activity, running_ticks }
import ./cpu_track { CpuTrack }
import ./policy { Barrier, Folding, Policy }
import ./replay { Processor }
import ./rows { Callee, Row, TrackId, are_apart, on_track }
import ./rules
import ./trace { Event, Name, Ticks }
import ./track { Track }

part scheduler/interrupts, scheduler/terms, scheduler/tracks

// Tracks that are in use have to grow again after a trim, so it mustn't come more often than this.
const min_events_between_trims = 10_000

pub type Scheduler {
  now: Ticks,
  since: Ticks,  // the start of the trace, or the end of the last gap
  pub readonly cpu: CpuTrack,
  interrupts: List<TrackId> = [],  // those being handled, with the innermost last
  tracks: Map<TrackId, Track> = Map(),

  // Gaps divide the trace into stretches. A gap only visits the tracks that were used in the one
  // that it ends, and a track catches up when it's next used.
  stretch: Int = 1,
  in_use: List<TrackId> = [],

  events_until_trim: Int = min_events_between_trims,

  // `--brief`, which is the same in every policy that it's given.
  pub readonly brief: ProofOnly<Ticks>,

  // Every event so far.
  pub readonly applied: ProofOnly<List<Event>> = proof_only([]),
}
  claim @since <= @cpu.turn.start <= @now - @cpu.turn.ticks
  claim every id in @interrupts { id is :interrupt(_) }
  claim every id, track in @tracks { track.id == id and id != :cpu and track.brief == @brief }
  claim every _, track in @tracks { track.stack.now <= @now }
  claim every j in 0..@interrupts.size {
    every i in 0..j { @interrupts[i] != @interrupts[j] }
  }

  // A track that's in use knows of every gap, and any other has done nothing since the last one.
  claim every gap in @cpu.gaps { gap.end <= @since }
  claim @stretch > 0
  claim every id in @in_use { @tracks.get(id)?.stretch == @stretch }
  claim every id, track in @tracks {
    if track.stretch == @stretch {
      @in_use.has(id) and track.since() == @since and track.gaps == @cpu.gaps
    } else {
      track.stretch < @stretch
        and track.is_idle()
        and track.stack.now <= @since
        and are_apart(track.written, @cpu.gaps)
    }
  }

  // A task's turns have the ticks that its track has.
  claim every id: TrackId {
    if id is :unknown | :task(_) { @cpu.ticks_of(id) == @ticks_of(id) }
  }

  // Only the passing of time changes a track's ticks.
  claim every method except [track, apply, run_until] { @has_ticks_of(old self) }

  // Only a switch begins a turn.
  claim every method except [track, apply, act, switch_to] {
    every task: Name { @cpu.count_of(task) == (old self).cpu.count_of(task) }
  }

  // No method folds anything at a barrier. Those that take a policy claim that for themselves.
  claim every method except [
    track,
    apply,
    act,
    enter,
    exit,
    switch_to,
    begin_interrupt,
    end_interrupt,
  ] {
    every barrier: Barrier {
      if (old self).avoids(barrier) { @avoids(barrier) }
    }
  }

pub fn Scheduler.new(start: Ticks, brief: ProofOnly<Ticks>) -> Scheduler {
  claim every barrier: Barrier { result.avoids(barrier) }

  Scheduler { now: start, since: start, cpu: CpuTrack(start), brief }
}

pub fn Scheduler.apply(edit self, event: Event, policy: Policy, edit out: List<Row>) {
  require event.at >= @now
  proved require policy.limits.brief == @brief
  proved require @has_right_handlers()
  claim @applied == old @applied + [event]
  claim @adds_turn_of(old self, event)
  claim merges_rows(old self, self, old out, out)
  claim policy.is_obeyed(old self, self)

  // It does what the event means.
  claim @processor() == (old self).processor().after(event)
  claim @cpu.gaps == old @cpu.gaps + replay.gap_before(event, old @now)
  claim every id: TrackId {
    @activity_of(id) == replay.step((old self).activity_of(id), id, (old self).processor(), event)
  }

  @events_until_trim -= 1
  if @events_until_trim == 0 { @trim() }

  @applied = proof_only(@applied + [event])

  // The time since the last event goes to whoever was running, unless it's a gap.
  if event.action is not :lost(_) { @run_until(event.at) }
  prove merges_rows(old self, self, old out, out)
  @act(event, policy, edit out)
}

fn Scheduler.running(self) -> TrackId { @interrupts.last() else @cpu.turn.task }

fn Scheduler.run_until(edit self, at: Ticks) {
  proved require at >= @now
  claim @differs_only_on(old self, @running())
  claim @activity_of(@running()) == (old self).activity_of(@running()).run(old @now, at)
  claim @now == at
  claim every id: TrackId { @rows_of(id) == (old self).rows_of(id) }
  claim every id: TrackId {
    @ticks_of(id) == (old self).ticks_of(id) + if id == @running() { at - old @now } else { 0 }
  }

  elapsed = at - @now
  if elapsed == 0 { return }

  @track(@running()).run_until(at)
  if @interrupts.is_empty() { @cpu.run_for(elapsed) }
  @now = at
}

// Does what an event says, once any running time before it has been counted.
inline fn Scheduler.act(edit self, event: Event, policy: Policy, edit out: List<Row>) {
  proved require policy.limits.brief == @brief
  proved require @has_right_handlers()
  proved require if event.action is :lost(_) { @now <= event.at } else { @now == event.at }
  claim @adds_turn_of(old self, event)
  claim merges_rows(old self, self, old out, out)
  claim @processor() == (old self).processor().after(event)
  claim @cpu.gaps == old @cpu.gaps + replay.gap_before(event, old @now)
  claim every id: TrackId {
    @activity_of(id) == replay.act((old self).activity_of(id), id, (old self).processor(), event)
  }

  claim policy.is_obeyed(old self, self)

  match event.action {
    :enter(name, is_named) => @enter(@running(), :function(name), is_named, policy, edit out)
    :exit(name) => @exit(@running(), :function(name), policy, edit out)
    :switch(task) => @switch_to(task, policy, edit out)
    :irq(name) => @begin_interrupt(:interrupt(name), policy, edit out)
    :iret(name) => @end_interrupt(:interrupt(name), policy, edit out)
    :miss(task) => @miss(:task(task), edit out)
    :lost(count) => @skip_gap(event.at, count, edit out)
  }
}

fn Scheduler.switch_to(edit self, task: Name, policy: Policy, edit out: List<Row>) {
  claim merges_rows(old self, self, old out, out)
  claim @differs_only_on(old self, :unknown)
  claim @activity_of(:unknown) == (old self).activity_of(:unknown).cut_off(@now)
  claim policy.is_obeyed(old self, self)
  claim every name: Name {
    @cpu.count_of(name) == (old self).cpu.count_of(name) + if name == task { 1 } else { 0 }
  }

  // The unknown task's calls go on under its real name, where they can't be matched up.
  if @tracks.has(:unknown) { @cut_off(:unknown, edit out) }
  prove @differs_only_on(old self, :unknown)  // This shortens the search.

  spec (before, out_before) = (self, out)
  @cpu.switch_to(task, @now, policy, edit out)
  proof merges_cpu_rows(before, self, out_before, out)
  @add_track(:task(task))  // Even a task that runs for no time has a total.
}

// Nothing is known of the time since the last event, or of who is running after it.
fn Scheduler.skip_gap(edit self, end: Ticks, lost: Int?, edit out: List<Row>) {
  proved require end >= @now
  claim merges_rows(old self, self, old out, out)
  claim @processor() == Processor { now: end, since: end }
  claim every id: TrackId {
    @activity_of(id) == (old self).activity_of(id).cut_off(old @now)
  }

  claim @cpu.gaps == old @cpu.gaps + [Row { track: :cpu, start: old @now, end, detail: :gap(lost) }]

  @cut_off_turn(edit out)
  spec before = self
  ids = copy @in_use
  for i, id in ids {
    invariant @has_ticks_of(old self)
    invariant merges_rows(old self, self, old out, out)
    invariant @in_use == ids
    invariant @has_cut_off(before, ids[..i])
    invariant every other in ids[..i] { @tracks.get(other) is some(track) and track.is_idle() }

    @cut_off(id, edit out)
  }

  spec (idle, out_before) = (self, out)
  @cpu.skip_gap(end, lost, edit out)
  @now = end
  @since = end
  @interrupts.clear()
  @stretch += 1
  @in_use.clear()
  prove merges_rows(idle, self, out_before, out)
  prove every id: TrackId { @activity_of(id) == before.activity_of(id).cut_off(old @now) }
}

// Ends the turn at a gap, or at the end of the trace.
fn Scheduler.cut_off_turn(edit self, edit out: List<Row>) {
  claim merges_rows(old self, self, old out, out)
  claim @differs_only_on(old self, :unknown)
  claim @activity_of(:unknown) == (old self).activity_of(:unknown).cut_off(@now)

  if @tracks.has(:unknown) { @cut_off(:unknown, edit out) }
  spec (before, out_before) = (self, out)
  @cpu.cut_off(@now, edit out)
  proof merges_cpu_rows(before, self, out_before, out)
}

// Ends the trace at its last event.
pub fn Scheduler.finish(edit self, edit out: List<Row>) {
  claim merges_rows(old self, self, old out, out)

  // No call or tick is still waiting for a row.
  claim every id: TrackId {
    if id != :cpu { rules.account_for(@rows_of(id), @activity_of(id).ended) }
  }

  claim every id: TrackId { @activity_of(id) == (old self).activity_of(id).cut_off(@now) }
  claim every id: TrackId {
    if id != :cpu {
      rules.add_up_to(@rows_of(id), running_ticks(@activity_of(id).ran))
    }
  }

  // No turn is still waiting for a row.
  claim every id: TrackId {
    if id is :unknown | :task(_) {
      rules.turn_ticks(@cpu.written, id) == running_ticks(@activity_of(id).ran)
    }
  }

  claim every task: Name {
    rules.turn_count(@cpu.written, :task(task)) == (old self).cpu.count_of(task)
  }

  @cut_off_turn(edit out)
  spec before = self
  ids = @tracks.keys()
  for i, id in ids {
    invariant @has_ticks_of(old self)
    invariant merges_rows(old self, self, old out, out)
    invariant every other: TrackId { @tracks.has(other) == ids.has(other) }
    invariant @has_cut_off(before, ids[..i])
    invariant every other in ids[..i] { @has_finished(other) }

    @finish_track(id, edit out)
  }

  prove every id: TrackId { @activity_of(id) == before.activity_of(id).cut_off(old @now) }
}
