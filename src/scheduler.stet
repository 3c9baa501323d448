// Follows who has the processor, and hands each event and each tick to that one's track.
import ./rows { Row, TrackId }
import ./trace { Event, Ticks }
import ./track { Track }

// A task's time from one switch to the next.
data Turn { task: TrackId, start: Ticks, ticks: Ticks = 0 }

pub type Scheduler {
  now: Ticks,
  since: Ticks,  // when the trace began
  turn: Turn,
  tracks: Map<TrackId, Track> = Map(),
}

pub fn Scheduler.new(start: Ticks) -> Scheduler {
  Scheduler { now: start, since: start, turn: Turn { task: :unknown, start } }
}

pub fn Scheduler.apply(edit self, event: Event, edit out: List<Row>) {
  require event.at >= @now

  @run_until(event.at)
  match event.action {
    :enter(function) => @track(@turn.task).enter(function, event.at)
    :exit(function) => @track(@turn.task).exit(function, event.at, edit out)
    :switch(task) => @switch_to(:task(task), edit out)
    :irq(_) | :iret(_) | :miss(_) | :lost(_) => {}
  }
}

// Ends the trace at its last event.
pub fn Scheduler.finish(edit self, edit out: List<Row>) {
  @switch_to(:unknown, edit out)
  for _, edit track in @tracks { track.finish(@now, edit out) }
}

fn Scheduler.track(edit self, id: TrackId) -> edit Track {
  since = @since
  @tracks.get_or_insert_by(id, () => Track(id, since))
}

fn Scheduler.run_until(edit self, at: Ticks) {
  elapsed = at - @now
  if elapsed == 0 { return }

  @track(@turn.task).charge(elapsed)
  @turn.ticks += elapsed
  @now = at
}

fn Scheduler.switch_to(edit self, task: TrackId, edit out: List<Row>) {
  now = @now

  // The unknown task's calls go on under its real name, where they can't be matched up.
  if edit @tracks.get(:unknown) is some(unknown) { unknown.cut_off(now, edit out) }

  if @turn.task != :unknown or @turn.start < now {
    out.push(Row {
      track: :cpu,
      start: @turn.start,
      end: now,
      detail: :turn(@turn.task, @turn.ticks),
    })
  }

  // Even a task that runs for no time has a total.
  if task != :unknown { _ = @track(task) }
  @turn = Turn { task, start: now }
}
