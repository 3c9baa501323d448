// The call stack and running time of one task or interrupt.
import ./rows { Call, Callee, Cut, Row, TrackId }
import ./trace { Ticks }

// A call that hasn't ended yet.
data Frame {
  callee: Callee,
  start: Ticks,
  ticks_at_start: Ticks,  // the track's `ticks` when it began
  caller_own: Ticks,      // the track's `own` when it began
}

pub type Track {
  pub readonly id: TrackId,
  pub readonly ticks: Ticks = 0,  // all its running time so far
  own: Ticks = 0,  // that of the innermost call itself, or if there's none, that outside any call
  since: Ticks,  // when the trace began
  open: List<Frame> = [],

  // How many frames each callee has. Without it, every stray exit would search the whole stack.
  open_counts: Map<Callee, Int> = Map(),
}

pub fn Track.new(id: TrackId, since: Ticks) -> Track { Track { id, since } }

// Counts time for which this track had the processor.
pub fn Track.charge(edit self, ticks: Ticks) {
  @ticks += ticks
  @own += ticks
}

pub fn Track.enter(edit self, callee: Callee, at: Ticks) {
  @open.push(Frame { callee, start: at, ticks_at_start: @ticks, caller_own: @own })
  @open_counts.increment(callee)
  @own = 0
}

pub fn Track.is_in(self, callee: Callee) -> Bool { (@open_counts.get(callee) else 0) > 0 }

pub fn Track.exit(edit self, callee: Callee, at: Ticks, edit out: List<Row>) {
  if @is_in(callee) {
    // Calls inside it that haven't exited were left by a long jump or an exception.
    while @open[@open.size - 1].callee != callee { @write_call(at, :end, edit out) }
    @write_call(at, none, edit out)
  } else if @open.is_empty() {
    @exit_earlier_call(callee, at, edit out)
  } else {
    @mark_stray_exit(callee, at, edit out)
  }
}

// Ends a call that was already running when the trace began, and so holds all that came since.
fn Track.exit_earlier_call(edit self, callee: Callee, at: Ticks, edit out: List<Row>) {
  call = Call { callee, ticks: @ticks, own: @own, cut: :start }
  out.push(Row { track: @id, start: @since, end: at, detail: :call(call) })
  @own = 0
}

// Shows an exit whose entry went missing as a call of no length.
pub fn Track.mark_stray_exit(edit self, callee: Callee, at: Ticks, edit out: List<Row>) {
  @enter(callee, at)
  @write_call(at, :start, edit out)
}

// Ends every open call, because the trace doesn't show the rest of it.
pub fn Track.cut_off(edit self, at: Ticks, edit out: List<Row>) {
  while not @open.is_empty() { @write_call(at, :end, edit out) }
}

pub fn Track.finish(edit self, at: Ticks, edit out: List<Row>) {
  @cut_off(at, edit out)
  out.push(Row { track: @id, start: at, end: at, detail: :total(@ticks, @own) })
}

// Ends the innermost call, and gives it a row of its own.
fn Track.write_call(edit self, at: Ticks, cut: Cut?, edit out: List<Row>) {
  frame = @open.pop() else panic("a call is open")
  @open_counts[frame.callee] -= 1
  call = Call { callee: frame.callee, ticks: @ticks - frame.ticks_at_start, own: @own, cut }
  out.push(Row { track: @id, start: frame.start, end: at, detail: :call(call) })
  @own = frame.caller_own
}
