// One task's call stack and running time.
import ./rows { Call, Cut, Row, TrackId }
import ./trace { Name, Ticks }

// A call that hasn't ended yet.
data Frame {
  callee: Name,
  start: Ticks,
  ticks_at_start: Ticks,  // the track's `ticks` when it began
  caller_own: Ticks,      // the track's `own` when it began
}

pub type Track {
  pub readonly id: TrackId,
  pub readonly ticks: Ticks = 0,  // all its running time so far
  own: Ticks = 0,  // that of the innermost call itself, or if there's none, that outside any call
  open: List<Frame> = [],
}

pub fn Track.new(id: TrackId) -> Track { Track { id } }

// Counts time for which this track had the processor.
pub fn Track.charge(edit self, ticks: Ticks) {
  @ticks += ticks
  @own += ticks
}

pub fn Track.enter(edit self, callee: Name, at: Ticks) {
  @open.push(Frame { callee, start: at, ticks_at_start: @ticks, caller_own: @own })
  @own = 0
}

pub fn Track.exit(edit self, callee: Name, at: Ticks, edit out: List<Row>) {
  if @open.last()?.callee == callee { @write_call(at, none, edit out) }
}

// Ends every open call, because the trace doesn't show the rest of it.
pub fn Track.cut_off(edit self, at: Ticks, edit out: List<Row>) {
  while not @open.is_empty() { @write_call(at, :end, edit out) }
}

pub fn Track.finish(edit self, at: Ticks, edit out: List<Row>) {
  @cut_off(at, edit out)
  out.push(Row { track: @id, start: at, end: at, detail: :total(@ticks, @own) })
}

// Ends the innermost call, and gives it a row of its own.
fn Track.write_call(edit self, at: Ticks, cut: Cut?, edit out: List<Row>) {
  frame = @open.pop() else panic("a call is open")
  call = Call { callee: frame.callee, ticks: @ticks - frame.ticks_at_start, own: @own, cut }
  out.push(Row { track: @id, start: frame.start, end: at, detail: :call(call) })
  @own = frame.caller_own
}
