// The open calls and the running time of one task or interrupt. It knows nothing of rows.
import ./activity { Activity, running_ticks, ticks_since }
import ./rows { Call, Callee, Cut }
import ./trace { Ticks }

// A call that hasn't ended yet.
pub data Frame {
  callee: Callee,
  start: Ticks,
  ticks_at_start: Ticks,  // the stack's `ticks` when it began
  caller_own: Ticks,      // the stack's `own` when it began
  is_routine: Bool,       // see policy.stet
}

// The start of a stretch, and the stack's counts at that time.
pub data Origin { at: Ticks, ticks: Ticks = 0, own: Ticks = 0 }

pub type CallStack {
  pub readonly now: Ticks = 0,
  pub readonly ticks: Ticks = 0,  // all the running time so far
  pub readonly own: Ticks = 0,    // that of the innermost call itself, or else that outside any
  pub readonly origin: Origin = Origin { at: 0 },
  pub readonly open: List<Frame> = [],

  // How many frames each callee has. Without it, every stray exit would search the whole stack.
  open_counts: Map<Callee, Int> = Map(),

  // All that the task or interrupt has done, unthinned.
  pub readonly activity: ProofOnly<Activity> = proof_only(Activity {}),
}
  // Its ticks and its calls are those of its activity.
  claim @ticks == running_ticks(@activity.ran)
  claim @open.size == @activity.open.size and every i, frame in @open {
    frame.callee == @activity.open[i].callee and frame.start == @activity.open[i].start
  }
  claim every i, frame in @open {
    frame.is_routine == any call in @activity.open[..i + 1] { call.is_named }
  }
  claim every callee: Callee {
    (@open_counts.get(callee) else 0) == @open.count(frame => frame.callee == callee)
  }

  // It forgets a function that has no open call, so its memory doesn't grow as calls end.
  claim every _, count in @open_counts { count > 0 }

  // A call's running time is the stack's since it began.
  claim every period in @activity.ran { period.start <= period.end <= @now }
  claim @ticks - @origin.ticks == ticks_since(@activity.ran, @origin.at)
  claim every frame in @open {
    @ticks - frame.ticks_at_start == ticks_since(@activity.ran, frame.start)
  }

  // The open calls nest.
  claim @origin.at <= @now
  claim every frame in @open { @origin.at <= frame.start <= @now }
  claim every j in 0..@open.size {
    every i in 0..j { @open[i].start <= @open[j].start }
  }

pub fn CallStack.new() -> CallStack { CallStack {} }

pub fn CallStack.depth(self) -> Size { @open.size }

pub fn CallStack.is_in(self, callee: Callee) -> Bool {
  claim result == @activity.is_in(callee)

  (@open_counts.get(callee) else 0) > 0
}

// Begins afresh at `since`, which is the start of the trace or the end of the last gap.
pub fn CallStack.begin_stretch(edit self, since: Ticks) {
  proved require @open.is_empty() and @now <= since

  @now = since
  @origin = Origin { at: since, ticks: @ticks, own: @own }
}

// Passes time in which something else has the processor.
pub fn CallStack.wait_until(edit self, time: Ticks) {
  require time >= @now

  @now = time
}

// Passes time in which this task or interrupt has the processor.
pub fn CallStack.run_until(edit self, time: Ticks) {
  require time >= @now

  @activity = proof_only(@activity.run(@now, time))
  @ticks += time - @now
  @own += time - @now
  @now = time
}

pub fn CallStack.push(edit self, callee: Callee, is_named: Bool) {
  is_routine = is_named or (@open.last() is some(caller) and caller.is_routine)
  @open.push(Frame { callee, start: @now, ticks_at_start: @ticks, caller_own: @own, is_routine })
  @open_counts.increment(callee)
  @activity = proof_only(@activity.enter(callee, @now, is_named))
  @own = 0
}

// Ends the innermost call, and returns it with its start.
pub fn CallStack.pop(edit self, cut: Cut?) -> (Ticks, Call) {
  frame = @open.pop() else panic("a call is open")
  count_down(edit @open_counts, frame.callee)
  @activity = proof_only(@activity.end_innermost(@now, cut))
  own = replace(edit @own, frame.caller_own)
  (frame.start, Call { callee: frame.callee, ticks: @ticks - frame.ticks_at_start, own, cut })
}

fn count_down(edit counts: Map<Callee, Int>, callee: Callee) {
  if counts[callee] == 1 { counts.swap_remove(callee) } else { counts[callee] -= 1 }
}

// Ends a call that was already running at the origin, and so holds all that came since.
pub fn CallStack.end_earlier_call(edit self, callee: Callee) -> Call {
  proved require @open.is_empty()

  @activity = proof_only(@activity.exit_unentered(callee, @origin.at, @now))
  own = replace(edit @own, @origin.own)
  Call { callee, ticks: @ticks - @origin.ticks, own: own - @origin.own, cut: :start }
}

// Hands over the time that was spent outside any call, at the end of the trace.
pub fn CallStack.take_own(edit self) -> Ticks {
  proved require @open.is_empty()

  replace(edit @own, 0)
}

// Frees all the memory that the open calls don't need.
pub fn CallStack.trim(edit self) {
  @open.shrink_to_fit()
  @open_counts.shrink_to_fit()
}
