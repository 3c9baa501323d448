// What one task or interrupt did, with nothing folded or forgotten. Only proofs use this: it's what
// the rows are judged against, so it shares no code with a Track.
import ./rows { Callee, Cut }

pub spec data Period { start: Int, end: Int }

pub spec fn Period.touches(self, start: Int, end: Int) -> Bool { start <= @end and @start <= end }

pub spec data OpenCall { callee: Callee, start: Int, is_named: Bool }

pub spec data EndedCall {
  callee: Callee,
  start: Int,
  end: Int,
  ticks: Int,  // how long its track had the processor in between
  depth: Int,  // how many open calls were around it
  cut: Cut?,
  is_routine: Bool,  // `--fold` names it, or a call that was around it
}

pub spec data Activity {
  ran: List<Period> = [],       // when it had the processor
  open: List<OpenCall> = [],    // with the innermost last
  ended: List<EndedCall> = [],  // in the order in which they ended
}

pub spec fn running_ticks(ran: [Period]) -> Int { ran.sum(period => period.end - period.start) }

pub spec fn ticks_since(ran: [Period], time: Int) -> Int {
  claim if every period in ran { period.start <= period.end <= time } { result == 0 }

  ran.sum(period => max(period.end, time) - max(period.start, time))
}

pub spec fn Activity.run(self, start: Int, end: Int) -> Activity {
  if start < end { Activity { ..self, ran: @ran + [Period { start, end }] } } else { self }
}

pub spec fn Activity.is_in(self, callee: Callee) -> Bool {
  any call in @open { call.callee == callee }
}

pub spec fn Activity.enter(self, callee: Callee, at: Int, is_named: Bool) -> Activity {
  Activity { ..self, open: @open + [OpenCall { callee, start: at, is_named }] }
}

pub spec fn Activity.end_innermost(self, at: Int, cut: Cut?) -> Activity {
  innermost = @open.last() else return self
  depth = @open.size - 1
  call = EndedCall {
    callee: innermost.callee,
    start: innermost.start,
    end: at,
    ticks: ticks_since(@ran, innermost.start),
    depth,
    cut,
    is_routine: any around in @open { around.is_named },
  }

  Activity { ..self, open: @open[..depth], ended: @ended + [call] }
}

pub spec fn Activity.cut_off(self, at: Int) -> Activity {
  decreases @open.size
  claim result.open.is_empty() and result.ran == @ran

  if @open.is_empty() { self } else { @end_innermost(at, :end).cut_off(at) }
}

pub spec fn Activity.exit_unentered(self, callee: Callee, start: Int, at: Int) -> Activity {
  @enter(callee, start, is_named: false).end_innermost(at, :start)
}

// `since` is the start of the trace, or the end of the last gap.
pub spec fn Activity.exit(self, callee: Callee, since: Int, at: Int) -> Activity {
  if @is_in(callee) { return @unwind(callee, at) }
  @exit_unentered(callee, if @open.is_empty() { since } else { at }, at)
}

// Ends the innermost call of `callee`, and cuts off the calls inside it.
pub spec fn Activity.unwind(self, callee: Callee, at: Int) -> Activity {
  decreases @open.size
  claim result.ran == @ran and result.open.is_prefix_of(@open)
  claim if @is_in(callee) {
    @open.get(result.open.size) is some(call) and call.callee == callee
  }

  innermost = @open.last() else return self
  if innermost.callee == callee { return @end_innermost(at, none) }
  @end_innermost(at, :end).unwind(callee, at)
}
