// Says which calls and turns the options allow to be folded. A track asks as each one ends, and may
// still keep it for a reason of its own, such as that it's cut.
//
// `--fold` brings two terms, and all the code uses them in these senses:
// - A call is *named* if `--fold` names its function. The parser looks that up.
// - A call is *routine* if it's named, or is inside a named call on the same track. It may then be
//   folded however long it runs.
import ./activity { Period }
import ./trace { Ticks }

// The options that are lengths of time. They say which calls and turns are brief, and where nothing
// is folded: in the window around each missed deadline, and across each edge.
pub data Limits {
  brief: Ticks,   // a call is brief if it runs for fewer ticks than this
  before: Ticks,  // how long before a miss its window opens
  after: Ticks,   // and how long after it the window closes
  turns: Ticks,   // a turn is brief if it runs for fewer ticks than this
  slice: Ticks,   // every multiple of this is an edge, and 0 means that there are none
}

pub spec fn Limits.window(self, miss: Int) -> Period {
  Period { start: miss - @before, end: miss + @after }
}

pub spec fn Limits.is_edge(self, time: Int) -> Bool { @slice > 0 and time % @slice == 0 }

// A window or an edge. No span is folded if a barrier blocks it.
pub spec type Barrier = window(Period) | edge(Int)

pub spec fn Barrier.blocks(self, start: Int, end: Int) -> Bool {
  match self {
    :window(window) => window.touches(start, end)
    :edge(edge) => start < edge < end
  }
}

pub spec fn Barrier.is_window_after(self, time: Int) -> Bool {
  self is :window(window) and time < window.start
}

// What's known when an event leaves the buffer.
pub data Policy {
  limits: Limits,
  last_miss: Ticks? = none,  // the latest whose window has opened, so it may be still to come
}

// `ticks` is the call's running time, and `end` is the time of the event that's leaving the buffer.
pub fn Policy.may_fold_call(
  self,
  start: Ticks,
  end: Ticks,
  ticks: Ticks,
  is_routine: Bool,
) -> Bool {
  (is_routine or ticks < @limits.brief) and @is_clear(start, end)
}

pub fn Policy.may_fold_turn(self, start: Ticks, end: Ticks, ticks: Ticks) -> Bool {
  ticks < @limits.turns and @is_clear(start, end)
}

fn Policy.is_clear(self, start: Ticks, end: Ticks) -> Bool {
  not @has_window_since(start) and not @has_edge_between(start, end)
}

// Says whether any window touches the time from `start` to the event that's leaving the buffer.
pub fn Policy.has_window_since(self, start: Ticks) -> Bool {
  @last_miss is some(miss) and start - miss <= @limits.after
}

// Says whether an edge lies strictly between two times.
pub fn Policy.has_edge_between(self, start: Ticks, end: Ticks) -> Bool {
  claim every barrier: Barrier {
    if barrier is :edge(_) and @covers(barrier) and barrier.blocks(start, end) { result }
  }

  @limits.slice > 0 and @limits.slice - start % @limits.slice < end - start
}

// Says that the policy allows for a barrier, as it does for any window that closes no later than
// the latest one.
pub spec fn Policy.covers(self, barrier: Barrier) -> Bool {
  match barrier {
    :window(window) =>
      @last_miss is some(miss) and window.start <= window.end <= miss + @limits.after
    :edge(edge) => @limits.is_edge(edge)
  }
}

// Whatever folds calls or turns, or holds tracks that do.
pub trait Folding {
  // Says that it has folded nothing that the barrier blocks.
  spec avoids(self, barrier: Barrier) -> Bool
}

// Says that a step folded nothing at any barrier that the policy covers.
pub spec fn Policy.is_obeyed<T: Folding>(self, before: T, after: T) -> Bool {
  every barrier: Barrier {
    if @covers(barrier) and before.avoids(barrier) { after.avoids(barrier) }
  }
}
