// Decides which calls and turns may be folded.
import ./activity { Period }
import ./trace { Ticks }

// Each missed deadline has a window around it, in which nothing is folded.
pub data Limits {
  brief: Ticks,   // a call is brief if it runs for fewer ticks than this
  before: Ticks,  // how long before a miss its window opens
  after: Ticks,   // and how long after it the window closes
  turns: Ticks,   // a turn is brief if it runs for fewer ticks than this
  slice: Ticks,   // every multiple of this is an edge, and 0 means that there are none
}

pub spec fn Limits.window(self, miss: Int) -> Period {
  Period { start: miss - @before, end: miss + @after }
}

pub spec fn Limits.is_edge(self, time: Int) -> Bool { @slice > 0 and time % @slice == 0 }

// Something that keeps a span from being folded. A window or an edge does if it blocks that span.
// `slow` blocks no stretch of time, but keeps each call that runs so long, unless it's routine.
pub spec type Barrier = window(Period) | edge(Int) | slow(ticks: Int)

pub spec fn Barrier.blocks(self, start: Int, end: Int) -> Bool {
  match self {
    :window(window) => window.touches(start, end)
    :edge(edge) => start < edge < end
    :slow(_) => false
  }
}

pub spec fn Barrier.is_window_after(self, time: Int) -> Bool {
  self is :window(window) and time < window.start
}

// What's known when an event leaves the buffer.
pub data Policy {
  limits: Limits,
  last_miss: Ticks? = none,  // the latest whose window has opened, so it may be still to come
}

pub fn Policy.is_brief(self, ticks: Ticks) -> Bool { ticks < @limits.brief }

pub fn Policy.is_brief_turn(self, ticks: Ticks) -> Bool { ticks < @limits.turns }

// Says whether any window touches the time from `start` to the event that's leaving the buffer.
pub fn Policy.has_window_since(self, start: Ticks) -> Bool {
  @last_miss is some(miss) and start - miss <= @limits.after
}

// Says whether an edge lies strictly between two times.
pub fn Policy.has_edge_between(self, start: Ticks, end: Ticks) -> Bool {
  claim every barrier: Barrier {
    if barrier is :edge(_) and @covers(barrier) and barrier.blocks(start, end) { result }
  }

  @limits.slice > 0 and @limits.slice - start % @limits.slice < end - start
}

// Says that the policy allows for a barrier, as it does for any window that closes no later than
// the latest one.
pub spec fn Policy.covers(self, barrier: Barrier) -> Bool {
  match barrier {
    :window(window) =>
      @last_miss is some(miss) and window.start <= window.end <= miss + @limits.after
    :edge(edge) => @limits.is_edge(edge)
    :slow(ticks) => @limits.brief <= ticks
  }
}

// Whatever folds calls or turns, or holds tracks that do.
pub trait Folding {
  // Says that it has folded nothing that the barrier blocks.
  spec avoids(self, barrier: Barrier) -> Bool
}

// Says that a step folded nothing at any barrier that the policy covers.
pub spec fn Policy.is_obeyed<T: Folding>(self, before: T, after: T) -> Bool {
  every barrier: Barrier {
    if @covers(barrier) and before.avoids(barrier) { after.avoids(barrier) }
  }
}
