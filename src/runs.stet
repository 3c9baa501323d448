// Folded calls that have no row yet.
import ./activity { EndedCall }
import ./rows { Callee, Row, Summary, TrackId }
import ./rules { at_depth, summarizes }
import ./trace { Ticks }

pub type Run {
  pub readonly depth: Size,  // how many open calls are around it
  pub readonly start: Ticks,
  pub readonly end: Ticks,
  pub readonly summary: Summary,
  pub readonly calls: ProofOnly<List<EndedCall>>,
}
  claim summarizes(@summary, @start, @end, @calls)
  claim @calls.last() is some(last) and last.depth == @depth

// A run of just one call, which ran for `own` ticks itself and made the calls in `inner`.
pub fn Run.of_call(
  callee: Callee,
  depth: Size,
  start: Ticks,
  end: Ticks,
  own: Ticks,
  inner: Run?,
  call: ProofOnly<EndedCall>,
) -> Run {
  proved require call == EndedCall {
    ..call,
    callee,
    start,
    end,
    ticks: own + (inner?.summary.ticks else 0),
    depth,
    cut: none,
  }

  proved require if inner is some(run) {
    run.depth > depth and start <= run.start and run.end <= end
  }

  claim result.depth == depth and result.start == start and result.end == end
  claim result.summary.ticks == call.ticks and result.calls == calls_of(inner) + [call]

  var summary = Summary { callee, ticks: own, count: 1, nested: 0 }
  if inner is some(run) {
    summary.ticks += run.summary.ticks
    summary.nested = run.summary.count + run.summary.nested
  }

  prove at_depth(calls_of(inner), depth) == []
  Run { depth, start, end, summary, calls: proof_only(calls_of(inner) + [call]) }
}

spec fn calls_of(run: Run?) -> [EndedCall] {
  if run is some(known) { known.calls } else { [] }
}

fn Run.followed_by(self, next: Run) -> Run {
  proved require next.depth == @depth and @start <= next.start and @end <= next.end

  summary = Summary {
    callee: if @summary.callee == next.summary.callee { @summary.callee } else { none },
    ticks: @summary.ticks + next.summary.ticks,
    count: @summary.count + next.summary.count,
    nested: @summary.nested + next.summary.nested,
  }

  Run {
    depth: @depth,
    start: @start,
    end: next.end,
    summary,
    calls: proof_only(@calls + next.calls),
  }
}

pub fn Run.row(self, track: TrackId) -> Row {
  Row { track, start: @start, end: @end, detail: :summary(@summary) }
}

// The rest is about a track's waiting runs, which have the deepest last.

pub spec fn calls_in(waiting: [Run]) -> [EndedCall] { waiting.flat_map(run => run.calls) }

pub spec fn ticks_in(waiting: [Run]) -> Int { waiting.sum(run => run.summary.ticks) }

pub spec fn ticks_at_depth(waiting: [Run], depth: Int) -> Int {
  claim if every run in waiting { run.depth != depth } { result == 0 }

  waiting.sum(run => if run.depth == depth { run.summary.ticks } else { 0 })
}

// Says that `more` has the calls and the ticks of `fewer`, and those of one more run.
spec fn adds_run(fewer: [Run], more: [Run], run: Run) -> Bool {
  calls_in(more) == calls_in(fewer) + run.calls
    and ticks_in(more) == ticks_in(fewer) + run.summary.ticks
    and every depth: Int {
      added = if depth == run.depth { run.summary.ticks } else { 0 }
      ticks_at_depth(more, depth) == ticks_at_depth(fewer, depth) + added
    }
}

// Takes the last run, if it's at this depth.
pub fn pop_run(edit waiting: List<Run>, depth: Size) -> Run? {
  claim if result is some(run) { adds_run(waiting, old waiting, run) }

  if waiting.last()?.depth == depth { waiting.pop() } else { none }
}

// Joins a run to the last one if that's at the same depth, and otherwise puts it last.
pub fn push_run(edit waiting: List<Run>, take run: Run) {
  proved require if waiting.last() is some(last) { last.start <= run.start and last.end <= run.end }
  claim adds_run(old waiting, waiting, run)

  joined = if pop_run(edit waiting, run.depth) is some(last) { last.followed_by(run) } else { run }
  waiting.push(joined)
}
