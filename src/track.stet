// The call stack and running time of one task or interrupt, and the folding of its calls.
//
// A call is judged when it exits. A brief or routine one joins its caller's run, and the runs wait
// here, as the caller may be folded too. Once something inside a call has a row, that call is
// kept, so all the waiting runs are written first. That puts the rows in order of their ends.
import ./activity { Activity, EndedCall, running_ticks, ticks_since }
import ./policy { Barrier, Folding, Policy }
import ./rows { Call, Callee, Cut, Row, TrackId, are_apart, nest_properly, puts_out, write }
import ./rules
import ./runs { Run, calls_in, pop_run, push_run, ticks_at_depth, ticks_in }
import ./trace { Ticks }

// A call that hasn't ended yet.
data Frame {
  callee: Callee,
  start: Ticks,
  ticks_at_start: Ticks,  // the track's `ticks` when it began
  caller_own: Ticks,      // the track's `own` when it began
  is_routine: Bool,       // see policy.stet
}

// The start of a stretch, and the track's counts at that time.
data Origin { at: Ticks, ticks: Ticks = 0, own: Ticks = 0 }

pub type Track {
  pub readonly id: TrackId,
  pub readonly stretch: Int = 0,  // the Scheduler's when it was last used, or 0 before that
  pub readonly now: Ticks = 0,
  pub readonly ticks: Ticks = 0,  // all its running time so far
  own: Ticks = 0,  // that of the innermost call itself, or if there's none, that outside any call
  origin: Origin = Origin { at: 0 },
  open: List<Frame> = [],
  kept: Size = 0,        // the calls in `open[..kept]` can't be folded any more
  runs: List<Run> = [],  // at most one for each depth, with the deepest last

  // How many frames each callee has. Without it, every stray exit would search the whole stack.
  open_counts: Map<Callee, Int> = Map(),

  // `--brief`, which is the same in every policy that it's given.
  pub readonly brief: ProofOnly<Ticks>,

  // Every row that this track has put out.
  pub readonly written: ProofOnly<List<Row>> = proof_only([]),

  // The calls that the written rows stand for.
  reported: ProofOnly<List<EndedCall>> = proof_only([]),

  // Every gap before its stretch.
  pub readonly gaps: ProofOnly<List<Row>> = proof_only([]),

  // All that this track has done, unthinned.
  pub readonly activity: ProofOnly<Activity> = proof_only(Activity {}),
}
  // Its ticks and its stack are those of its activity.
  claim @ticks == running_ticks(@activity.ran)
  claim @open.size == @activity.open.size and every i, frame in @open {
    frame.callee == @activity.open[i].callee and frame.start == @activity.open[i].start
  }
  claim every i, frame in @open {
    frame.is_routine == any call in @activity.open[..i + 1] { call.is_named }
  }
  claim every callee: Callee {
    (@open_counts.get(callee) else 0) == @open.count(frame => frame.callee == callee)
  }

  // It forgets a function that has no open call, so its memory doesn't grow as calls end.
  claim every _, count in @open_counts { count > 0 }

  // No call is lost or counted twice: each that has ended is in one row, or is waiting for one.
  claim rules.account_for(@written, @reported)
  claim @activity.ended == @reported + calls_in(@runs)

  // A call that's neither brief nor routine has a row of its own.
  claim rules.shows_slow_calls(@written, @activity.ended, @brief)

  // A call's running time is the track's since it began.
  claim every period in @activity.ran { period.start <= period.end <= @now }
  claim @ticks - @origin.ticks == ticks_since(@activity.ran, @origin.at)
  claim every frame in @open {
    @ticks - frame.ticks_at_start == ticks_since(@activity.ran, frame.start)
  }

  // If a call can still be folded, all the time of its ended callees is in the run inside it.
  claim every i, frame in @open {
    before_own = if @open.get(i + 1) is some(next) {
      next.ticks_at_start - next.caller_own
    } else {
      @ticks - @own
    }

    i < @kept or before_own == frame.ticks_at_start + ticks_at_depth(@runs, i + 1)
  }

  // No tick is lost or counted twice: each is in one row, or is waiting for one.
  claim @ticks
    == @written.sum(row => row.own_ticks())
      + ticks_in(@runs)
      + @open.sum(frame => frame.caller_own)
      + @own

  claim @kept <= @open.size
  claim nest_properly(@written)
  claim every row in @written { row.track == @id }

  // No row reaches into a gap, and those still to come begin after the last one.
  claim are_apart(@written, @gaps)
  claim every gap in @gaps { gap.end <= @origin.at }

  // The rest say why the rows that are still to come will nest too. First, the open calls nest.
  claim @origin.at <= @now
  claim every frame in @open { @origin.at <= frame.start <= @now }
  claim every j in 0..@open.size {
    every i in 0..j { @open[i].start <= @open[j].start }
  }

  // The waiting runs follow one another, and each is inside just the calls that made it.
  claim every run in @runs {
    @origin.at <= run.start <= run.end <= @now and run.depth <= @open.size
  }
  claim every j in 0..@runs.size {
    every i in 0..j {
      @runs[i].end <= @runs[j].start and @runs[i].depth < @runs[j].depth
    }
  }
  claim every run in @runs {
    every i, frame in @open {
      if i < run.depth { frame.start <= run.start } else { run.end <= frame.start }
    }
  }

  // A written row is before every run, and is either inside a kept call or before it.
  claim every row in @written {
    row.end <= @now and (row.end <= @origin.at or @origin.at <= row.start)
  }
  claim every row in @written {
    every run in @runs { row.end <= run.start }
  }
  claim every row in @written {
    every i, frame in @open {
      row.end <= frame.start or (i < @kept and frame.start <= row.start)
    }
  }

  // No method folds anything at a barrier. For an entry or an exit, that depends on the policy.
  claim every method except [enter, push_frame, exit, fold_call] {
    every barrier: Barrier {
      if (old self).avoids(barrier) { @avoids(barrier) }
    }
  }

// Says that no summary has anything that a barrier keeps, whether it's written or waiting.
spec fn Track.has_folded_outside(self, barrier: Barrier) -> Bool {
  rules.fold_nothing_at(@written, barrier)
    and every run in @runs { not barrier.blocks(run.start, run.end) }
}

pub Track is Folding {
  // Says too that no run would reach across a window if an open call joined it.
  spec fn avoids(self, barrier: Barrier) -> Bool {
    claim if barrier.is_window_after(@now) { result }

    @has_folded_outside(barrier) and every run in @runs {
      if @open.get(run.depth) is some(next) and barrier is :window(_) {
        not barrier.blocks(run.start, next.start)
      }
    }
  }
}

pub spec fn Track.since(self) -> Int { @origin.at }

// Says that no call is open, or waiting for its row.
pub spec fn Track.is_idle(self) -> Bool {
  @open.is_empty() and @runs.is_empty() and @activity.open.is_empty()
}

pub fn Track.new(id: TrackId, brief: ProofOnly<Ticks>) -> Track { Track { id, brief } }

// Begins afresh at `since`, which is the start of the trace or the end of the last gap.
pub fn Track.begin_stretch(edit self, stretch: Int, since: Ticks, gaps: ProofOnly<List<Row>>) {
  proved require @is_idle() and @now <= since and are_apart(@written, gaps)
  proved require every gap in gaps { gap.end <= since }

  @stretch = stretch
  @now = since
  @origin = Origin { at: since, ticks: @ticks, own: @own }
  @gaps = gaps
}

pub fn Track.depth(self) -> Size { @open.size }

// Frees all the memory that its open calls and waiting runs don't need.
pub fn Track.trim(edit self) {
  @open.shrink_to_fit()
  @runs.shrink_to_fit()
  @open_counts.shrink_to_fit()
}

// Passes time in which something else has the processor.
pub fn Track.wait_until(edit self, time: Ticks) {
  require time >= @now

  @now = time
}

// Passes time in which this track has the processor.
pub fn Track.run_until(edit self, time: Ticks) {
  require time >= @now

  @activity = proof_only(@activity.run(@now, time))
  @ticks += time - @now
  @own += time - @now
  @now = time
}

pub fn Track.enter(edit self, callee: Callee, is_named: Bool, policy: Policy, edit out: List<Row>) {
  claim puts_out(old @written, @written, old out, out)
  claim @activity == (old @activity).enter(callee, @now, is_named)
  claim policy.is_obeyed(old self, self)

  // A run ends at a window, even one in which this track made no calls.
  if @runs.last() is some(run) and policy.has_window_since(run.start) { @write_runs(edit out) }
  @push_frame(callee, is_named)
}

fn Track.push_frame(edit self, callee: Callee, is_named: Bool) {
  is_routine = is_named or (@open.last() is some(caller) and caller.is_routine)
  @open.push(Frame { callee, start: @now, ticks_at_start: @ticks, caller_own: @own, is_routine })
  @open_counts.increment(callee)
  @activity = proof_only(@activity.enter(callee, @now, is_named))
  @own = 0
}

pub fn Track.is_in(self, callee: Callee) -> Bool {
  claim result == @activity.is_in(callee)

  (@open_counts.get(callee) else 0) > 0
}

pub fn Track.exit(edit self, callee: Callee, policy: Policy, edit out: List<Row>) {
  proved require policy.limits.brief == @brief
  claim puts_out(old @written, @written, old out, out)
  claim @activity == (old @activity).exit(callee, @since(), @now)
  claim policy.is_obeyed(old self, self)

  if @is_in(callee) {
    // Calls inside it that haven't exited were left by a long jump or an exception.
    while @open[@open.size - 1].callee != callee {
      invariant @activity.unwind(callee, @now) == (old @activity).unwind(callee, @now)

      // This shortens the search.
      prove @activity.unwind(callee, @now)
        == @activity.end_innermost(@now, :end).unwind(callee, @now)
      @write_call(:end, edit out)
    }

    if @can_fold(policy) {
      if @begins_slice(policy) { @write_runs_to(@open.size - 1, edit out) }
      @fold_call()
    } else {
      @write_call(none, edit out)
    }
  } else if @open.is_empty() {
    @exit_earlier_call(callee, edit out)
  } else {
    @mark_stray_exit(callee, edit out)
  }
}

// Ends a call that was already running at the origin, and so holds all that came since.
fn Track.exit_earlier_call(edit self, callee: Callee, edit out: List<Row>) {
  proved require @open.is_empty()
  claim puts_out(old @written, @written, old out, out)
  claim @activity == (old @activity).exit_unentered(callee, @since(), @now)

  @write_runs(edit out)
  call = Call { callee, ticks: @ticks - @origin.ticks, own: @own - @origin.own, cut: :start }
  write(edit @written, edit out, Row {
    track: @id,
    start: @origin.at,
    end: @now,
    detail: :call(call),
  })

  @own = @origin.own
  @activity = proof_only(@activity.exit_unentered(callee, @origin.at, @now))
  @reported = proof_only(@activity.ended)
}

// Shows an exit whose entry went missing as a call of no length.
pub fn Track.mark_stray_exit(edit self, callee: Callee, edit out: List<Row>) {
  claim puts_out(old @written, @written, old out, out)
  claim @activity == (old @activity).exit_unentered(callee, @now, @now)

  @push_frame(callee, is_named: false)
  @write_call(:start, edit out)
}

// Marks a missed deadline, and keeps every call that's open.
pub fn Track.miss(edit self, edit out: List<Row>) {
  claim @kept == old @open.size
  claim puts_out(old @written, @written, old out, out)

  @write_runs(edit out)
  write(edit @written, edit out, Row { track: @id, start: @now, end: @now, detail: :miss })
}

// Ends every open call, because the trace doesn't show the rest of it.
pub fn Track.cut_off(edit self, edit out: List<Row>) {
  claim puts_out(old @written, @written, old out, out)
  claim @activity == (old @activity).cut_off(@now)
  claim @is_idle()

  while not @open.is_empty() {
    invariant @activity.cut_off(@now) == (old @activity).cut_off(@now)

    @write_call(:end, edit out)
  }

  @write_runs(edit out)
}

pub fn Track.finish(edit self, edit out: List<Row>) {
  claim puts_out(old @written, @written, old out, out)
  claim @activity == (old @activity).cut_off(@now)
  claim rules.account_for(@written, @activity.ended)
  claim rules.add_up_to(@written, old @ticks) and @written.size > old @written.size

  @cut_off(edit out)
  write(edit @written, edit out, Row {
    track: @id,
    start: @now,
    end: @now,
    detail: :total(@ticks, @own),
  })

  @own = 0
}

// Says whether the innermost call would be folded if it exited now.
fn Track.can_fold(self, policy: Policy) -> Bool {
  frame = @open[@open.size - 1]
  @open.size > @kept
    and policy.may_fold_call(frame.start, @now, @ticks - frame.ticks_at_start, frame.is_routine)
}

// Says whether the innermost call would take its caller's run across an edge. That isn't known
// until it exits, as one that begins on an edge may have no length. If so, its callers all cross
// that edge, so they're kept.
fn Track.begins_slice(self, policy: Policy) -> Bool {
  @runs.last_where(run => run.depth < @open.size) is some(run)
    and run.depth == @open.size - 1
    and policy.has_edge_between(run.start, @now)
}

// Says that a barrier blocks neither the innermost call nor the run that it would make.
spec fn Track.can_fold_at(self, barrier: Barrier) -> Bool {
  frame = @open.last() else return false
  if barrier is :window(window) { return window.start <= window.end < frame.start }

  not barrier.blocks(frame.start, @now) and every run in @runs {
    run.depth != @open.size - 1 or not barrier.blocks(run.start, @now)
  }
}

// Ends the innermost call, and adds it, with all the calls that it made, to its caller's run.
fn Track.fold_call(edit self) {
  proved require @open.size > @kept
  proved require @open.last() is some(innermost)
    and (innermost.is_routine or @ticks - innermost.ticks_at_start < @brief)
  claim @activity == (old @activity).end_innermost(@now, none)
  claim every barrier: Barrier {
    if (old self).can_fold_at(barrier) and (old self).avoids(barrier) { @avoids(barrier) }
  }

  inner = pop_run(edit @runs, @open.size)
  frame = @open.pop() else panic("a call is open")
  count_down(edit @open_counts, frame.callee)
  own = replace(edit @own, frame.caller_own)
  @activity = proof_only(@activity.end_innermost(@now, none))

  call: ProofOnly<EndedCall> = proof_only(@activity.ended[@activity.ended.size - 1])
  run = Run.of_call(frame.callee, @open.size, frame.start, @now, own, inner, call)
  push_run(edit @runs, run)
}

fn count_down(edit counts: Map<Callee, Int>, callee: Callee) {
  if counts[callee] == 1 { counts.swap_remove(callee) } else { counts[callee] -= 1 }
}

// Gives each waiting run its row, which means that every open call has to be kept.
fn Track.write_runs(edit self, edit out: List<Row>) {
  claim @runs.is_empty() and @kept == @open.size and @open == old @open
  claim puts_out(old @written, @written, old out, out)
  claim every barrier: Barrier {
    if (old self).has_folded_outside(barrier) { @avoids(barrier) }
  }

  @write_runs_to(@open.size, edit out)
}

// Writes the runs that are no deeper than this, and keeps the calls that are around them.
fn Track.write_runs_to(edit self, depth: Size, edit out: List<Row>) {
  proved require @kept <= depth <= @open.size
  claim @kept == depth and every run in @runs { run.depth > depth }
  claim puts_out(old @written, @written, old out, out)
  claim every barrier: Barrier {
    if depth == @open.size and (old self).has_folded_outside(barrier) { @avoids(barrier) }
  }

  count = @runs.find_where(run => run.depth > depth) else @runs.size
  for i, run in @runs[..count] {
    invariant puts_out(old @written, @written, old out, out)
    invariant @written == old @written + @runs[..i].map(each_run => each_run.row(@id))
    invariant rules.account_for(@written, @reported + calls_in(@runs[..i]))

    proof rules.one_more_row(@written, @reported + calls_in(@runs[..i]), run.row(@id), run.calls)
    write(edit @written, edit out, run.row(@id))
  }

  @reported = proof_only(@reported + calls_in(@runs[..count]))
  @runs.remove_range(0, count)
  @kept = depth
}

// Ends the innermost call, and gives it a row of its own.
fn Track.write_call(edit self, cut: Cut?, edit out: List<Row>) {
  claim puts_out(old @written, @written, old out, out)
  claim @activity == (old @activity).end_innermost(@now, cut)
  claim every barrier: Barrier {
    if (old self).has_folded_outside(barrier) { @avoids(barrier) }
  }

  @write_runs(edit out)
  frame = @open.pop() else panic("a call is open")
  count_down(edit @open_counts, frame.callee)
  @kept = @open.size

  call = Call { callee: frame.callee, ticks: @ticks - frame.ticks_at_start, own: @own, cut }
  write(edit @written, edit out, Row {
    track: @id,
    start: frame.start,
    end: @now,
    detail: :call(call),
  })

  @own = frame.caller_own
  @activity = proof_only(@activity.end_innermost(@now, cut))
  @reported = proof_only(@activity.ended)
}
