// Folds the calls of one task or interrupt, and writes its rows.
//
// A call is judged when it exits. A brief or routine one joins its caller's run, and the runs wait
// here, as the caller may be folded too. Once something inside a call has a row, that call is
// kept, so all the waiting runs are written first. That puts the rows in order of their ends.
import ./activity { EndedCall }
import ./call_stack { CallStack }
import ./policy { Barrier, Folding, Policy }
import ./rows { Callee, Cut, Row, TrackId, are_apart, nest_properly, puts_out, write }
import ./rules
import ./runs { Run, calls_in, pop_run, push_run, ticks_at_depth, ticks_in }
import ./trace { Ticks }

pub type Track {
  pub readonly id: TrackId,
  pub readonly stretch: Int = 0,  // the Scheduler's when it was last used, or 0 before that
  pub readonly stack: CallStack = CallStack(),
  kept: Size = 0,        // how many of the outermost open calls can't be folded any more
  runs: List<Run> = [],  // at most one for each depth, with the deepest last

  // `--brief`, which is the same in every policy that it's given.
  pub readonly brief: ProofOnly<Ticks>,

  // Every row that this track has put out.
  pub readonly written: ProofOnly<List<Row>> = proof_only([]),

  // The calls that the written rows stand for.
  reported: ProofOnly<List<EndedCall>> = proof_only([]),

  // Every gap before its stretch.
  pub readonly gaps: ProofOnly<List<Row>> = proof_only([]),
}
  // No call is lost or counted twice: each that has ended is in one row, or is waiting for one.
  claim rules.account_for(@written, @reported)
  claim @stack.activity.ended == @reported + calls_in(@runs)

  // A call that's neither brief nor routine has a row of its own.
  claim rules.shows_slow_calls(@written, @stack.activity.ended, @brief)

  // If a call can still be folded, all the time of its ended callees is in the run inside it.
  claim every i, frame in @stack.open {
    before_own = if @stack.open.get(i + 1) is some(next) {
      next.ticks_at_start - next.caller_own
    } else {
      @stack.ticks - @stack.own
    }

    i < @kept or before_own == frame.ticks_at_start + ticks_at_depth(@runs, i + 1)
  }

  // No tick is lost or counted twice: each is in one row, or is waiting for one.
  claim @stack.ticks
    == @written.sum(row => row.own_ticks())
      + ticks_in(@runs)
      + @stack.open.sum(frame => frame.caller_own)
      + @stack.own

  claim @kept <= @stack.depth()
  claim nest_properly(@written)
  claim every row in @written { row.track == @id }

  // No row reaches into a gap, and those still to come begin after the last one.
  claim are_apart(@written, @gaps)
  claim every gap in @gaps { gap.end <= @stack.origin.at }

  // The rest say why the rows that are still to come will nest too. First, the waiting runs
  // follow one another, and each is inside just the calls that made it.
  claim every run in @runs {
    @stack.origin.at <= run.start <= run.end <= @stack.now and run.depth <= @stack.depth()
  }
  claim every j in 0..@runs.size {
    every i in 0..j {
      @runs[i].end <= @runs[j].start and @runs[i].depth < @runs[j].depth
    }
  }
  claim every run in @runs {
    every i, frame in @stack.open {
      if i < run.depth { frame.start <= run.start } else { run.end <= frame.start }
    }
  }

  // A written row is before every run, and is either inside a kept call or before it.
  claim every row in @written {
    row.end <= @stack.now and (row.end <= @stack.origin.at or @stack.origin.at <= row.start)
  }
  claim every row in @written {
    every run in @runs { row.end <= run.start }
  }
  claim every row in @written {
    every i, frame in @stack.open {
      row.end <= frame.start or (i < @kept and frame.start <= row.start)
    }
  }

  // No method folds anything at a barrier. For an entry or an exit, that depends on the policy.
  claim every method except [enter, exit, fold_call] {
    every barrier: Barrier {
      if (old self).avoids(barrier) { @avoids(barrier) }
    }
  }

// Says that a barrier blocks no summary, whether it's written or waiting.
spec fn Track.has_folded_outside(self, barrier: Barrier) -> Bool {
  rules.fold_nothing_at(@written, barrier)
    and every run in @runs { not barrier.blocks(run.start, run.end) }
}

pub Track is Folding {
  // Says too that no run would reach across a window if an open call joined it.
  spec fn avoids(self, barrier: Barrier) -> Bool {
    claim if barrier.is_window_after(@stack.now) { result }

    @has_folded_outside(barrier) and every run in @runs {
      if @stack.open.get(run.depth) is some(next) and barrier is :window(_) {
        not barrier.blocks(run.start, next.start)
      }
    }
  }
}

pub spec fn Track.since(self) -> Int { @stack.origin.at }

// Says that no call is open, or waiting for its row.
pub spec fn Track.is_idle(self) -> Bool {
  @stack.open.is_empty() and @runs.is_empty() and @stack.activity.open.is_empty()
}

pub fn Track.new(id: TrackId, brief: ProofOnly<Ticks>) -> Track { Track { id, brief } }

// Begins afresh at `since`, which is the start of the trace or the end of the last gap.
pub fn Track.begin_stretch(edit self, stretch: Int, since: Ticks, gaps: ProofOnly<List<Row>>) {
  proved require @is_idle() and @stack.now <= since and are_apart(@written, gaps)
  proved require every gap in gaps { gap.end <= since }

  @stretch = stretch
  @stack.begin_stretch(since)
  @gaps = gaps
}

// Frees all the memory that its open calls and waiting runs don't need.
pub fn Track.trim(edit self) {
  @stack.trim()
  @runs.shrink_to_fit()
}

pub fn Track.wait_until(edit self, time: Ticks) { @stack.wait_until(time) }

pub fn Track.run_until(edit self, time: Ticks) {
  claim @stack.now == time and @stack.activity == (old @stack.activity).run(old @stack.now, time)

  @stack.run_until(time)
}

pub fn Track.enter(edit self, callee: Callee, is_named: Bool, policy: Policy, edit out: List<Row>) {
  claim puts_out(old @written, @written, old out, out)
  claim @stack.activity == (old @stack.activity).enter(callee, @stack.now, is_named)
  claim policy.is_obeyed(old self, self)

  // A run ends at a window, even one in which this track made no calls.
  if @runs.last() is some(run) and policy.has_window_since(run.start) { @write_runs(edit out) }
  @stack.push(callee, is_named)
}

pub fn Track.exit(edit self, callee: Callee, policy: Policy, edit out: List<Row>) {
  proved require policy.limits.brief == @brief
  claim puts_out(old @written, @written, old out, out)
  claim @stack.activity == (old @stack.activity).exit(callee, @since(), @stack.now)
  claim policy.is_obeyed(old self, self)

  if @stack.is_in(callee) {
    // Calls inside it that haven't exited were left by a long jump or an exception.
    while @stack.open[@stack.depth() - 1].callee != callee {
      invariant @stack.activity.unwind(callee, @stack.now)
        == (old @stack.activity).unwind(callee, @stack.now)

      // This shortens the search.
      prove @stack.activity.unwind(callee, @stack.now)
        == @stack.activity.end_innermost(@stack.now, :end).unwind(callee, @stack.now)
      @write_call(:end, edit out)
    }

    if @can_fold(policy) {
      if @begins_slice(policy) { @write_runs_to(@stack.depth() - 1, edit out) }
      @fold_call()
    } else {
      @write_call(none, edit out)
    }
  } else if @stack.open.is_empty() {
    @exit_earlier_call(callee, edit out)
  } else {
    @mark_stray_exit(callee, edit out)
  }
}

// Ends a call that was already running when the stretch began, and gives it a row.
fn Track.exit_earlier_call(edit self, callee: Callee, edit out: List<Row>) {
  proved require @stack.open.is_empty()
  claim puts_out(old @written, @written, old out, out)
  claim @stack.activity == (old @stack.activity).exit_unentered(callee, @since(), @stack.now)

  @write_runs(edit out)
  call = @stack.end_earlier_call(callee)
  row = Row { track: @id, start: @stack.origin.at, end: @stack.now, detail: :call(call) }
  write(edit @written, edit out, row)
  @reported = proof_only(@stack.activity.ended)
}

// Shows an exit whose entry went missing as a call of no length.
pub fn Track.mark_stray_exit(edit self, callee: Callee, edit out: List<Row>) {
  claim puts_out(old @written, @written, old out, out)
  claim @stack.activity == (old @stack.activity).exit_unentered(callee, @stack.now, @stack.now)

  @stack.push(callee, is_named: false)
  @write_call(:start, edit out)
}

// Marks a missed deadline, and keeps every call that's open.
pub fn Track.miss(edit self, edit out: List<Row>) {
  claim @kept == (old @stack).depth()
  claim puts_out(old @written, @written, old out, out)

  @write_runs(edit out)
  row = Row { track: @id, start: @stack.now, end: @stack.now, detail: :miss }
  write(edit @written, edit out, row)
}

// Ends every open call, because the trace doesn't show the rest of it.
pub fn Track.cut_off(edit self, edit out: List<Row>) {
  claim puts_out(old @written, @written, old out, out)
  claim @stack.activity == (old @stack.activity).cut_off(@stack.now)
  claim @is_idle()

  while not @stack.open.is_empty() {
    invariant @stack.activity.cut_off(@stack.now) == (old @stack.activity).cut_off(@stack.now)

    @write_call(:end, edit out)
  }

  @write_runs(edit out)
}

pub fn Track.finish(edit self, edit out: List<Row>) {
  claim puts_out(old @written, @written, old out, out)
  claim @stack.activity == (old @stack.activity).cut_off(@stack.now)
  claim rules.account_for(@written, @stack.activity.ended)
  claim rules.add_up_to(@written, old @stack.ticks) and @written.size > old @written.size

  @cut_off(edit out)
  own = @stack.take_own()
  row = Row { track: @id, start: @stack.now, end: @stack.now, detail: :total(@stack.ticks, own) }
  write(edit @written, edit out, row)
}

// Says whether the innermost call would be folded if it exited now.
fn Track.can_fold(self, policy: Policy) -> Bool {
  frame = @stack.open[@stack.depth() - 1]
  ticks = @stack.ticks - frame.ticks_at_start
  @stack.depth() > @kept and policy.may_fold_call(frame.start, @stack.now, ticks, frame.is_routine)
}

// Says whether the innermost call would take its caller's run across an edge. That isn't known
// until it exits, as one that begins on an edge may have no length. If so, its callers all cross
// that edge, so they're kept.
fn Track.begins_slice(self, policy: Policy) -> Bool {
  @runs.last_where(run => run.depth < @stack.depth()) is some(run)
    and run.depth == @stack.depth() - 1
    and policy.has_edge_between(run.start, @stack.now)
}

// Says that a barrier blocks neither the innermost call nor the run that it would make.
spec fn Track.can_fold_at(self, barrier: Barrier) -> Bool {
  frame = @stack.open.last() else return false
  if barrier is :window(window) { return window.start <= window.end < frame.start }

  not barrier.blocks(frame.start, @stack.now) and every run in @runs {
    run.depth != @stack.depth() - 1 or not barrier.blocks(run.start, @stack.now)
  }
}

// Ends the innermost call, and adds it, with all the calls that it made, to its caller's run.
fn Track.fold_call(edit self) {
  proved require @stack.depth() > @kept
  proved require @stack.open.last() is some(innermost)
    and (innermost.is_routine or @stack.ticks - innermost.ticks_at_start < @brief)
  claim @stack.activity == (old @stack.activity).end_innermost(@stack.now, none)
  claim every barrier: Barrier {
    if (old self).can_fold_at(barrier) and (old self).avoids(barrier) { @avoids(barrier) }
  }

  inner = pop_run(edit @runs, @stack.depth())
  (start, call) = @stack.pop(none)
  ended: ProofOnly<EndedCall> = proof_only(@stack.activity.ended[@stack.activity.ended.size - 1])
  run = Run.of_call(call.callee, @stack.depth(), start, @stack.now, call.own, inner, ended)
  push_run(edit @runs, run)
}

// Gives each waiting run its row, which means that every open call has to be kept.
fn Track.write_runs(edit self, edit out: List<Row>) {
  claim @runs.is_empty() and @kept == @stack.depth() and @stack.open == old @stack.open
  claim puts_out(old @written, @written, old out, out)
  claim every barrier: Barrier {
    if (old self).has_folded_outside(barrier) { @avoids(barrier) }
  }

  @write_runs_to(@stack.depth(), edit out)
}

// Writes the runs that are no deeper than this, and keeps the calls that are around them.
fn Track.write_runs_to(edit self, depth: Size, edit out: List<Row>) {
  proved require @kept <= depth <= @stack.depth()
  claim @kept == depth and every run in @runs { run.depth > depth }
  claim puts_out(old @written, @written, old out, out)
  claim every barrier: Barrier {
    if depth == @stack.depth() and (old self).has_folded_outside(barrier) { @avoids(barrier) }
  }

  count = @runs.find_where(run => run.depth > depth) else @runs.size
  for i, run in @runs[..count] {
    invariant puts_out(old @written, @written, old out, out)
    invariant @written == old @written + @runs[..i].map(each_run => each_run.row(@id))
    invariant rules.account_for(@written, @reported + calls_in(@runs[..i]))

    proof rules.one_more_row(@written, @reported + calls_in(@runs[..i]), run.row(@id), run.calls)
    write(edit @written, edit out, run.row(@id))
  }

  @reported = proof_only(@reported + calls_in(@runs[..count]))
  @runs.remove_range(0, count)
  @kept = depth
}

// Ends the innermost call, and gives it a row of its own.
fn Track.write_call(edit self, cut: Cut?, edit out: List<Row>) {
  claim puts_out(old @written, @written, old out, out)
  claim @stack.activity == (old @stack.activity).end_innermost(@stack.now, cut)
  claim every barrier: Barrier {
    if (old self).has_folded_outside(barrier) { @avoids(barrier) }
  }

  @write_runs(edit out)
  (start, call) = @stack.pop(cut)
  write(edit @written, edit out, Row { track: @id, start, end: @stack.now, detail: :call(call) })
  @kept = @stack.depth()
  @reported = proof_only(@stack.activity.ended)
}
