// The track that shows whose turn it is, and the gaps.
//
// A turn is judged when it ends. A brief one joins the run before it, which waits here until a turn
// comes that can't join it.
import ./policy { Barrier, Folding, Policy }
import ./rows { Row, TrackId, are_apart, gaps_among, nest_properly, write }
import ./rules
import ./trace { Name, Ticks }
import ./turns { Turn, TurnRun }

pub type CpuTrack {
  pub readonly turn: Turn,  // the one that hasn't ended yet
  run: TurnRun? = none,

  // Every row that this track has put out, and the gaps alone.
  pub readonly written: ProofOnly<List<Row>> = proof_only([]),
  pub readonly gaps: ProofOnly<List<Row>> = proof_only([]),
}
  claim @turn.task is :unknown | :task(_)

  // Turns and gaps follow one another.
  claim nest_properly(@written)
  claim every row in @written { row.track == :cpu and row.end <= @turn.start }
  claim every row in @written { row.detail is :turn(_, _) | :turns(_) | :gap(_) }
  claim @gaps == gaps_among(@written) and are_apart(@written, @gaps)

  claim rules.shares_add_up(@written)

  // The waiting run fills the time from the last row to this turn, which is a known task's.
  claim if @run is some(run) {
    run.end == @turn.start
      and @turn.task != :unknown
      and every row in @written { row.end <= run.start }
  }

  // No tick or turn is lost or counted twice.
  claim every method except [run_for] {
    every id: TrackId { @ticks_of(id) == (old self).ticks_of(id) }
  }
  claim every method except [switch_to] {
    every task: Name { @count_of(task) == (old self).count_of(task) }
  }

  // No method folds anything at a barrier. For a switch, that depends on the policy.
  claim every method except [switch_to] {
    every barrier: Barrier {
      if (old self).avoids(barrier) { @avoids(barrier) }
    }
  }

pub CpuTrack is Folding {
  // Says that a barrier blocks no run of turns, whether it's written or waiting.
  spec fn avoids(self, barrier: Barrier) -> Bool {
    claim if barrier.is_window_after(@turn.start) { result }

    rules.fold_nothing_at(@written, barrier)
      and if @run is some(run) { not barrier.blocks(run.start, run.end) }
  }
}

// A task's ticks so far, whether they're written, waiting in the run or in this turn.
pub spec fn CpuTrack.ticks_of(self, id: TrackId) -> Int {
  waiting = if @run is some(run) { run.ticks_of(id) } else { 0 }
  rules.turn_ticks(@written, id) + waiting + if @turn.task == id { @turn.ticks } else { 0 }
}

// The same, for its number of turns.
pub spec fn CpuTrack.count_of(self, task: Name) -> Int {
  id = TrackId.task(task)
  waiting = if @run is some(run) { run.count_of(id) } else { 0 }
  rules.turn_count(@written, id) + waiting + if @turn.task == id { 1 } else { 0 }
}

pub fn CpuTrack.new(start: Ticks) -> CpuTrack { CpuTrack { turn: Turn { task: :unknown, start } } }

// Counts time in which no interrupt had the processor.
pub fn CpuTrack.run_for(edit self, ticks: Ticks) {
  claim every id: TrackId {
    @ticks_of(id) == (old self).ticks_of(id) + if id == @turn.task { ticks } else { 0 }
  }

  @turn.ticks += ticks
}

pub fn CpuTrack.switch_to(edit self, task: Name, now: Ticks, policy: Policy, edit out: List<Row>) {
  proved require @turn.start + @turn.ticks <= now
  claim rows.puts_out(old @written, @written, old out, out)
  claim policy.is_obeyed(old self, self)
  claim every name: Name {
    @count_of(name) == (old self).count_of(name) + if name == task { 1 } else { 0 }
  }

  if @can_fold(now, policy) {
    if @run is some(run) and policy.has_edge_between(run.start, now) { @write_run(edit out) }
    if @run is none { @run = TurnRun(@turn.start) }
    if edit @run is some(run) { run.add(@turn, now) }
  } else {
    @cut_off(now, edit out)
  }

  @turn = Turn { task: :task(task), start: now }
}

// Says whether the turn would be folded if a switch ended it now.
fn CpuTrack.can_fold(self, now: Ticks, policy: Policy) -> Bool {
  policy.may_fold_turn(@turn.start, now, @turn.ticks) and @turn.task != :unknown
}

// Gives the turn a row of its own. The task is then unknown.
pub fn CpuTrack.cut_off(edit self, now: Ticks, edit out: List<Row>) {
  proved require @turn.start + @turn.ticks <= now
  claim rows.puts_out(old @written, @written, old out, out)
  claim @turn == Turn { task: :unknown, start: now }

  @write_run(edit out)
  if @turn.task != :unknown or @turn.start < now { write(edit @written, edit out, @turn.row(now)) }
  @turn = Turn { task: :unknown, start: now }
}

// Marks a gap that begins where the last turn was cut off.
pub fn CpuTrack.skip_gap(edit self, end: Ticks, lost: Int?, edit out: List<Row>) {
  proved require @turn.task == :unknown and @turn.start <= end
  claim rows.puts_out(old @written, @written, old out, out)

  gap = Row { track: :cpu, start: @turn.start, end, detail: :gap(lost) }
  @gaps = proof_only(@gaps + [gap])
  write(edit @written, edit out, gap)
  @turn.start = end
}

fn CpuTrack.write_run(edit self, edit out: List<Row>) {
  claim rows.puts_out(old @written, @written, old out, out)
  claim @run is none

  run = @run.take() else return
  run_rows = run.rows()
  @written = proof_only(@written + run_rows)
  out.append(run_rows)
}
