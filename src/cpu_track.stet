// The track that shows whose turn it is, and the gaps.
import ./rows { Row, TrackId, are_apart, gaps_among, nest_properly, write }
import ./trace { Name, Ticks }

// A task's time from one switch to the next.
pub data Turn { task: TrackId, start: Ticks, ticks: Ticks = 0 }

pub type CpuTrack {
  pub readonly turn: Turn,  // the one that hasn't ended yet

  // Every row that this track has put out, and the gaps alone.
  pub readonly written: ProofOnly<List<Row>> = proof_only([]),
  pub readonly gaps: ProofOnly<List<Row>> = proof_only([]),
}
  claim @turn.task is :unknown | :task(_)

  // Turns and gaps follow one another.
  claim nest_properly(@written)
  claim every row in @written { row.track == :cpu and row.end <= @turn.start }
  claim @gaps == gaps_among(@written) and are_apart(@written, @gaps)

pub fn CpuTrack.new(start: Ticks) -> CpuTrack { CpuTrack { turn: Turn { task: :unknown, start } } }

// Counts time in which no interrupt had the processor.
pub fn CpuTrack.run_for(edit self, ticks: Ticks) { @turn.ticks += ticks }

pub fn CpuTrack.switch_to(edit self, task: Name, now: Ticks, edit out: List<Row>) {
  proved require @turn.start <= now
  claim rows.puts_out(old @written, @written, old out, out)

  @cut_off(now, edit out)
  @turn = Turn { task: :task(task), start: now }
}

// Gives the turn a row of its own. The task is then unknown.
pub fn CpuTrack.cut_off(edit self, now: Ticks, edit out: List<Row>) {
  proved require @turn.start <= now
  claim rows.puts_out(old @written, @written, old out, out)
  claim @turn == Turn { task: :unknown, start: now }

  if @turn.task != :unknown or @turn.start < now { write(edit @written, edit out, @turn.row(now)) }
  @turn = Turn { task: :unknown, start: now }
}

// Marks a gap that begins where the last turn was cut off.
pub fn CpuTrack.skip_gap(edit self, end: Ticks, lost: Int?, edit out: List<Row>) {
  proved require @turn.start <= end
  claim rows.puts_out(old @written, @written, old out, out)

  gap = Row { track: :cpu, start: @turn.start, end, detail: :gap(lost) }
  write(edit @written, edit out, gap)
  @gaps = proof_only(@gaps + [gap])
  @turn.start = end
}

fn Turn.row(self, end: Ticks) -> Row {
  Row { track: :cpu, start: @start, end, detail: :turn(@task, @ticks) }
}
