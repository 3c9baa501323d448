// Turns, and the runs that brief ones are folded into.
import ./rows { Row, Share, TrackId, Turns, nest_properly }
import ./trace { Ticks }

// A task's time from one switch to the next.
pub data Turn { task: TrackId, start: Ticks, ticks: Ticks = 0 }

pub fn Turn.row(self, end: Ticks) -> Row {
  Row { track: :cpu, start: @start, end, detail: :turn(@task, @ticks) }
}

// Consecutive turns that can be folded, and have no row yet.
pub type TurnRun {
  pub readonly start: Ticks,
  pub readonly end: Ticks,
  ticks: Ticks = 0,
  count: Int = 0,
  shares: Map<TrackId, Share> = Map(),  // in the order of the tasks' first turns

  // The turns' own rows, until the run is worth folding. Once it is, it always will be.
  unfolded: List<Row> = [],
}
  claim @start <= @end and are_turns_in(@unfolded, @start, @end)

// Says that these rows are turns, folded or not, that follow one another between two times.
pub spec fn are_turns_in(rows: [Row], start: Int, end: Int) -> Bool {
  nest_properly(rows) and every row in rows {
    row.track == :cpu
      and row.detail is :turn(_, _) | :turns(_)
      and start <= row.start
      and row.end <= end
  }
}

pub fn TurnRun.new(start: Ticks) -> TurnRun { TurnRun { start, end: start } }

// Says whether a `turns` row and its shares would be fewer rows than the turns.
fn TurnRun.is_worth_folding(self) -> Bool { 1 + @shares.size < @count }

pub fn TurnRun.add(edit self, turn: Turn, end: Ticks) {
  proved require @end == turn.start and turn.start <= end

  edit share = @shares.get_or_insert(turn.task, Share { task: turn.task, ticks: 0, count: 0 })
  share.ticks += turn.ticks
  share.count += 1

  @ticks += turn.ticks
  @count += 1
  @end = end
  if @is_worth_folding() { @unfolded.clear() } else { @unfolded.push(turn.row(end)) }
}

pub fn TurnRun.rows(take self) -> List<Row> {
  claim are_turns_in(result, @start, @end)

  if not @is_worth_folding() { return take @unfolded }

  var shares = @shares.values()
  shares.sort_by(share => -share.ticks)  // The sort is stable, which settles ties.
  turns = Turns { ticks: @ticks, count: @count, shares }
  [Row { track: :cpu, start: @start, end: @end, detail: :turns(turns) }]
}
