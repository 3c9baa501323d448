// Turns, and the runs that brief ones are folded into.
import ./rows { Row, Share, TrackId, Turns, nest_properly }
import ./rules { share_count, share_ticks, shares_add_up, turn_count, turn_ticks }
import ./trace { Ticks }

// A task's time from one switch to the next.
pub data Turn { task: TrackId, start: Ticks, ticks: Ticks = 0 }

pub fn Turn.row(self, end: Ticks) -> Row {
  Row { track: :cpu, start: @start, end, detail: :turn(@task, @ticks) }
}

// Consecutive turns that can be folded, and have no row yet.
pub type TurnRun {
  pub readonly start: Ticks,
  pub readonly end: Ticks,
  ticks: Ticks = 0,
  count: Int = 0,
  shares: Map<TrackId, Share> = Map(),  // in the order of the tasks' first turns

  // The turns' own rows, until the run is worth folding. Once it is, it always will be.
  unfolded: List<Row> = [],
}
  claim @start <= @end and are_turns_in(@unfolded, @start, @end)

  // The shares break down the run, and so do the turns' own rows while it has them.
  claim every task, share in @shares { share.task == task }
  claim @ticks == @shares.values().sum(share => share.ticks)
  claim @count == @shares.values().sum(share => share.count)
  claim is_worth_folding(@count, @shares.size) or every id: TrackId {
    turn_ticks(@unfolded, id) == @ticks_of(id) and turn_count(@unfolded, id) == @count_of(id)
  }

pub spec fn TurnRun.ticks_of(self, id: TrackId) -> Int { share_ticks(@shares.values(), id) }

pub spec fn TurnRun.count_of(self, id: TrackId) -> Int { share_count(@shares.values(), id) }

// Says that these rows are turns, folded or not, that follow one another between two times.
pub spec fn are_turns_in(rows: [Row], start: Int, end: Int) -> Bool {
  nest_properly(rows) and shares_add_up(rows) and every row in rows {
    row.track == :cpu
      and row.detail is :turn(_, _) | :turns(_)
      and start <= row.start
      and row.end <= end
  }
}

pub fn TurnRun.new(start: Ticks) -> TurnRun { TurnRun { start, end: start } }

// Says whether a `turns` row and its shares would be fewer rows than the turns.
fn is_worth_folding(turns: Int, tasks: Size) -> Bool { 1 + tasks < turns }

pub fn TurnRun.add(edit self, turn: Turn, end: Ticks) {
  proved require @end == turn.start and turn.start <= end
  claim every id: TrackId {
    @ticks_of(id) == (old self).ticks_of(id) + (if id == turn.task { turn.ticks } else { 0 })
      and @count_of(id) == (old self).count_of(id) + if id == turn.task { 1 } else { 0 }
  }

  edit share = @shares.get_or_insert(turn.task, Share { task: turn.task, ticks: 0, count: 0 })
  share.ticks += turn.ticks
  share.count += 1

  @ticks += turn.ticks
  @count += 1
  @end = end
  if is_worth_folding(@count, @shares.size) {
    @unfolded.clear()
  } else {
    @unfolded.push(turn.row(end))
  }
}

pub fn TurnRun.rows(take self) -> List<Row> {
  claim are_turns_in(result, @start, @end)
  claim every id: TrackId {
    turn_ticks(result, id) == @ticks_of(id) and turn_count(result, id) == @count_of(id)
  }

  if not is_worth_folding(@count, @shares.size) { return take @unfolded }

  var shares = @shares.values()
  shares.sort_by(share => -share.ticks)  // The sort is stable, which settles ties.
  turns = Turns { ticks: @ticks, count: @count, shares }
  [Row { track: :cpu, start: @start, end: @end, detail: :turns(turns) }]
}
