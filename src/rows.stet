// What a thinned trace is made of.
import ./trace { Name, Names, Ticks }

// Every row is on one track, as a viewer would draw it.
pub type TrackId =
  | cpu      // task switches and gaps
  | unknown  // whichever task runs until a switch names one, at the start or after a gap
  | task(Name)
  | interrupt(Name)

pub fn TrackId.label(self, names: Names) -> Text {
  match self {
    :cpu => "cpu"
    :unknown => "unknown"
    :task(name) => "task:{names.text(name)}"
    :interrupt(name) => "irq:{names.text(name)}"
  }
}

// A positive number that no other track has. It's the thread's id in JSON, so it mustn't change.
// A task and an interrupt can share a name, so from 3 on, tasks are odd and interrupts are even.
pub fn TrackId.number(self) -> Int {
  match self {
    :cpu => 1
    :unknown => 2
    :task(name) => 3 + 2 * name
    :interrupt(name) => 4 + 2 * name
  }
}

// An interrupt is a call of its handler, on the interrupt's own track.
pub type Callee = function(Name) | handler

pub fn Callee.label(self, track_label: Str, names: Names) -> Str {
  match self {
    :function(name) => names.text(name)
    :handler => track_label
  }
}

// Which end of a call the trace didn't show.
pub type Cut = start | end

pub data Call {
  callee: Callee,
  ticks: Ticks,  // its running time, with that of the calls that it made
  own: Ticks,    // its running time without theirs
  cut: Cut?,
}

// A run of brief or routine calls that one caller made, one after another.
pub data Summary {
  callee: Callee?,  // none unless they all called the same thing
  ticks: Ticks,     // their running time, without the time between them
  count: Int,
  nested: Int,  // how many more calls were folded inside them
}

// One task's part in a run of turns.
pub data Share { task: TrackId, ticks: Ticks, count: Int }

// A run of brief turns. Its shares are printed as rows, but they aren't spans.
pub data Turns { ticks: Ticks, count: Int, shares: List<Share> }

pub type Detail =
  | call(Call)
  | summary(Summary)
  | miss
  | gap(lost: Int?)                    // how many events were lost, if the trace says
  | turn(task: TrackId, ticks: Ticks)  // from one task switch to the next
  | turns(Turns)
  | total(ticks: Ticks, own: Ticks)  // `own` is the time that was spent outside any call

pub data Row { track: TrackId, start: Ticks, end: Ticks, detail: Detail }

// Puts a row out, and remembers it for the proofs.
pub fn write(edit written: ProofOnly<List<Row>>, edit out: List<Row>, take row: Row) {
  written = proof_only(written + [row])
  out.push(row)
}

// Says that `out` got just the rows that were added to a history of rows.
pub spec fn puts_out(before: [Row], after: [Row], out_before: [Row], out: [Row]) -> Bool {
  before.is_prefix_of(after) and out == out_before + after[before.size..]
}

// The running time that this row accounts for, and no other row does.
pub spec fn Row.own_ticks(self) -> Int {
  match @detail {
    :call(call) => call.own
    :summary(summary) => summary.ticks
    :total(_, own) => own
    :miss | :gap(_) | :turn(_, _) | :turns(_) => 0
  }
}

// No row reaches into a gap, other than the one that marks it.
pub spec fn are_apart(rows: [Row], gaps: [Row]) -> Bool {
  every row in rows {
    every gap in gaps { row == gap or row.end <= gap.start or gap.end <= row.start }
  }
}

pub spec fn gaps_among(rows: [Row]) -> [Row] { rows.filter(row => row.detail is :gap(_)) }

pub spec fn on_track(rows: [Row], id: TrackId) -> [Row] { rows.filter(row => row.track == id) }

// Each row either comes after an earlier one, or is a call that holds the whole of it.
pub spec fn nest_properly(rows: [Row]) -> Bool {
  every j, later in rows {
    later.start <= later.end and every i in 0..j {
      rows[i].end <= later.start
        or (later.detail is :call(_) and later.start <= rows[i].start and rows[i].end <= later.end)
    }
  }
}
