// Puts tied spans outermost first, for a viewer that settles ties by their order. Spans are tied if
// they're on one track, and have the same start and end, and some length.
//
// The thinner puts them out innermost first, and maybe with other rows in between. But it does so
// at the tick where they end, so once a row comes that ends later, no more can tie with them.
import ./rows { Row }

pub type Ties {
  held: List<Row> = [],  // a span that may yet be tied, and all the rows since
}

pub fn Ties.new() -> Ties { Ties {} }

// Takes the thinner's next row, and hands on those whose places are settled.
pub fn Ties.add<E>(edit self, row: Row, put: fn(Row) fails E) {
  if @held.first() is some(first) and first.end < row.end { @flush(put) }
  if @held.is_empty() and not can_tie(row) { put(row) } else { @held.push(row) }
}

// Hands on all the rows that it holds.
pub fn Ties.flush<E>(edit self, put: fn(Row) fails E) {
  if @held.count(can_tie) > 1 { reverse_ties(edit @held) }
  for row in @held { put(row) }
  @held.clear()
}

fn can_tie(row: Row) -> Bool { row.detail is :call(_) | :summary(_) and row.start < row.end }

// Gives each set of tied spans the same places, in reverse order.
fn reverse_ties(edit rows: [Row]) {
  // The sort only brings each track's spans together, so any order of the tracks would do.
  spans = List
    .filled_by(rows.size, place => place)
    .filter(place => can_tie(rows[place]))
    .sorted_by(place => rows[place].track.number())

  // The sort is stable, and on their own track, tied spans follow one another.
  for tied in spans.chunks_by(place => (rows[place].track, rows[place].start, rows[place].end)) {
    for i in 0..tied.size / 2 { rows.swap(tied[i], tied[tied.size - 1 - i]) }
  }
}
