import ./policy { Limits }
import ./rows { Row }
import ./settings { Settings }
import ./thinner { Thinner }
import ./trace
import ./tsv

// Thins a trace whose lines are separated by commas. Returns its rows, with spaces for tabs.
pub fn thin(lines: Str, settings: Settings = Settings {}) -> List<Text> {
  Settings { brief, before, after, turns, slice, fold } = settings
  var thinner = Thinner(Limits { brief, before, after, turns, slice })
  var parser = trace.Parser(fold.map(name => copy name.bytes)), out = List<Row>()
  for line in lines.split(',') {
    event = parser.parse(line) else continue
    while thinner.release(event.at, edit out) {}
    thinner.add(event)
  }

  while thinner.release(none, edit out) {}
  thinner.finish(edit out)

  var text = ""
  for row in out { tsv.add_row(edit text, row, parser.names) }
  text.lines().map(line => line.replace("\t", " "))
}

// The same, without the turns and totals.
pub fn spans(lines: Str, settings: Settings = Settings {}) -> List<Text> {
  thin(lines, settings).filter(row => not row.starts_with("turn") and not row.starts_with("total"))
}
