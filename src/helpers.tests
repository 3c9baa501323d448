import ./pipeline { Pipeline }
import ./policy { Limits }
import ./settings { Settings }

// Thins a trace whose lines are separated by commas. Returns its rows, with spaces for tabs.
pub fn thin(lines: Str, settings: Settings = Settings {}) -> List<Text> {
  Settings { brief, before, after, turns, slice, fold } = settings
  limits = Limits { brief, before, after, turns, slice }
  names = fold.map(name => copy name.bytes)

  var printed = List<u8>()
  var pipeline = Pipeline.start(limits, names, :tsv, bytes => printed.extend(bytes))
  for line in lines.split(',') { pipeline.add_line(line, bytes => printed.extend(bytes)) }
  pipeline.finish(bytes => printed.extend(bytes))

  text = printed.into_text() else panic("the table is UTF-8")
  text.lines()[1..].map(line => line.replace("\t", " "))
}

// The same, without the turns and totals.
pub fn spans(lines: Str, settings: Settings = Settings {}) -> List<Text> {
  thin(lines, settings).filter(row => not row.starts_with("turn") and not row.starts_with("total"))
}
