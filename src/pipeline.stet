// Takes a trace's lines through the parser, the thinner and the printer. It uses no files or
// streams, so the tests can drive it just as the command does.
import ./output { Format, Printer }
import ./policy { Limits }
import ./rows { Row }
import ./thinner { Thinner }
import ./trace { Parser, Problem, Ticks }

pub data BadLine { number: Int, problem: Problem }

pub type Pipeline {
  parser: Parser,
  thinner: Thinner,
  printer: Printer,
  line_number: Int = 0,
  ready: List<Row> = [],  // reused for each event's rows
}

// Prints the header. `fold` has the names that `--fold` gives.
pub fn Pipeline.start<E>(
  limits: Limits,
  fold: [List<u8>],
  format: Format,
  print: fn([u8]) fails E,
) -> Pipeline {
  Pipeline { parser: Parser(fold), thinner: Thinner(limits), printer: Printer.start(format, print) }
}

pub inline fn Pipeline.add_line<E>(edit self, line: [u8], print: fn([u8]) fails E) {
  @line_number += 1
  parsed = @parser.parse(line) catch problem { fail BadLine { number: @line_number, problem } }
  event = parsed else return
  @print_due(event.at, print)
  @thinner.add(event)
}

// Prints the rest of a trace that was read to its end.
pub fn Pipeline.finish<E>(take self, print: fn([u8]) fails E) {
  @print_due(none, print)
  thinner = take @thinner
  thinner.finish(edit @ready)
  @printer.add(edit @ready, @parser.names, print)
  @printer.finish(@parser.names, print)
}

// Stops short, as at a damaged line. The rows that wait for a tie are printed, so that the JSON has
// all that the table would. With no totals or footer, the output can't pass for a whole one.
pub fn Pipeline.abandon<E>(edit self, print: fn([u8]) fails E) {
  @printer.flush(@parser.names, print)
}

// Prints the rows of the events that can leave the buffer. `next` is as for `Thinner.release`.
inline fn Pipeline.print_due<E>(edit self, next: Ticks?, print: fn([u8]) fails E) {
  while @thinner.release(next, edit @ready) { @printer.add(edit @ready, @parser.names, print) }
}
