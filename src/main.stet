// The command: it reads the options and the trace, prints the rows, and reports what went wrong.
import cli
import io
import system
import ./input { Input, goes_to }
import ./output { Format, Printer }
import ./policy { Limits }
import ./rows { Row }
import ./thinner { Thinner }
import ./trace { Names, Ticks }

type FunctionName = Text where not it.is_empty(), "needs a function's name"

// Shrinks a scheduler trace by folding runs of brief calls into summaries.
data Options {
  file: cli.FileOrDash?,     // the trace, or else standard input
  brief: Ticks = 100,        // fold calls that run for fewer ticks than this
  fold: List<FunctionName>,  // fold this function's calls and those inside them, however long
  before: Ticks = 10_000,    // fold nothing for this long before a missed deadline
  after: Ticks = 1_000,      // fold nothing for this long after one
  turns: Ticks = 0,          // fold turns that run for fewer ticks than this
  slice: Ticks = 0,          // fold nothing across a multiple of this, unless it's 0
  format: Format = :tsv,     // a table, or JSON for a trace viewer
}

Options is cli.Cli {
  file as "FILE",
  brief as "--brief TICKS",
  fold as "--fold NAME",
  before as "--before TICKS",
  after as "--after TICKS",
  turns as "--turns TICKS",
  slice as "--slice TICKS",
  format as "--format"
}

type Failure =
  | bad_line(number: Int, problem: trace.Problem)
  | input_is_output(Path)
  | read_failed(io.Error)
  | write_failed(io.Error)

fn thin(options: Options, print: fn([u8]) fails Failure) {
  Options { brief, before, after, turns, slice, .. } = options
  var thinner = Thinner(Limits { brief, before, after, turns, slice })
  var parser = trace.Parser(options.fold.map(name => system.raw_name_bytes(name)))
  var printer = Printer(options.format), ready = List<Row>(), number = 0
  input = Input.open(options.file?.path()) catch e { fail Failure.read_failed(e) }
  print(options.format.header)

  input.each_line(line => {
    number += 1
    parsed = parser.parse(line) catch problem { fail Failure.bad_line(number, problem) }
    event = parsed else return
    while thinner.release(event.at, edit ready) { printer.add(edit ready, parser.names, print) }

    thinner.add(event)
  }) catch e {
    printer.flush(parser.names, print)
    fail match e {
      io.Error(reason) => Failure.read_failed(reason)
      Failure(failure) => failure
    }
  }

  while thinner.release(none, edit ready) { printer.add(edit ready, parser.names, print) }

  thinner.finish(edit ready)
  printer.add(edit ready, parser.names, print)
  printer.flush(parser.names, print)
  print(options.format.footer)
}

fn run(options: Options) {
  if options.file?.path() is some(file) and goes_to("/dev/stdout", file) {
    fail Failure.input_is_output(file)
  }

  io.with_stdout(add => {
    thin(options, bytes => add(bytes) catch e { fail Failure.write_failed(e) })
  }) catch io.Error(e) {
    fail Failure.write_failed(e)
  }
}

fn report(failure: Failure, options: Options) -> u8 {
  (exit_code, message): (u8, Text) = match failure {
    :bad_line(number, problem) => (1, "line {number}: {problem.message}")
    :input_is_output(file) => (2, "\"{file}\": the input and standard output are the same file")
    :read_failed(e) => (2, "{e}")
    :write_failed(e) => (3, "the output is incomplete: {e}")
  }

  // With `t >> t 2>&1`, even the message would damage the trace.
  if options.file?.path() is some(file) and goes_to("/dev/stderr", file) { return exit_code }
  io.report(exit_code, "thin-trace: {system.unquoted_line(message)}")
}

pub fn main() -> u8 {
  options = cli.read<Options>("thin-trace") catch e { return cli.report(e) }
  run(options) catch failure { return report(failure, options) }
  0
}
