// The command: it reads the options and the trace, prints the rows, and reports what went wrong.
import cli
import io
import system
import ./input { Input, goes_to }
import ./output { Format, Printer }
import ./pipeline { BadLine, Pipeline }
import ./policy { Limits }
import ./trace { Ticks }

type FunctionName = Text where not it.is_empty(), "needs a function's name"

// Shrinks a scheduler trace by folding runs of brief calls into summaries.
data Options {
  file: cli.FileOrDash?,     // the trace, or else standard input
  brief: Ticks = 100,        // fold calls that run for fewer ticks than this
  fold: List<FunctionName>,  // fold this function's calls and those inside them, however long
  before: Ticks = 10_000,    // fold nothing for this long before a missed deadline
  after: Ticks = 1_000,      // fold nothing for this long after one
  turns: Ticks = 0,          // fold turns that run for fewer ticks than this
  slice: Ticks = 0,          // fold nothing across a multiple of this, unless it's 0
  format: Format = :tsv,     // a table, or JSON for a trace viewer
}

Options is cli.Cli {
  file as "FILE",
  brief as "--brief TICKS",
  fold as "--fold NAME",
  before as "--before TICKS",
  after as "--after TICKS",
  turns as "--turns TICKS",
  slice as "--slice TICKS",
  format as "--format"
}

fn Options.limits(self) -> Limits {
  Options { brief, before, after, turns, slice, .. } = self
  Limits { brief, before, after, turns, slice }
}

// Returns FILE, if writing to this stream would change it.
fn Options.file_behind(self, stream: Path) -> Path? {
  file = try @file?.path()
  if goes_to(stream, file) { file } else { none }
}

type Failure =
  | bad_line(BadLine)
  | input_is_output(Path)
  | read_failed(io.Error)
  | write_failed(io.Error)

fn thin(options: Options, print: fn([u8]) fails Failure) {
  input = Input.open(options.file?.path())
  fold = options.fold.map(name => system.raw_name_bytes(name))
  var pipeline = Pipeline.start(options.limits(), fold, options.format, print)
  input.each_line(line => pipeline.add_line(line, print)) catch e {
    pipeline.abandon(print)
    fail e
  }

  pipeline.finish(print)
}

fn run(options: Options) {
  if options.file_behind("/dev/stdout") is some(file) { fail Failure.input_is_output(file) }

  // Reads and writes both fail with an io.Error, so a write's is wrapped as soon as it happens.
  io.with_stdout(add => {
    thin(options, bytes => add(bytes) catch e { fail Failure.write_failed(e) }) catch e {
      fail match e {
        BadLine(line) => Failure.bad_line(line)
        io.Error(reason) => Failure.read_failed(reason)
        Failure(failure) => failure
      }
    }
  }) catch io.Error(e) {
    fail Failure.write_failed(e)
  }
}

fn report(failure: Failure, options: Options) -> u8 {
  (exit_code, message): (u8, Text) = match failure {
    :bad_line(line) => (1, "line {line.number}: {line.problem.message}")
    :input_is_output(file) => (2, "\"{file}\": the input and standard output are the same file")
    :read_failed(e) => (2, "{e}")
    :write_failed(e) => (3, "the output is incomplete: {e}")
  }

  // With `t >> t 2>&1`, even the message would damage the trace.
  if options.file_behind("/dev/stderr") is not none { return exit_code }
  io.report(exit_code, "thin-trace: {system.unquoted_line(message)}")
}

pub fn main() -> u8 {
  options = cli.read<Options>("thin-trace") catch e { return cli.report(e) }
  run(options) catch failure { return report(failure, options) }
  0
}
