// The command: it reads the options and the trace, and reports what went wrong.
import cli
import io
import system
import ./trace

// Checks a scheduler trace.
data Options {
  file: cli.FileOrDash?,  // the trace, or else standard input
}

Options is cli.Cli { file as "FILE" }

data BadLine { number: Int, problem: trace.Problem }

fn run(options: Options) {
  var parser = trace.Parser(), number = 0
  io.reader_or_stdin(options.file?.path()).each_line(line => {
    number += 1
    _ = parser.parse(line) catch problem { fail BadLine { number, problem } }
  })
}

fn report(exit_code: u8, message: Str) -> u8 {
  io.report(exit_code, "thin-trace: {system.unquoted_line(message)}")
}

fn main() -> u8 {
  options = cli.read<Options>("thin-trace") catch e { return cli.report(e) }
  run(options) catch e {
    return match e {
      BadLine(bad) => report(1, "line {bad.number}: {bad.problem.message}")
      io.Error(error) => report(2, "{error}")
    }
  }

  0
}
