import cli
import io
import system
import ./choice { Promise }
import ./input { BadInput, Dialect, Input }
import ./report
import ./survey { Survey }

// Recommends the smallest numeric type for each column of a CSV file, and shows what the others
// would do to its values.
data Options {
  files: List<cli.FileOrDash>,  // files with the same columns, or else standard input
  promise: Promise = :exact,    // whether values must be held exactly, or just print back
}

Options is cli.Cli { files as "FILE", promise as "-p --promise" }

type OutputLost { cause: io.Error }

fn print(text: Str) {
  io.write_stdout(text) catch cause { fail OutputLost { cause } }
}

fn run(options: Options) {
  var paths = options.files.map(file => file.path())
  if paths.is_empty() { paths.push(none) }
  input = Input.open(paths, Dialect {})
  print(report.write(Survey.of(input), choice.all_candidates(), options.promise))
}

fn complain(exit_code: u8, message: Str) -> u8 {
  io.report(exit_code, "coltype: {system.unquoted_line(message)}")
}

fn main() -> u8 {
  options = cli.read<Options>("coltype") catch e { return cli.report(e) }
  run(options) catch failure {
    return match failure {
      BadInput(bad) => complain(1, bad.message)
      io.Error(e) => complain(2, "{e}")
      OutputLost(lost) if lost.cause.reason is :closed => 141  // As after SIGPIPE.
      OutputLost(lost) => complain(3, "the output is incomplete: {lost.cause}")
    }
  }

  0
}
