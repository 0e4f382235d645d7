import cli
import io
import system
import ./choice { Candidates, Promise }
import ./input { BadInput, Dialect, Input }
import ./report
import ./rows { Separator }
import ./selection { Selection, UnknownColumn, marks }
import ./survey { Survey, Tracking }

// Recommends the smallest numeric type for each column of a CSV file, and shows what the others
// would do to its values.
data Options {
  files: List<cli.FileOrDash>,  // files with the same columns, or else standard input
  promise: Promise = :exact,  // whether values must be held exactly, or just print back
  types: List<Candidates>,  // try only these: int, uint, decimal, float, int32, decimal(12,2)...
  columns: List<Text>,  // judge only these columns
  ids: List<Text>,  // look for merges in these columns, and not in all of whole numbers
  no_ids: Bool,  // don't look for merges, so that memory doesn't grow
  nulls: List<Text>,  // treat this text as a missing value, like an empty cell
  separator: SeparatorName = :comma,  // what's between the cells
  no_header: Bool,  // the first row is data, and the columns are named 1, 2, 3...
} where not no_ids or ids.is_empty(), "--id and --no-ids can't be used together"

Options is cli.Cli {
  files as "FILE",
  promise as "-p --promise",
  types as "-t --type TYPE",
  columns as "-c --column NAME",
  ids as "--id NAME",
  nulls as "--null TEXT",
  separator as "-s --separator"
}

table SeparatorName | byte: Separator {
  comma             | ','
  tab               | '\t'
  semicolon         | ';'
  pipe              | '|'
}

type OutputLost { cause: io.Error }

fn print(text: Str) {
  io.write_stdout(text) catch cause { fail OutputLost { cause } }
}

fn run(options: Options) {
  var paths = options.files.map(file => file.path())
  if paths.is_empty() { paths.push(none) }
  dialect = Dialect { separator: options.separator.byte, has_header: not options.no_header }
  input = Input.open(paths, dialect)
  selection = Selection(input.names, options.columns, options.nulls)
  tracking = options.tracking(input.names)
  survey = Survey.of(input, selection, tracking)
  print(report.write(survey, choice.candidates(options.types), options.promise))
}

fn Options.tracking(self, names: [Text]) -> List<Tracking> {
  usual: Tracking = if @no_ids or not @ids.is_empty() { :off } else { :if_all_whole }
  marks(names, @ids).map(is_named => if is_named { Tracking.on } else { usual })
}

fn complain(exit_code: u8, message: Str) -> u8 {
  io.report(exit_code, "coltype: {system.unquoted_line(message)}")
}

fn main() -> u8 {
  options = cli.read<Options>("coltype") catch e { return cli.report(e) }
  run(options) catch failure {
    return match failure {
      BadInput(bad) => complain(1, bad.message)
      UnknownColumn(column) => complain(2, "there's no column named {column.name}")
      io.Error(e) => complain(2, "{e}")
      OutputLost(lost) if lost.cause.reason is :closed => 141  // As after SIGPIPE.
      OutputLost(lost) => complain(3, "the output is incomplete: {lost.cause}")
    }
  }

  0
}
