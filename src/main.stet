import cli
import io
import system
import ./choice { Candidates, Promise }
import ./column_types { Demands, Room }
import ./columns { Tracking }
import ./databases { Database }
import ./definition { Request }
import ./input { BadInput, Dialect, Input }
import ./listings
import ./names { Name }
import ./output { OutputLost, print }
import ./report
import ./rows { Separator }
import ./selection { Selection, UnknownColumn, marks }
import ./sql_names { Refusal }
import ./storage { Storage }
import ./survey { Survey }

// Recommends the smallest numeric type for each column of a CSV file, and shows what the others
// would do to its values.
data Options {
  files: List<cli.FileOrDash>,  // files with the same columns, or else standard input
  promise: Promise = :exact,  // whether values must be held exactly, or just print back
  types: List<Candidates>,  // try only these: int, uint, decimal, float, int32, decimal(12,2)...
  changes: Storage?,  // list every value that this type changes, in place of the report
  merges: Storage?,  // list every set of values that this type makes equal
  sql: Database?,  // print this database's CREATE TABLE, in place of the report
  table_name: Text?,  // with --sql, call the table this and not imported
  room: Room?,  // with --sql, leave room for 1 to 9 more whole digits
  columns: List<Text>,  // judge only these columns
  ids: List<Text>,  // look for merges in just these columns, where 1.10 and 1.1 differ
  no_ids: Bool,  // don't look for merges, so that memory doesn't grow
  nulls: List<Text>,  // treat this text as a missing value, like an empty cell
  thousands: Bool,  // read numbers that have commas between the thousands, such as 1,234.50
  separator: SeparatorName = :comma,  // what's between the cells
  no_header: Bool,  // the first row is data, and the columns are named 1, 2, 3...
}
  where changes is none or merges is none, "--changes and --merges can't be used together",
    not no_ids or (ids.is_empty() and merges is none), "--no-ids rules out --id and --merges",
    sql is none or (changes is none and merges is none), "--sql rules out --changes and --merges",
    sql is not none or table_name is none, "--table needs --sql",
    sql is not none or room is none, "--room needs --sql"

Options is cli.Cli {
  files as "FILE",
  promise as "-p --promise",
  types as "-t --type TYPE",
  changes as "--changes TYPE",
  merges as "--merges TYPE",
  sql as "--sql DATABASE",
  table_name as "--table NAME",
  room as "--room N",
  columns as "-c --column NAME",
  ids as "--id NAME",
  nulls as "--null TEXT",
  separator as "-s --separator"
}

table SeparatorName | byte: Separator {
  comma             | ','
  tab               | '\t'
  semicolon         | ';'
  pipe              | '|'
}

fn run(options: Options) {
  request = options.table_request()
  var paths = options.files.map(file => file.path())
  if paths.is_empty() { paths.push(none) }
  dialect = Dialect {
    separator: options.separator.byte,
    has_header: not options.no_header,
    grouping: if options.thousands { :thousands } else { :ungrouped },
  }

  input = Input.open(paths, dialect)
  if dialect.has_header
      and input.names.any(name => dialect.grouping.parse(name.bytes) is not none) {
    io.print_error("coltype: the first row was read as names. If it's data, add --no-header")
  }

  selection = Selection(input.names, options.columns, options.nulls)
  if request is some(wanted) {
    is_id = marks(input.names, options.ids)
    return print(definition.write(wanted, input, selection, is_id))
  }

  tracking = options.tracking(input.names)
  if options.changes is some(storage) { return listings.print_changes(input, selection, storage) }

  survey = Survey.of(input, selection, tracking, keeps_all: options.merges is not none)
  if options.merges is some(storage) { return listings.print_merges(survey, storage) }
  print(report.write(survey, choice.candidates(options.types), options.promise))
}

fn Options.table_request(self) -> Request? {
  database = try @sql
  candidates = choice.candidates(@types).filter(candidate => database.has(candidate))
  if candidates.is_empty() { fail Refusal.no_types(database) }
  Request {
    database,
    name: sql_names.table_name(@table_name else "imported"),
    demands: Demands { candidates, promise: @promise, room: @room },
  }
}

fn Options.tracking(self, names: [Name]) -> List<Tracking> {
  usual: Tracking = if @no_ids or not @ids.is_empty() {
    :off
  } else if @merges is not none {
    :on
  } else {
    :if_all_whole
  }

  marks(names, @ids).map(is_named => if is_named { Tracking.as_written } else { usual })
}

fn complain(exit_code: u8, message: Str) -> u8 {
  io.report(exit_code, "coltype: {system.unquoted_line(message)}")
}

// The library would print the help in a way that can't report its loss.
fn answer_command_line() {
  options = cli.read<Options>(
    "coltype",
    prints_help: false,
  ) catch cli.Error { reason: :help, help, .. } {
    return print(help.map(line => "{line}\n").join(""))
  }

  run(options)
}

fn main() -> u8 {
  answer_command_line() catch failure {
    return match failure {
      cli.Error(e) => cli.report(e)
      BadInput(bad) => complain(1, bad.message)
      UnknownColumn(column) => complain(2, "there's no column named {column.name}")
      Refusal(reason) => complain(2, reason.message())
      io.Error(e) => complain(2, "{e}")
      OutputLost(lost) if lost.cause.reason is :closed => 141  // As after SIGPIPE.
      OutputLost(lost) => complain(3, "the output is incomplete: {lost.cause}")
    }
  }

  0
}
