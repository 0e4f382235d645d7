// Writes the CREATE TABLE statement.
import ./choice
import ./column_types { Demands, Reason, choose, is_not_null }
import ./columns { Column }
import ./databases { Database, type_name }
import ./input { Input, Source, place }
import ./selection { Selection }
import ./sql_names { quoted }
import ./storage { Storage }
import ./survey { Survey }

// The table that the user asked for.
pub data Request { database: Database, name: Text, demands: Demands }

// `is_id` says for each of the file's columns whether --id names it.
pub fn write(request: Request, take input: Input, selection: Selection, is_id: [Bool]) -> Text {
  // The names come first, so that a refusal doesn't wait for the rows.
  own_names = input.names.map(name => name.text)
  names = sql_names.column_names(request.database, own_names, selection.is_wanted)
  survey = Survey.of(input, selection, is_id.map(_ => :off), checks_plain: true)

  var statement = "CREATE TABLE {quoted(request.name)} (\n"
  for at, surveyed in survey.columns {
    column = surveyed.column
    (sql_type, comment) = match choose(column, is_id[surveyed.position], request.demands) {
      :numeric(storage) => (type_name(storage), warning(column, storage, survey.sources))
      :text(reason) => ("text", " -- {wording(reason, survey.sources)}")
    }

    constraint = if is_not_null(column) { " NOT NULL" } else { "" }
    comma = if at + 1 < names.size { "," } else { "" }
    statement.add("  {quoted(names[at])} {sql_type}{constraint}{comma}{comment}\n")
  }

  statement + ");\n"
}

fn warning(column: Column, storage: Storage, sources: [Source]) -> Text {
  cell = choice.first_misprint(column.tally.groups(), storage) else return ""
  " -- {place(cell.line, sources)} prints as another number"
}

// A place has no line break, whatever its file is named, so it can't end the comment.
fn wording(reason: Reason, sources: [Source]) -> Text {
  match reason {
    :no_values => "no values"
    :not_a_number(line) => "{place(line, sources)} isn't a number"
    :leading_zeros(line) => "{place(line, sources)} has leading zeros"
    :not_plain(line) => "{place(line, sources)} isn't a plain integer"
    :no_type_fits => "no type fits"
  }
}
