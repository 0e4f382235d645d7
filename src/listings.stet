// Lists, as CSV, every value that one type would change or merge.
import cores
import csv
import ./grouping { Grouping }
import ./input { Batch, Input, locate }
import ./merges
import ./names { Name }
import ./output { print }
import ./selection { Selection }
import ./storage { Storage }
import ./survey { Survey }

const flush_bytes = 1 << 16

pub fn print_changes(take input: Input, selection: Selection, storage: Storage) {
  print("column,file,line,value,verdict,held_as,prints_as\n")
  (names, grouping) = (input.names, input.dialect.grouping)
  _ = cores.fold_stream(
    input,
    Input.next,
    :in_order,
    (),
    batch => changes_in(batch, names, selection, grouping, storage),
    (edit _, take rows) => print(rows),
  )
}

fn changes_in(
  batch: Batch,
  names: [Name],
  selection: Selection,
  grouping: Grouping,
  storage: Storage,
) -> Text {
  var rows = ""
  batch.each_cell((line, at, cell) => {
    text = cell.trim()
    if not selection.is_wanted[at] or selection.is_missing(text) { return }
    (verdict, held, printed) = change(storage, grouping, text) else return
    (file, line_in_file) = (batch.source.name, "{line - batch.source.lines_before}")
    (name, value) = (names[at].text, text.utf8_lossy())
    add_row(edit rows, [name, file, line_in_file, value, verdict, held, printed])
  })

  rows
}

// Returns the verdict, what's held and what that prints as, or none if the value doesn't change.
fn change(storage: Storage, grouping: Grouping, text: [u8]) -> (Text, Text, Text)? {
  number = grouping.parse(text) else return ("not_a_number", "", "")
  verdict = storage.verdict(number.shape())
  if verdict is :exact { return none }
  stored = storage.store(number) else return ("out_of_range", "", "")
  (verdict.name, "{stored.value}", "{stored.printed}")
}

pub fn print_merges(survey: Survey, storage: Storage) {
  var rows = "column,file,line,value,set,held_as\n"
  for surveyed in survey.columns {
    seen = surveyed.identifiers else continue
    var last_set = 0, held = ""
    merges.each_merged(seen, storage, (set, identifier) => {
      if set != last_set {
        (last_set, held) = (set, "{merges.merged_value(identifier, storage)}")
      }

      (file, line) = locate(survey.sources, identifier.line)
      add_row(edit rows, [surveyed.name.text, file, "{line}", "{identifier}", "{set}", held])
      if rows.size >= flush_bytes { print(replace(edit rows, "")) }
    })
  }

  print(rows)
}

fn add_row(edit rows: Text, cells: [Text]) { csv.add_exact_row(edit rows, cells, ',', :lf) }
