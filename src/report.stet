// Writes the report that a person reads.
import printf
import unicode
import ./choice { Assessment, Candidate, Promise }
import ./grouping { Grouping }
import ./identifiers { SortedIdentifiers }
import ./identity { Identifier }
import ./input { Source, place }
import ./merges { Merges }
import ./number { Number }
import ./shapes { Verdict }
import ./storage { Storage }
import ./survey { Survey, Surveyed }
import ./tally { Cell, Group }

// A longer value is shown without its middle.
const max_shown_bytes = 64

pub fn write(survey: Survey, candidates: [Candidate], promise: Promise) -> Text {
  var report = "Promise: {wording(promise)}\n"
  for surveyed in survey.columns {
    report.add("\n{surveyed.name.in_report()}: ")
    report.add(section(surveyed, candidates, promise, survey.sources).join("\n  ") + "\n")
  }

  report
}

table wording(promise: Promise) -> Str {
  :exact  => "every value is held exactly"
  :prints => "every value prints back as the same number"
}

fn section(
  surveyed: Surveyed,
  candidates: [Candidate],
  promise: Promise,
  sources: [Source],
) -> List<Text> {
  column = surveyed.column
  groups = column.tally.groups()
  values = groups.sum(group => group.count)
  census = "values: {values.with_commas()}, missing: {column.missing.with_commas()}"
  if groups is [only] and only.shape is none {
    return ["no candidate fits", census, not_a_number(only.first, sources)]
  }

  assessments = choice.assess(groups, candidates, promise)
  best = choice.recommend(assessments)
  heading = best.map(storage => "use {storage}") else "no candidate fits"
  var lines: List<Text> = [heading, census]
  if column.first_padded is some(cell) {
    lines.push("{cite(cell, sources)} has leading zeros, which no numeric type keeps")
  }

  if best is some(storage) and choice.first_misprint(groups, storage) is some(cell) {
    lines.push("{cite(cell, sources)} {misprint(storage, cell, column.grouping)}")
  }

  lines.append(type_table(groups, assessments, column.grouping, sources))
  if surveyed.identifiers is some(seen) and seen.count() > 0 {
    lines.append(merge_lines(seen, groups, assessments.map(it => it.storage), sources))
  }

  lines
}

fn misprint(storage: Storage, cell: Cell, grouping: Grouping) -> Text {
  number = grouping.parse(cell.text) else panic("only a number is misprinted")
  stored = storage.store(number) else panic("it's held exactly")
  "is held exactly, but {storage} prints it as {shortened("{stored.printed}")}"
}

fn type_table(
  groups: [Group],
  assessments: [Assessment],
  grouping: Grouping,
  sources: [Source],
) -> List<Text> {
  best = choice.recommend(assessments)
  var cells: List<List<Text>> = [["type", "bytes", "exact", "prints back", "damaged", "result"]]
  for assessment in assessments {
    storage = assessment.storage
    cells.push([
      "{storage}",
      "{storage.bytes()}",
      count(groups, storage, [:exact, :misprinted]),
      count(groups, storage, [:prints_back]),
      count(groups, storage, [:damaged]),
      outcome(assessment, best, grouping, sources),
    ])
  }

  layout = unicode.format_table(cells, [:left, :right, :right, :right, :right])
  layout.lines().map(line => "{line}")
}

// Types that have the same story share a line.
fn merge_lines(
  seen: SortedIdentifiers,
  groups: [Group],
  types: [Storage],
  sources: [Source],
) -> List<Text> {
  var types_by_story = Map<Text, List<Text>>()
  for at, summary in merges.summarize(seen, groups, types) {
    merged = summary else continue
    types_by_story.get_or_insert(merge_story(merged, types[at], sources), []).push("{types[at]}")
  }

  heading = "different identifiers: {seen.count().with_commas()}"
  if types_by_story.is_empty() {
    return ["{heading}, and no candidate merges any that it can store"]
  }

  [heading] + types_by_story.map((story, names) => "  in {names.join(", ")}: {story}")
}

fn merge_story(merged: Merges, storage: Storage, sources: [Source]) -> Text {
  (first, second) = merged.example
  pair = "{cite_identifier(first, sources)} and {cite_identifier(second, sources)}"
  totals = "{merged.count.with_commas()} merge into {merged.values.with_commas()}"
  "{totals}, as {pair} both become {shortened("{merges.merged_value(first, storage)}")}"
}

fn cite_identifier(identifier: Identifier, sources: [Source]) -> Text {
  "{shortened("{identifier}")} ({place(identifier.line, sources)})"
}

fn cite(cell: Cell, sources: [Source]) -> Text {
  "{place(cell.line, sources)}: {shortened(cell.text.utf8_lossy())}"
}

fn count(groups: [Group], storage: Storage, verdicts: [Verdict]) -> Text {
  groups
    .sum(group => if verdicts.has(choice.verdict_on(storage, group)) { group.count } else { 0 })
    .with_commas()
}

fn outcome(assessment: Assessment, best: Storage?, grouping: Grouping, sources: [Source]) -> Text {
  cell = assessment.breach
    else return if best == assessment.storage { "recommended" } else { "fits" }
  number = grouping.parse(cell.text) else return not_a_number(cell, sources)
  "{cite(cell, sources)} {fate(assessment.storage, number)}"
}

fn not_a_number(cell: Cell, sources: [Source]) -> Text {
  "{place(cell.line, sources)}: \"{shortened(cell.text.utf8_lossy())}\" isn't a number"
}

fn fate(storage: Storage, number: Number) -> Text {
  stored = storage.store(number) else return "is out of range"
  (value, printed) = (shortened("{stored.value}"), shortened("{stored.printed}"))
  if stored.value == number.to_digits() {
    "is held exactly, but prints as {printed}"
  } else if stored.printed == number.to_digits() {
    "prints back, but is held as {value}"
  } else {
    "comes back as {printed}"
  }
}

fn shortened(text: Str) -> Text {
  safe = printf.replace_control_chars(text)
  if safe.size <= max_shown_bytes { return safe }
  "{safe.first_bytes(max_shown_bytes - 23)}...{safe.last_bytes(20)}"
}
