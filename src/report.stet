// Writes the report that a person reads.
import printf
import unicode
import ./choice { Assessment, Candidate, Promise }
import ./identifiers { SortedIdentifiers }
import ./identity { Identifier }
import ./input { Source, place }
import ./merges { Merges }
import ./shapes { Verdict }
import ./storage { Storage }
import ./survey { Survey, Surveyed }
import ./tally { Cell, Group }

// A longer value is shown without its middle.
const max_shown_bytes = 64

pub fn write(survey: Survey, candidates: [Candidate], promise: Promise) -> Text {
  var report = "Promise: {wording(promise)}\n"
  for surveyed in survey.columns {
    lines = Section(surveyed, candidates, promise, survey.sources).lines()
    report.add("\n{surveyed.name.in_report()}: {lines.join("\n  ")}\n")
  }

  report
}

table wording(promise: Promise) -> Str {
  :exact  => "every value is held exactly"
  :prints => "every value prints back as the same number"
}

// What the report says of one column.
type Section {
  surveyed: read Surveyed,
  sources: [Source],
  groups: List<Group>,
  assessments: List<Assessment>,
  best: Storage?,
}

fn Section.new(
  surveyed: Surveyed,
  candidates: [Candidate],
  promise: Promise,
  sources: [Source],
) -> Section {
  groups = surveyed.column.tally.groups()
  assessments = if is_all_text(groups) { [] } else { choice.assess(groups, candidates, promise) }
  Section { surveyed, sources, best: choice.recommend(assessments), groups, assessments }
}

// Such a column gets one line in place of a table, since it rejects every type alike.
fn is_all_text(groups: [Group]) -> Bool { groups is [only] and only.shape is none }

fn Section.lines(self) -> List<Text> {
  column = @surveyed.column
  values = @groups.sum(group => group.count)
  var lines: List<Text> = [
    @best.map(storage => "use {storage}") else "no candidate fits",
    "values: {values.with_commas()}, missing: {column.missing.with_commas()}",
  ]

  if is_all_text(@groups) { return lines + [@not_a_number(@groups[0].first)] }
  if column.first_padded is some(cell) {
    lines.push("{@cite(cell)} has leading zeros, which no numeric type keeps")
  }

  if @misprint_warning() is some(warning) { lines.push(warning) }
  lines.append(@type_table())
  if @surveyed.identifiers is some(seen) and seen.count() > 0 { lines.append(@merge_lines(seen)) }
  lines
}

// What becomes of a cell that a type doesn't both hold and print back. Numbers are ready to show.
type Fate =
  | not_a_number
  | out_of_range
  | misprinted(printed: Text)
  | prints_back(held: Text)
  | damaged(printed: Text)

fn Section.fate(self, cell: Cell, storage: Storage) -> Fate {
  number = @surveyed.column.grouping.parse(cell.text) else return :not_a_number
  stored = storage.store(number) else return :out_of_range
  (held, printed) = (shortened("{stored.value}"), shortened("{stored.printed}"))
  if stored.value == number.to_digits() {
    :misprinted(printed)
  } else if stored.printed == number.to_digits() {
    :prints_back(held)
  } else {
    :damaged(printed)
  }
}

fn Section.misprint_warning(self) -> Text? {
  best = try @best
  cell = try choice.first_misprint(@groups, best)
  :misprinted(printed) = @fate(cell, best) else panic("a misprinted value is held exactly")
  "{@cite(cell)} is held exactly, but {best} prints it as {printed}"
}

fn Section.type_table(self) -> List<Text> {
  var cells: List<List<Text>> = [["type", "bytes", "exact", "prints back", "damaged", "result"]]
  for assessment in @assessments {
    storage = assessment.storage
    cells.push([
      "{storage}",
      "{storage.bytes()}",
      @count(storage, [:exact, :misprinted]),
      @count(storage, [:prints_back]),
      @count(storage, [:damaged]),
      @outcome(assessment),
    ])
  }

  layout = unicode.format_table(cells, [:left, :right, :right, :right, :right])
  layout.lines().map(line => "{line}")
}

fn Section.count(self, storage: Storage, verdicts: [Verdict]) -> Text {
  @groups
    .sum(group => if verdicts.has(choice.verdict_on(storage, group)) { group.count } else { 0 })
    .with_commas()
}

fn Section.outcome(self, assessment: Assessment) -> Text {
  storage = assessment.storage
  cell = assessment.breach else return if @best == storage { "recommended" } else { "fits" }
  match @fate(cell, storage) {
    :not_a_number => @not_a_number(cell)
    :out_of_range => "{@cite(cell)} is out of range"
    :misprinted(printed) => "{@cite(cell)} is held exactly, but prints as {printed}"
    :prints_back(held) => "{@cite(cell)} prints back, but is held as {held}"
    :damaged(printed) => "{@cite(cell)} comes back as {printed}"
  }
}

// Types that have the same story share a line.
fn Section.merge_lines(self, seen: SortedIdentifiers) -> List<Text> {
  types = @assessments.map(assessment => assessment.storage)
  var types_by_story = Map<Text, List<Text>>()
  for at, summary in merges.summarize(seen, @groups, types) {
    merged = summary else continue
    types_by_story.get_or_insert(@merge_story(merged, types[at]), []).push("{types[at]}")
  }

  heading = "different identifiers: {seen.count().with_commas()}"
  if types_by_story.is_empty() {
    return ["{heading}, and no candidate merges any that it can store"]
  }

  [heading] + types_by_story.map((story, names) => "  in {names.join(", ")}: {story}")
}

fn Section.merge_story(self, merged: Merges, storage: Storage) -> Text {
  (first, second) = merged.example
  pair = "{@cite_identifier(first)} and {@cite_identifier(second)}"
  totals = "{merged.count.with_commas()} merge into {merged.values.with_commas()}"
  "{totals}, as {pair} both become {shortened("{merges.merged_value(first, storage)}")}"
}

fn Section.cite_identifier(self, identifier: Identifier) -> Text {
  "{shortened("{identifier}")} ({place(identifier.line, @sources)})"
}

fn Section.cite(self, cell: Cell) -> Text {
  "{place(cell.line, @sources)}: {shortened(cell.text.utf8_lossy())}"
}

fn Section.not_a_number(self, cell: Cell) -> Text {
  "{place(cell.line, @sources)}: \"{shortened(cell.text.utf8_lossy())}\" isn't a number"
}

fn shortened(text: Str) -> Text {
  safe = printf.replace_control_chars(text)
  if safe.size <= max_shown_bytes { return safe }
  "{safe.first_bytes(max_shown_bytes - 23)}...{safe.last_bytes(20)}"
}
