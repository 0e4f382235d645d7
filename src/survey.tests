// These compare a survey of files that are cut into tiny pieces with one that reads each whole.
import io
import random { Rng }
import system { FakeDisk }
import ./choice
import ./identity { Identifier }
import ./input { BadInput, Dialect, locate }
import ./merges { Merges }
import ./number { Number }
import ./report
import ./samples
import ./storage { Storage }

with Fs, Disk, FileInfo, FileControl = FakeDisk.new()

fn opened(paths: [Path], batch_bytes: Size) -> Input {
  dialect = Dialect { separator: ',', has_header: false, batch_bytes }
  Input.open(paths.map(path => some(path)), dialect)
}

// Surveys every column, and tracks them all alike.
fn survey_of(
  paths: [Path],
  batch_bytes: Size,
  tracking: Tracking = :if_all_whole,
  keeps_all: Bool = false,
  checks_plain: Bool = false,
) -> Survey {
  input = opened(paths, batch_bytes)
  selection = Selection(input.names, [], [])
  Survey.of(input, selection, input.names.map(_ => tracking), keeps_all, checks_plain)
}

fn report_on(survey: Survey) -> Text { report.write(survey, choice.candidates([]), :exact) }

// Returns the report, or else the complaint.
fn outcome(paths: [Path], batch_bytes: Size, tracking: Tracking = :if_all_whole) -> Text {
  report_on(survey_of(paths, batch_bytes, tracking)) catch BadInput(bad) { bad.message }
}

// A file's first few kilobytes are read along with its header, so this fills those.
fn save(path: Path, width: Int, rows: Text) {
  io.save(path, "{"{" ".repeat(500)}{",".repeat(width - 1)}\n".repeat(9)}{rows}")
}

// Rising identifiers, with `odd` in the place of one of them.
fn rising(first: Int, step: Int, odd_row: Int, odd: Str) -> Text {
  List
    .filled_by(150, row => if row == odd_row { "{odd}\n" } else { "{first + row * step / 2}\n" })
    .join("")
}

fn compare(paths: [Path], batch_bytes: Size) {
  for tracking in [Tracking.if_all_whole, :as_written] {
    expect outcome(paths, batch_bytes, tracking) == outcome(paths, 1 << 20, tracking)
  }
}

test "the report doesn't depend on how the files are cut" (seed: u64) {
  var rng = random.new(seed)
  width = 1 + rng.below(2)
  save("a", width, samples.any_table(edit rng, width, 60))
  io.save("b", samples.any_rows(edit rng, width, 2))
  save("c", width, samples.damaged(edit rng, samples.any_rows(edit rng, width, 30)))
  paths: List<Path> = ["a", "b", "c"]
  compare(paths[..1 + rng.below(3)], 20 + rng.below(300))
}

test "the first number that isn't a plain integer has one line however the files are cut" {
  row = each(0, 70, 149)
  save("a", 1, rising(1000, 2, -1, ""))
  save("b", 1, rising(1000, 2, row, each("1001.0", "1e3")) + "+5\n")
  survey = survey_of(["a", "b"], each(50, 1 << 20), :off, checks_plain: true)
  line = survey.columns[0].column.first_not_plain else panic("there's one")
  expect locate(survey.sources, line) == ("b", 10 + row)
}

test "a quoted cell that looks like rows isn't taken for them" {
  save("a", 2, "1,\"{"300,4\n".repeat(200)}\"\n200,5\n{each("", "1,\"2\n3,4\n", "7,1e9")}")
  compare(["a", "a"], each(8, 100))
}

test "rising identifiers are counted without being kept" {
  save("a", 1, rising(16_777_200, each(1, 2), -1, ""))
  expect survey_of(["a"], 50).columns[0].identifiers?.kept() == 0
  compare(["a"], 50)
}

test "rising identifiers are all kept for a listing" {
  save("a", 1, rising(2048, 2, -1, ""))
  survey = survey_of(["a"], 50, :on, keeps_all: true)
  seen = survey.columns[0].identifiers else panic("they were asked for")
  var lines = List<Int>()
  seen.each_in_order(identifier => lines.push(identifier.line))
  expect lines == List.filled_by(150, row => 10 + row)
}

test "identifiers that stop rising are read again" (seed: u64) {
  var rng = random.new(seed)
  first = [-70, 2000, 1 << 24, 1 << 54][rng.below(4)]
  near = first + rng.below(200)
  odd = ["{near}", "{near}.0", "0{near.abs()}", "1e30", "0.5", "x", "0"][rng.below(7)]
  save("a", 1, rising(first, 1 + rng.below(3), rng.below(300), odd))
  io.save("b", "{first + rng.below(400) - 100}\n")
  save("c", 1, rising(first + rng.below(400) - 100, 2, -1, ""))
  paths: List<Path> = ["b", "a", "c", "b"]
  compare(paths[rng.below(2)..2 + rng.below(3)], 10 + rng.below(100))
}

test "a spelling in rows that are read again is still one identifier, with its first line" {
  save("a", 1, rising(2000, 2, 149, "2001").replace("0\n", "0\n+7\n7.\n"))
  expect outcome(["a"], 50, :as_written).contains("different identifiers: 151\n")
  compare(["a"], 50)
}

test "the report is the same whichever core gets to the filters first" {
  rows = List.filled_by(40, row => "{16_777_216 + row},{2048 + row * 7 % 9}\n").join("")
  save("a", 2, rows.repeat(2))
  expected = outcome(["a"], 1 << 20)
  simulate(only: [], () => { expect outcome(["a"], 60) == expected })
}

// Returns the report on a file that has `bytes` written into it between its two readings.
fn report_with_edit(path: Path, at: Int, bytes: [u8]) -> Text {
  input = opened([path], 50)
  selection = Selection(input.names, [], [])
  plan = Plan { separator: ',', selection, columns: [Column(:if_all_whole)] }
  var open_files = List<Rereadable>()
  (tallied, finished) = with Seen = Filter() { tally(input, plan, 1, edit open_files) }
  var columns = finish_wanted(tallied, finished.names, selection)
  expect columns[0].identifiers?.forgotten == :spoiled

  io.open_to_write(path).write_at(at, bytes)
  recall_forgotten(edit columns, open_files, plan)
  report_on(Survey { columns, sources: finished.sources })
}

test "a file that has changed by its second reading gives no report" {
  rows = rising(5000, 2, 149, "5001")
  save("a", 1, each(rows, rows.replace("5052\n", "5\"52\n")))

  // All but the first leave every row where it was, and the last swaps two.
  edited = each("\n\n", "5051", "9", "0", "x", "5051\n5050")
  at = io.read("a").size - 500
  expect report_with_edit("a", at, edited) fails io.Error { reason: :changed, .. }
}

test "a report never mixes two states of a file" (seed: u64) {
  var rng = random.new(seed)
  rows = rising(5000, 2, 149, "5001")

  // A stray quote keeps a piece from being read as a grid.
  save("a", 1, if rng.below(2) == 0 { rows } else { rows.replace("0\n", "0\n5\" disk\n") })
  before = outcome(["a"], 1 << 20)
  at = io.read("a").size - 1 - rng.below(rows.size)
  is_same = rng.below(4) == 0
  byte = if is_same { io.read("a")[at] } else { "0123456789.-\n\""[rng.below(14)] }
  text = report_with_edit("a", at, [byte]) catch e {
    expect e is io.Error { reason: :changed, .. } and not is_same
    return
  }

  expect text == before
}

// Values and their leading zeros, in stretches that rise, repeat earlier rows or are scattered.
// There are enough of them for a filter to be taught.
fn any_identifiers(edit rng: Rng) -> List<(Int, Int)> {
  var rows = List<(Int, Int)>()
  var next = [-3000, 0, (1 << 24) - 3000, 99_997_000, (1 << 53) - 3000, 1 << 60][rng.below(6)]
  (lowest, has_zeros) = (next, rng.below(4) == 0)
  for stretch in 0..6 {
    kind = if stretch == 0 { 2 * rng.below(2) } else { rng.below(4) }
    for _ in 0..[1, 300, 1500][if stretch == 0 { 2 } else { rng.below(3) }] {
      next += rng.below(3)
      rows.push(match kind {
        0 | 1 => (next, 0)
        2 => (lowest + rng.below(4000) - 500, Int(has_zeros) * rng.below(2))
        else => rows[rng.below(rows.size)]
      })
    }
  }

  rows
}

// It keeps every row, and compares what each pair of neighbors becomes.
fn modeled_merges(rows: [(Int, Int)], first_line: Int, types: [Storage]) -> (Int, List<Merges?>) {
  var lines = Map<(Int, Int), Int>()
  for at, row in rows { _ = lines.get_or_insert(row, first_line + at) }
  different = lines.keys().sorted().map(row => {
    Identifier { value: Number.from_int(row.0), zeros: row.1, line: lines[row] }
  })

  (
    different.size,
    types.map(storage => {
      sets = different
        .filter(it => storage.slot(it.value) is not none)
        .chunks_by(it => storage.slot(it.value))
        .filter(set => set.size > 1)
      lowest = try sets.first()
      Merges {
        count: sets.sum(set => set.size),
        values: sets.size,
        example: (lowest[0], lowest[1]),
      }
    }),
  )
}

fn surveyed_merges(batch_bytes: Size, types: [Storage]) -> (Int, List<Merges?>) {
  surveyed = survey_of(["a"], batch_bytes).columns[0]
  seen = surveyed.identifiers else panic("they're whole")
  (seen.count(), merges.summarize(seen, surveyed.column.tally.groups(), types))
}

const merging_types: List<Storage> = [
  :float(:float16),
  :float(:float32),
  :float(:float64),
  :integer(:int32),
]

fn save_identifiers(rows: [(Int, Int)]) {
  save(
    "a",
    1,
    rows
      .map(((value, zeros)) => {
        "{if value < 0 { "-" } else { "" }}{"0".repeat(zeros)}{value.abs()}\n"
      })
      .join(""),
  )
}

test "filtering, forgetting and reading again find what keeping every row does" (seed: u64) {
  set_time_limit(120s)
  var rng = random.new(seed)
  rows = any_identifiers(edit rng)
  save_identifiers(rows)
  expect surveyed_merges(200 + rng.below(3000), merging_types)
    == modeled_merges(rows, 10, merging_types)
}

test "a filter that cores share drops no first row, whichever of them is ahead" {
  set_time_limit(120s)
  rows = List.filled_by(4000, row => (2000 + row * 7919 % 2600, 0))
  save_identifiers(rows)
  expected = modeled_merges(rows, 10, merging_types[..1])
  simulate(only: [], () => { expect surveyed_merges(2500, merging_types[..1]) == expected })
}
