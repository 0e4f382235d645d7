// These compare a survey of files that are cut into tiny pieces with one that reads each whole.
import io
import random
import system { FakeDisk }
import ./choice
import ./input { BadInput, Dialect }
import ./report
import ./samples

with Fs, Disk, FileInfo, FileControl = FakeDisk.new()

// Returns the report, or else the complaint.
fn outcome(paths: [Path], batch_bytes: Size) -> Text {
  dialect = Dialect { separator: ',', has_header: false, batch_bytes }
  {
    input = Input.open(paths.map(path => some(path)), dialect)
    (selection, tracking) =
      (Selection(input.names, [], []), input.names.map(_ => Tracking.if_all_whole))
    report.write(Survey.of(input, selection, tracking), choice.candidates([]), :exact)
  } catch BadInput(bad) {
    bad.message
  }
}

// A file's first few kilobytes are read along with its header, so this fills those.
fn save(path: Path, width: Int, rows: Text) {
  io.save(path, "{"{" ".repeat(500)}{",".repeat(width - 1)}\n".repeat(9)}{rows}")
}

fn compare(paths: [Path], batch_bytes: Size) {
  expect outcome(paths, batch_bytes) == outcome(paths, 1 << 20)
}

test "the report doesn't depend on how the files are cut" (seed: u64) {
  var rng = random.new(seed)
  width = 1 + rng.below(2)
  save("a", width, samples.any_table(edit rng, width, 60))
  io.save("b", samples.any_rows(edit rng, width, 2))
  save("c", width, samples.damaged(edit rng, samples.any_rows(edit rng, width, 30)))
  paths: List<Path> = ["a", "b", "c"]
  compare(paths[..1 + rng.below(3)], 20 + rng.below(300))
}

test "a quoted cell that looks like rows isn't taken for them" {
  save("a", 2, "1,\"{"300,4\n".repeat(200)}\"\n200,5\n{each("", "1,\"2\n3,4\n", "7,1e9")}")
  compare(["a", "a"], each(8, 100))
}
