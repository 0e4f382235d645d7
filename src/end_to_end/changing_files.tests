// Files that are replaced or edited during a run.
import io
import sim
import tasks
import server/scenarios { CommandResult, run_command, write_file }
import /src/main { refusal, result_on, with_tool }

// It's large enough to be read in pieces.
fn large_file(header: Str, row: Str) -> Text {
  "{header},note\n" + "{row},{"x".repeat(1000)}\n".repeat(2200)
}

fn export_of(rows: Int, first_id: Int) -> Text {
  "id,note\n" + List.filled_by(rows, row => "{first_id + row},{"x".repeat(1000)}\n").join("")
}

fn any_command() -> Text {
  "{each("", "--changes float16", "--merges float16")} -c id a"
}

// The first size is read in several chunks, and the second in pieces. The ids rise.
fn any_row_count() -> Int { each(20, 2200) }

// Gives the name to a new file, and leaves the old one to whoever has it open.
fn replace_file(path: Path, contents: Str) {
  write_file("new", contents)
  io.rename("new", path)
}

// A disk's clock only tells two writes apart if they're some time apart.
fn write_later(path: Path, at: Int, bytes: Str) {
  _ = tasks.sleep(1s)
  io.open_to_write(path).write_at(at, bytes)
}

// Runs the command on file a once for each of its file operations, with `change` just before that
// one. Returns each different result.
fn results_with_change(
  command: Str,
  contents: Str,
  change: concurrent fn(),
) -> List<CommandResult> {
  var results = List<CommandResult>(), operation = 1
  loop {
    write_file("a", contents)
    (ran, changed) =
      sim.pause_at_file_operation(operation, 1m, () => run_command(command), _ => change())
    if changed is none { return results }
    results.push_unique(ran)
    operation += 1
  }
}

test "a file that's replaced as it's opened doesn't lend its header to the new one" with scenarios {
  with_tool(() => {
    write_file("a", large_file("size,count", "300,1"))
    (ran, _) = sim.pause_at_file_operation(
      each(1..=6),
      1m,
      () => run_command("-t int8 -c count a"),
      _ => replace_file("a", large_file("count,size", "1,300")),
    )

    expect ran.stdout.contains("count: use int8")
  })
}

test "whenever a file is replaced, the output is that of the old one or the new" with scenarios {
  set_time_limit(120s)
  with_tool(() => {
    (command, rows) = (any_command(), any_row_count())
    (before, after) = (export_of(rows, 3000), export_of(rows + each(-1, 0, 1), 7000))
    expect results_with_change(command, before, () => replace_file("a", after))
      == [result_on(command, after), result_on(command, before)]
  })
}

test "a cell that's overwritten as it's read doesn't become a value nobody wrote" with scenarios {
  with_tool(() => {
    // The first read ends after a cell's first digit, so the two files could make 199.
    (before, after) = ("id\n" + "100\n".repeat(2000), "id\n" + "099\n".repeat(2000))
    for ran in results_with_change("-t int8 a", before, () => write_later("a", 0, after)) {
      if ran.exit_code != 2 { expect ran.stdout.contains("id: use int8") }
    }
  })
}

test "whenever a file is edited, the output is the old or the new, or it stops" with scenarios {
  set_time_limit(120s)
  with_tool(() => {
    (command, rows) = (any_command(), any_row_count())
    before = export_of(rows, 3000)

    // It's exported again, with fewer rows, as many or more, or else a row is added to it.
    (more_rows, first_id) = each((-1, 7000), (0, 7000), (1, 7000), (1, 3000))
    after = export_of(rows + more_rows, first_id)
    whole = [result_on(command, before), result_on(command, after)]
    results = results_with_change(command, before, () => {
      write_later("a", 0, after)
      io.open_to_write("a").resize(after.size)
    })

    for ran in results.filter(it => not whole.has(it)) {
      expect ran.exit_code == 2 and ran.stderr.starts_with(`coltype: "a": `)

      // Only --changes prints as it reads.
      expect ran.stdout == "" or command.contains("--changes")
      expect whole[0].stdout.starts_with(ran.stdout)
    }
  })
}

test "a file that's malformed or changes gives no table" with scenarios {
  with_tool(() => {
    expect result_on("--sql postgres a", "a,b\n1,2\n3\n")
      == refusal(1, "a:3: this row doesn't have as many cells as the first")

    (command, rows) = ("--sql postgres -c id a", any_row_count())
    (before, after) = (export_of(rows, 3000), export_of(rows, 3000).replace("\n3", "\n0"))
    changed = refusal(2, `"a": it has changed since it was read`)
    expect results_with_change(command, before, () => write_later("a", 0, after))
      == [result_on(command, after), changed]
  })
}
