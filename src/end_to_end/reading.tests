// Reading one or several files as a table, and refusing those that aren't one.
import random
import server/scenarios { CommandResult, run_command, write_file }
import /src/main { lines_of, output_of, refusal, with_tool }
import /src/samples

test "several files are one table, and a row is named by its file" with scenarios {
  with_tool(() => {
    write_file("a", "n\n1\n200")
    write_file("b", "n\n")
    write_file("c", "n\n300\n")
    lines = lines_of("a b c")
    expect lines.has("int8 1 1 0 2 a:3: 200 is out of range")
    expect lines.has("uint8 1 2 0 1 c:2: 300 is out of range")
    expect run_command("a orders.csv") == refusal(1, "orders.csv: its columns differ from a's")
  })
}

test "files whose names differ only in bytes that aren't UTF-8 aren't one table" with scenarios {
  with_tool(() => {
    // These are Цена and Срок in Windows-1251.
    (price, term) = ([u8(0xd6), 0xe5, 0xed, 0xe0], [u8(0xd1), 0xf0, 0xee, 0xea])
    write_file("a.csv", concat([price, ",", term, "\n19.99,30\n"]))
    write_file("b.csv", concat([term, ",", price, "\n60,5.25\n"]))
    expect run_command("{each("", "--sql postgres", "--merges int8")} a.csv b.csv")
      == refusal(1, "b.csv: its columns differ from a.csv's")
  })
}

test "files are read together just if their names have the same bytes" (seed: u64) with scenarios {
  set_time_limit(120s)
  var rng = random.new(seed)
  first = List.filled_by(2, _ => samples.any_word(edit rng))
  second = first.map(name => if rng.below(2) == 0 { name } else { samples.any_word(edit rng) })
  (a, b) = (samples.any_row_of(edit rng, first), samples.any_row_of(edit rng, second))
  output = ["", "--sql duckdb", "--changes int8", "--merges int8"][rng.below(4)]
  with_tool(() => {
    write_file("a", concat([a, "1,2\n"]))
    write_file("b", concat([b, "3,4\n"]))
    ran = run_command("{output} a b")
    expect (ran.exit_code, ran.stderr)
      == if first == second { (0, "") } else { (1, "coltype: b: its columns differ from a's\n") }
  })
}

test "a blank line before the first row is skipped" with scenarios {
  with_tool(() => {
    row = "int8 1 0 0 1 line 3: 300 is out of range"
    expect lines_of("-c b", "\na,b\n1,300\n").has(row)
    expect lines_of("-c 2 --no-header", "\r\n\r\n1,300\r\n").has(row)
  })
}

test "a row is named by its first line, whatever the rows before it hold" with scenarios {
  with_tool(() => {
    write_file("in.csv", "\u{feff}note|qty\r\n\"two\r\nlines\"|5\r\n\r\n5\" disk|200\r\nx|\r\n")
    expect output_of("-s pipe --no-ids -t int8 -t uint8 in.csv") == """
      Promise: every value is held exactly

      note: no candidate fits
        values: 3, missing: 0
        line 2: "two\u{fffd}\u{fffd}lines" isn't a number

      qty: use uint8
        values: 2, missing: 1
        type   bytes  exact  prints back  damaged  result
        int8       1      1            0        1  line 5: 200 is out of range
        uint8      1      2            0        0  recommended
      """
  })
}

test "a first row that looks like data isn't skipped in silence" with scenarios {
  with_tool(() => {
    ran = run_command("", input: "300\n1\n")
    expect ran.exit_code == 0 and ran.stdout.contains("300: use int8")
    expect ran.stderr == "coltype: the first row was read as names. If it's data, add --no-header\n"

    report = """
      Promise: every value is held exactly

      300: use int8
        values: 1, missing: 0
        type  bytes  exact  prints back  damaged  result
        int8      1      1            0        0  recommended
        different identifiers: 1, and no candidate merges any that it can store
      """

    expect run_command("-t int8", input: "300\n1\n")
      == CommandResult { stdout: "{report}\n", stderr: ran.stderr }
  })
}

test "input that can't all be read gives no report" with scenarios {
  with_tool(() => {
    write_file("short", "a,b\n1,2\n3\n")
    write_file("empty", "")
    expect run_command("short")
      == refusal(1, "short:3: this row doesn't have as many cells as the first")
    expect run_command("empty") == refusal(1, "empty: it's empty")
    expect run_command("orders.csv x") == refusal(2, `"x": no such file or folder`)
  })
}

test "a quote that isn't closed is named by the line where it opens" with scenarios {
  with_tool(() => {
    write_file("in.csv", "a,b\n1,2\n3,\"4\n5,6\n")
    expect run_command("in.csv") == refusal(1, "in.csv:3: a quote isn't closed")
  })
}

test "a file with over 100,000 columns is refused" with scenarios {
  with_tool(() => {
    write_file("a", "1,".repeat(100_000) + "1\n")
    expect run_command("--no-header -c 1 a")
      == refusal(1, "a:1: too many columns (the most is 100,000)")
  })
}
