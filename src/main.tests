// Runs the real main on a simulated machine. The tests in end_to_end/ use these helpers, and have a
// file for each subject.
import random
import server/scenarios { CommandResult, run_command, start_command, write_file }
import ./model { Fraction, value_of }
import ./samples

const orders: [u8] = embed "../examples/orders.csv"
const orders_report: [u8] = embed "../examples/orders.txt"

pub fn with_tool(scene: fn()) {
  scenarios.run(main, autostart: false, () => {
    write_file("orders.csv", orders)
    scene()
  })
}

// Returns what a successful run prints, without its last line end.
pub fn output_of(arguments: Str, input: Str = "") -> Text {
  ran = run_command(arguments, input: input)
  expect ran.exit_code == 0 and ran.stderr == "" and ran.stdout.ends_with("\n")
  "{ran.stdout.trim_suffix("\n")}"
}

// Returns the lines that a successful run prints, without the spaces that align them.
pub fn lines_of(arguments: Str, input: Str = "") -> List<Text> {
  output_of(arguments, input).lines().map(line => line.words().list().join(" "))
}

pub fn merge_lines(arguments: Str, input: Str) -> List<Text> {
  lines_of(arguments, input).filter(line => line.contains("merge"))
}

// Runs the command once file a has these contents.
pub fn result_on(command: Str, contents: Str) -> CommandResult {
  write_file("a", contents)
  run_command(command)
}

pub fn refusal(exit_code: u8, message: Str) -> CommandResult {
  CommandResult { exit_code, stderr: "coltype: {message}\n" }
}

test "the report on the example is examples/orders.txt" with scenarios {
  with_tool(() => {
    expect run_command("orders.csv") == CommandResult { stdout: orders_report.utf8_lossy() }
  })
}

test "the promise decides what breaks a float" with scenarios {
  with_tool(() => {
    input = "x\n0.1\n4112\n"
    expect lines_of("", input)
      .has("float16 2 1 1 0 line 2: 0.1 prints back, but is held as 0.0999755859375")

    lines = lines_of("--promise prints", input)
    expect lines.has("x: use decimal(9,1)")
    expect lines.has("float16 2 1 1 0 line 3: 4112 is held exactly, but prints as 4110")
  })
}

test "text rejects every type, and an empty cell rejects none" with scenarios {
  with_tool(() => {
    lines = lines_of("", "\u{feff}name,size,count\n\u{1b}[2J, 5 ,\nbo,n/a,7\n")
    expect lines[2..5] == [
      "name: no candidate fits",
      "values: 2, missing: 0",
      "line 2: \"\u{fffd}[2J\" isn't a number",
    ]
    expect lines.has("size: no candidate fits")
    expect lines.has(`int8 1 1 0 1 line 3: "n/a" isn't a number`)
    expect lines.has("count: use int8") and lines.has("values: 1, missing: 1")
  })
}

test "a reader that goes away ends the tool with 141" with scenarios {
  with_tool(() => {
    process = start_command(each("orders.csv", "--sql duckdb orders.csv", "--help"))
    process.close_output()
    expect process.wait_for_exit(1m) == 141
  })
}

test "--type chooses the candidates, and the first named wins a tie" with scenarios {
  with_tool(() => {
    expect lines_of(
      "--no-ids -t float32 -t int32 -t decimal64 -t decimal(3,1) -t float32",
      "x\n100\n",
    )[5..]
      == [
        "float32 4 1 0 0 recommended",
        "int32 4 1 0 0 fits",
        "decimal(3,1) 4 0 0 1 line 2: 100 is out of range",
        "decimal(18,0) 8 1 0 0 fits",
      ]

    expect lines_of("-t int -t decimal", "x\n200\n").has("x: use int16")
    for name in ["int7", "in", "decimal(77,0)", "decimal(2,3)", "decimal(2,-1)"] {
      expect run_command("-t {name} orders.csv").exit_code == 2
    }
  })
}

test "candidates that come to one type are shown once, in the earliest place" with scenarios {
  with_tool(() => {
    expect lines_of("-t decimal32 -t decimal(9,0) --no-ids", "a\n1\n")[5..]
      == ["decimal(9,0) 4 1 0 0 recommended"]

    expect lines_of("-t decimal32 -t int32 -t decimal(9,0)", "a,b\n1,0.5\n01,2\n")[2..] == [
      "a: use decimal(9,0)",
      "values: 2, missing: 0",
      "line 3: 01 has leading zeros, which no numeric type keeps",
      "type bytes exact prints back damaged result",
      "decimal(9,0) 4 2 0 0 recommended",
      "int32 4 2 0 0 fits",
      "different identifiers: 2",
      "in decimal(9,0), int32: 2 merge into 1, as 1 (line 2) and 01 (line 3) both become 1",
      "",
      "b: use decimal(9,1)",
      "values: 2, missing: 0",
      "type bytes exact prints back damaged result",
      "decimal(9,1) 4 2 0 0 recommended",
      "int32 4 1 0 1 line 2: 0.5 comes back as 1",
      "decimal(9,0) 4 1 0 1 line 2: 0.5 comes back as 1",
    ]
  })
}

test "the report warns if its type prints a value as another number" with scenarios {
  with_tool(() => {
    expect output_of("-t int32 -t float32 -t int64", "size\n8589934592\n17179869184\n") == """
      Promise: every value is held exactly

      size: use float32
        values: 2, missing: 0
        line 2: 8589934592 is held exactly, but float32 prints it as 8589935000
        type     bytes  exact  prints back  damaged  result
        int32        4      0            0        2  line 2: 8589934592 is out of range
        float32      4      2            0        0  recommended
        int64        8      2            0        0  fits
        different identifiers: 2, and no candidate merges any that it can store
      """

    write_file("a.csv", "load\n0.5\n12.25\n")
    write_file("b.csv", "load\n\"65,504\"\n300.25\n07\n")
    expect output_of("--thousands --no-ids -t int16 -t float16 a.csv b.csv") == """
      Promise: every value is held exactly

      load: use float16
        values: 5, missing: 0
        b.csv:4: 07 has leading zeros, which no numeric type keeps
        b.csv:2: 65,504 is held exactly, but float16 prints it as 65500
        type     bytes  exact  prints back  damaged  result
        int16        2      1            0        4  a.csv:2: 0.5 comes back as 1
        float16      2      5            0        0  recommended
      """
  })
}

test "--sql warns if its type prints a value as another number" with scenarios {
  with_tool(() => {
    input = """
      size,round,n,spare
      10000000000,10000000000,1073741824,
      8589934592,20000000000,1,17179869184
      """

    expect output_of("--sql postgres", input) == """
      CREATE TABLE "imported" (
        "size" real NOT NULL, -- line 3 prints as another number
        "round" real NOT NULL,
        "n" integer NOT NULL,
        "spare" real -- line 3 prints as another number
      );
      """

    write_file("a.csv", "size,key,zip\n4096,8589934592,8589934592\n")
    write_file("b.csv", "size,key,zip\n-17179869184,1,01\n")
    expect output_of("--sql duckdb --id key a.csv b.csv") == """
      CREATE TABLE "imported" (
        "size" real NOT NULL, -- b.csv:2 prints as another number
        "key" bigint NOT NULL,
        "zip" text NOT NULL -- b.csv:2 has leading zeros
      );
      """
  })
}

test "a type that isn't chosen gets no warning of a misprint" with scenarios {
  with_tool(() => {
    input = "fits,none\n1073741824,8589934592\n1,0.1\n"
    expect output_of("--no-ids -t int32 -t float32", input) == """
      Promise: every value is held exactly

      fits: use int32
        values: 2, missing: 0
        type     bytes  exact  prints back  damaged  result
        int32        4      2            0        0  recommended
        float32      4      2            0        0  fits

      none: no candidate fits
        values: 2, missing: 0
        type     bytes  exact  prints back  damaged  result
        int32        4      0            0        2  line 2: 8589934592 is out of range
        float32      4      1            1        0  line 3: 0.1 prints back, but is held as 0.100000001490116119384765625
      """
  })
}

// Returns the first of the cells that the model prints as another number, and that number.
fn first_misprinted(cells: [Text], storage: Str) -> (Int, Fraction)? {
  row = try cells.find_where(cell => not model.prints_back(storage, value_of(cell)))
  (row, model.printed(storage, value_of(cells[row])) else panic("a chosen type stores them all"))
}

test "there's a warning just if the chosen type would misprint a value" (seed: u64) with scenarios {
  set_time_limit(120s)
  var rng = random.new(seed)
  bits = [4, 11, 24, 53][rng.below(4)]
  cells = List.filled_by(1 + rng.below(4), _ => samples.any_float(edit rng, bits))
  input = "x\n{cells.join("\n")}\n"
  options = ["", "-t float", "-t float64", "-p prints"][rng.below(4)]
  with_tool(() => {
    report = lines_of(options, input)
    warnings = report.filter(line => line.starts_with("line "))
    if report[2].strip_prefix("x: use ") is some(best)
        and first_misprinted(cells, best) is some((row, other)) {
      expect warnings.size == 1
      (start, number) = warnings[0].cut_text(" is held exactly, but {best} prints it as ")
      expect start.starts_with("line {row + 2}: {cells[row].first_bytes(41)}")
      expect number is some(text) and value_of(text).equals(other)
    } else {
      expect warnings.is_empty()
    }

    column = lines_of("--sql postgres {options}", input)[1]
    float = if column.contains(" real ") { "float32" } else { "float64" }
    is_float = column.contains(" real ") or column.contains(" double precision ")
    if is_float and first_misprinted(cells, float) is some((row, _)) {
      expect column.ends_with(" NOT NULL -- line {row + 2} prints as another number")
    } else {
      expect not column.contains("prints")
    }
  })
}
