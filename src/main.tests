// Runs the real main on a simulated machine. The tests in end_to_end/ use these helpers, and have a
// file for each subject.
import server/scenarios { CommandResult, run_command, start_command, write_file }

const orders: [u8] = embed "../examples/orders.csv"
const orders_report: [u8] = embed "../examples/orders.txt"

pub fn with_tool(scene: fn()) {
  scenarios.run(main, autostart: false, () => {
    write_file("orders.csv", orders)
    scene()
  })
}

// Returns what a successful run prints, without its last line end.
pub fn output_of(arguments: Str, input: Str = "") -> Text {
  ran = run_command(arguments, input: input)
  expect ran.exit_code == 0 and ran.stderr == "" and ran.stdout.ends_with("\n")
  "{ran.stdout.trim_suffix("\n")}"
}

// Returns the lines that a successful run prints, without the spaces that align them.
pub fn lines_of(arguments: Str, input: Str = "") -> List<Text> {
  output_of(arguments, input).lines().map(line => line.words().list().join(" "))
}

pub fn merge_lines(arguments: Str, input: Str) -> List<Text> {
  lines_of(arguments, input).filter(line => line.contains("merge"))
}

// Runs the command once file a has these contents.
pub fn result_on(command: Str, contents: Str) -> CommandResult {
  write_file("a", contents)
  run_command(command)
}

pub fn refusal(exit_code: u8, message: Str) -> CommandResult {
  CommandResult { exit_code, stderr: "coltype: {message}\n" }
}

test "the report on the example is examples/orders.txt" with scenarios {
  with_tool(() => {
    expect run_command("orders.csv") == CommandResult { stdout: orders_report.utf8_lossy() }
  })
}

test "a reader that goes away ends the tool with 141" with scenarios {
  with_tool(() => {
    process = start_command(each("orders.csv", "--sql duckdb orders.csv", "--help"))
    process.close_output()
    expect process.wait_for_exit(1m) == 141
  })
}
