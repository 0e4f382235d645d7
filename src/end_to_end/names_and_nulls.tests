// What -c, --id and --null match.
import random
import shlex
import system
import server/scenarios { run_command, write_file }
import /src/main { lines_of, output_of, refusal, with_tool }
import /src/samples

// Quotes these bytes as one argument, in the form in which the system passes them on.
fn argument(bytes: [u8]) -> Text { shlex.quote(system.decode_file_name(bytes)) }

test "columns, nulls and the dialect can be chosen" with scenarios {
  with_tool(() => {
    expect lines_of(
      "--no-header -s tab -c 2 --null NA --null -999 -t int8",
      "a,b\t5\nc\tNA\nd\t-999",
    )[2..4] == ["2: use int8", "values: 1, missing: 2"]
    expect run_command("-c cost orders.csv") == refusal(2, "there's no column named cost")
  })
}

test "spaces around a null or a name are ignored in an option, as in a file" with scenarios {
  with_tool(() => {
    (left, right) = (each("", "  "), each("", " ", "\t"))
    input = "a, b \n1, -999 \n2,   7 \n"
    for (option, text) in [("--null", "-999"), ("-c", "b"), ("--id", "b")] {
      expect lines_of("{option} '{left}{text}{right}'", input) == lines_of("{option} {text}", input)
    }
  })
}

test "names and nulls in UTF-8 go by their bytes" with scenarios {
  with_tool(() => {
    write_file("a.csv", "Цена,Срок\n19.99,30\n")
    write_file("b.csv", "Срок,Цена\n60,5.25\n")
    expect run_command("--sql postgres a.csv b.csv")
      == refusal(1, "b.csv: its columns differ from a.csv's")

    write_file("b.csv", "\"Цена\", Срок\n—,–\n")
    expect output_of("--sql postgres --null — a.csv b.csv") == """
      CREATE TABLE "imported" (
        "Цена" numeric(9,2),
        "Срок" text NOT NULL -- b.csv:2 isn't a number
      );
      """
  })
}

test "--null, -c and --id take text in Windows-1252" with scenarios {
  with_tool(() => {
    (dash, size) = ([u8(0x97)], concat(["Gr", [0xf6, 0xdf], "e"]))
    write_file("dash.csv", concat(["price\n19.99\n", dash, "\n"]))
    expect lines_of("--sql postgres --null {argument(dash)} dash.csv")[1] == `"price" numeric(9,2)`

    write_file("size.csv", concat(["n,", size, "\n1,+1\n"]))
    name = argument(size)
    expect lines_of("--sql postgres -c {name} --id {name} size.csv")[1..]
      == ["\"Gr\u{fffd}\u{fffd}e\" text NOT NULL -- line 2 isn't a plain integer", ");"]
  })
}

test "--null matches a cell's text, with its commas" with scenarios {
  with_tool(() => {
    input = "n\n\"1,000\"\n1000\n1000\n"
    expect lines_of("--thousands --null 1,000", input).has("values: 2, missing: 1")
    expect lines_of("--thousands --null 1000", input).has("values: 1, missing: 2")
  })
}

test "--null matches just the cells that have its bytes" (seed: u64) with scenarios {
  set_time_limit(120s)
  var rng = random.new(seed)
  cells = List.filled_by(60, _ => samples.any_word(edit rng))
  null = cells[rng.below(cells.size)]
  rows = cells.flat_map(cell => samples.any_row_of(edit rng, [cell]))
  kept = List.filled_by(cells.size, row => row).filter(row => cells[row] != null)
  with_tool(() => {
    write_file("a", concat(["x\n", rows]))
    expect lines_of("--null {argument(null)} a")[3]
      == "values: {kept.size}, missing: {cells.size - kept.size}"

    listed = lines_of("--null {argument(null)} --changes int8 a")[1..]
    expect listed.map(row => "{row.split(',').list()[2]}") == kept.map(row => "{row + 2}")
  })
}

test "-c and --id take a name's bytes, or the name as it's printed" (seed: u64) with scenarios {
  set_time_limit(120s)
  var rng = random.new(seed)
  names = List.filled_by(5, _ => samples.any_word(edit rng))
  header = samples.any_row_of(edit rng, names)
  (option, form, other) = (["-c", "--id"][rng.below(2)], rng.below(3), samples.any_word(edit rng))
  with_tool(() => {
    // Each column merges two identifiers into the number of its place.
    write_file("a", concat([header, "0,1,2,3,4\n00,01,02,03,04\n"]))
    shown = lines_of("a").filter_map(line => line.strip_suffix(": use int8").map(it => "{it}"))
    given = [names[0], copy shown[0].bytes, other][form]
    places = List.filled_by(names.size, at => at).filter(at => {
      given == names[at] or given == shown[at].bytes or given == names[at].utf8_lossy().bytes
    })

    ran = run_command("--merges int8 {option} {argument(given)} a")
    expect ran.exit_code == if places.is_empty() { 2 } else { 0 }
    expect ran.stdout.lines().filter_map(row => row.cut_last(',').1?.to_int())
      == places.flat_map(at => [at, at])
  })
}

test "-c takes a name as the report shows it, and a listing keeps its line break" with scenarios {
  with_tool(() => {
    write_file("in.csv", "a,\"net\ntotal\"\n300,-129\n300,-2.5\n300,-128\n")
    expect output_of("--changes int8 -c net\u{fffd}total in.csv") == """
      column,file,line,value,verdict,held_as,prints_as
      "net
      total",in.csv,3,-129,out_of_range,,
      "net
      total",in.csv,4,-2.5,damaged,-3,-3
      """
  })
}

test "-c and --id take a name as the report shows it, though --sql replaces it" with scenarios {
  with_tool(() => {
    (name, input) = ("net\u{fffd}total", "a,\"net\ntotal\",b\n+1,+1,+1\n")
    expect output_of("--sql duckdb -c b -c {name} --id a --id {name}", input) == """
      CREATE TABLE "imported" (
        "column_2" text NOT NULL, -- line 3 isn't a plain integer
        "b" numeric(9,0) NOT NULL
      );
      """
  })
}
