// The warning that the chosen type prints a value as another number.
import random
import server/scenarios { write_file }
import /src/main { lines_of, output_of, with_tool }
import /src/model { Fraction, value_of }
import /src/samples

test "the report warns if its type prints a value as another number" with scenarios {
  with_tool(() => {
    expect output_of("-t int32 -t float32 -t int64", "size\n8589934592\n17179869184\n") == """
      Promise: every value is held exactly

      size: use float32
        values: 2, missing: 0
        line 2: 8589934592 is held exactly, but float32 prints it as 8589935000
        type     bytes  exact  prints back  damaged  result
        int32        4      0            0        2  line 2: 8589934592 is out of range
        float32      4      2            0        0  recommended
        int64        8      2            0        0  fits
        different identifiers: 2, and no candidate merges any that it can store
      """

    write_file("a.csv", "load\n0.5\n12.25\n")
    write_file("b.csv", "load\n\"65,504\"\n300.25\n07\n")
    expect output_of("--thousands --no-ids -t int16 -t float16 a.csv b.csv") == """
      Promise: every value is held exactly

      load: use float16
        values: 5, missing: 0
        b.csv:4: 07 has leading zeros, which no numeric type keeps
        b.csv:2: 65,504 is held exactly, but float16 prints it as 65500
        type     bytes  exact  prints back  damaged  result
        int16        2      1            0        4  a.csv:2: 0.5 comes back as 1
        float16      2      5            0        0  recommended
      """
  })
}

test "--sql warns if its type prints a value as another number" with scenarios {
  with_tool(() => {
    input = """
      size,round,n,spare
      10000000000,10000000000,1073741824,
      8589934592,20000000000,1,17179869184
      """

    expect output_of("--sql postgres", input) == """
      CREATE TABLE "imported" (
        "size" real NOT NULL, -- line 3 prints as another number
        "round" real NOT NULL,
        "n" integer NOT NULL,
        "spare" real -- line 3 prints as another number
      );
      """

    write_file("a.csv", "size,key,zip\n4096,8589934592,8589934592\n")
    write_file("b.csv", "size,key,zip\n-17179869184,1,01\n")
    expect output_of("--sql duckdb --id key a.csv b.csv") == """
      CREATE TABLE "imported" (
        "size" real NOT NULL, -- b.csv:2 prints as another number
        "key" bigint NOT NULL,
        "zip" text NOT NULL -- b.csv:2 has leading zeros
      );
      """
  })
}

test "a type that isn't chosen gets no warning of a misprint" with scenarios {
  with_tool(() => {
    input = "fits,none\n1073741824,8589934592\n1,0.1\n"
    expect output_of("--no-ids -t int32 -t float32", input) == """
      Promise: every value is held exactly

      fits: use int32
        values: 2, missing: 0
        type     bytes  exact  prints back  damaged  result
        int32        4      2            0        0  recommended
        float32      4      2            0        0  fits

      none: no candidate fits
        values: 2, missing: 0
        type     bytes  exact  prints back  damaged  result
        int32        4      0            0        2  line 2: 8589934592 is out of range
        float32      4      1            1        0  line 3: 0.1 prints back, but is held as 0.100000001490116119384765625
      """
  })
}

// Returns the first of the cells that the model prints as another number, and that number.
fn first_misprinted(cells: [Text], storage: Str) -> (Int, Fraction)? {
  row = try cells.find_where(cell => not model.prints_back(storage, value_of(cell)))
  (row, model.printed(storage, value_of(cells[row])) else panic("a chosen type stores them all"))
}

test "there's a warning just if the chosen type would misprint a value" (seed: u64) with scenarios {
  set_time_limit(120s)
  var rng = random.new(seed)
  bits = [4, 11, 24, 53][rng.below(4)]
  cells = List.filled_by(1 + rng.below(4), _ => samples.any_float(edit rng, bits))
  input = "x\n{cells.join("\n")}\n"
  options = ["", "-t float", "-t float64", "-p prints"][rng.below(4)]
  with_tool(() => {
    report = lines_of(options, input)
    warnings = report.filter(line => line.starts_with("line "))
    if report[2].strip_prefix("x: use ") is some(best)
        and first_misprinted(cells, best) is some((row, other)) {
      expect warnings.size == 1
      (start, number) = warnings[0].cut_text(" is held exactly, but {best} prints it as ")
      expect start.starts_with("line {row + 2}: {cells[row].first_bytes(41)}")
      expect number is some(text) and value_of(text).equals(other)
    } else {
      expect warnings.is_empty()
    }

    column = lines_of("--sql postgres {options}", input)[1]
    float = if column.contains(" real ") { "float32" } else { "float64" }
    is_float = column.contains(" real ") or column.contains(" double precision ")
    if is_float and first_misprinted(cells, float) is some((row, _)) {
      expect column.ends_with(" NOT NULL -- line {row + 2} prints as another number")
    } else {
      expect not column.contains("prints")
    }
  })
}
