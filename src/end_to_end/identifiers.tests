// Which numbers count as different identifiers, with and without --id.
import random
import server/scenarios { write_file }
import /src/main { lines_of, merge_lines, with_tool }
import /src/model { value_of }
import /src/samples

test "whole numbers are identifiers, unless the user says which columns are" with scenarios {
  with_tool(() => {
    input = "id,time\n2049,2048\n2048,2048.5\n2049,1\n"
    id = "in float16: 2 merge into 1, as 2048 (line 3) and 2049 (line 2) both become 2048"
    time = "in float16: 2 merge into 1, as 2048 (line 2) and 2048.5 (line 3) both become 2048"
    expect merge_lines("-t float", input) == [id]
    expect merge_lines("-t float --id time", input) == [time]
    expect merge_lines("-t float --no-ids", input).is_empty()
  })
}

test "without --id, an identifier is just its value and its leading zeros" with scenarios {
  with_tool(() => {
    write_file("q.csv", "qty\n7\n7.0\n+7\n07e2\n700.0\n")
    expect lines_of("--merges int16 q.csv")[1..]
      == ["qty,q.csv,6,700,1,700", "qty,q.csv,5,0700,1,700"]
    expect lines_of("-t int16 q.csv").has("different identifiers: 3")
  })
}

test "in a column that --id names, codes that are written differently are different"
    with scenarios {
  with_tool(() => {
    codes = "code\n250.1\n250.10\n250.00\n250.0\n"
    expect lines_of("--id code -t int32 -t decimal32", codes)[2..] == [
      "code: use decimal(9,1)",
      "values: 4, missing: 0",
      "type bytes exact prints back damaged result",
      "int32 4 2 0 2 line 2: 250.1 comes back as 250",
      "decimal(9,1) 4 4 0 0 recommended",
      "different identifiers: 4",
      "in int32: 4 merge into 1, as 250.00 (line 4) and 250.0 (line 5) both become 250",
      "in decimal(9,1): 4 merge into 2, as 250.00 (line 4) and 250.0 (line 5) both become 250",
    ]

    write_file("codes.csv", codes)
    expect lines_of("--merges decimal(9,1) --id code codes.csv")[1..] == [
      "code,codes.csv,4,250.00,1,250",
      "code,codes.csv,5,250.0,1,250",
      "code,codes.csv,2,250.1,2,250.1",
      "code,codes.csv,3,250.10,2,250.1",
    ]
  })
}

test "--id tells phones and lots apart, and orders them by value, zeros and row" with scenarios {
  with_tool(() => {
    input = "phone,qty\n+4420,7\n4420,7.0\n+4421,+7\n+4420,7\n"
    expect lines_of("--id phone -t int8 -t int16", input)[2..] == [
      "phone: use int16",
      "values: 4, missing: 0",
      "type bytes exact prints back damaged result",
      "int8 1 0 0 4 line 2: +4420 is out of range",
      "int16 2 4 0 0 recommended",
      "different identifiers: 3",
      "in int16: 2 merge into 1, as +4420 (line 2) and 4420 (line 3) both become 4420",
      "",
      "qty: use int8",
      "values: 4, missing: 0",
      "type bytes exact prints back damaged result",
      "int8 1 4 0 0 recommended",
      "int16 2 4 0 0 fits",
    ]

    write_file("a.csv", "lot\n012000\n12E3\n-0\n\"12E3\"\n\n+70000\n")
    write_file("b.csv", "lot\n 12000 \n12e3\n0\nn/a\n70000\n12000\n+5\n")
    expect lines_of("--merges int16 --id lot a.csv b.csv")[1..] == [
      "lot,a.csv,4,-0,1,0",
      "lot,b.csv,4,0,1,0",
      "lot,a.csv,3,12E3,2,12000",
      "lot,b.csv,2,12000,2,12000",
      "lot,b.csv,3,12e3,2,12000",
      "lot,a.csv,2,012000,2,12000",
    ]
  })
}

fn padding(cell: Str) -> Int {
  whole = cell.trim_chars(ascii_set("+-")).cut_in(ascii_set(".eE")).0
  max(whole.size - max(whole.size - whole.bytes.skip(0, "0"), 1), 0)
}

// Returns the sets of different cells that the model stores alike, each cell as its first row.
fn sets_of(cells: [Text], storage: Str) -> List<List<Int>> {
  var rows = List.filled_by(cells.size, row => row).filter(row => not cells[..row].has(cells[row]))
  values = cells.map(cell => value_of(cell))
  rows.sort_with((a, b) => {
    (values[a].compare(values[b]), padding(cells[a]), a) < (0, padding(cells[b]), b)
  })

  held = values.map(value => model.held(storage, value))
  sets = rows.map(a => {
    rows.filter(b => held[a] is some(x) and held[b] is some(y) and x.equals(y))
  })

  Set.of(sets.filter(set => set.size > 1)).keys()
}

test "a named column's numbers merge just if they're stored alike" (seed: u64) with scenarios {
  set_time_limit(120s)
  var rng = random.new(seed)
  cells = samples.spellings(edit rng, 1 + rng.below(30))
  storage = ["uint8", "int128", "decimal(9,1)", "float16"][rng.below(4)]
  wrapping = [("", ""), ("", ""), ("\"", "\""), (" ", "\r")][rng.below(4)]
  input = "id\n" + cells.map(cell => "{wrapping.0}{cell}{wrapping.1}\n").join("")
  sets = sets_of(cells, storage)
  var expected = List<Text>()
  for at, set in sets {
    for row in set { expected.push("{row + 2},{cells[row]},{at + 1}") }
  }

  with_tool(() => {
    listed = lines_of("--id id --merges {storage}", input)[1..]
    expect listed.map(row => row.split(',').list()[2..5].join(",")) == expected

    report = lines_of("--id id -t {storage}", input).join("\n")
    heading = "different identifiers: {Set.of(cells).size}"
    expect report.contains(
      if sets.is_empty() {
        "{heading}, and no candidate merges"
      } else {
        "{heading}\nin {storage}: {expected.size} merge into {sets.size}, as "
      }
    )
  })
}
