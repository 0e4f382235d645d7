// The table of types in the report, and the type that it recommends.
import server/scenarios { run_command }
import /src/main { lines_of, output_of, with_tool }

test "the promise decides what breaks a float" with scenarios {
  with_tool(() => {
    input = "x\n0.1\n4112\n"
    expect lines_of("", input)
      .has("float16 2 1 1 0 line 2: 0.1 prints back, but is held as 0.0999755859375")

    lines = lines_of("--promise prints", input)
    expect lines.has("x: use decimal(9,1)")
    expect lines.has("float16 2 1 1 0 line 3: 4112 is held exactly, but prints as 4110")
  })
}

test "text rejects every type, and an empty cell rejects none" with scenarios {
  with_tool(() => {
    lines = lines_of("", "\u{feff}name,size,count\n\u{1b}[2J, 5 ,\nbo,n/a,7\n")
    expect lines[2..5] == [
      "name: no candidate fits",
      "values: 2, missing: 0",
      "line 2: \"\u{fffd}[2J\" isn't a number",
    ]
    expect lines.has("size: no candidate fits")
    expect lines.has(`int8 1 1 0 1 line 3: "n/a" isn't a number`)
    expect lines.has("count: use int8") and lines.has("values: 1, missing: 1")
  })
}

test "--type chooses the candidates, and the first named wins a tie" with scenarios {
  with_tool(() => {
    expect lines_of(
      "--no-ids -t float32 -t int32 -t decimal64 -t decimal(3,1) -t float32",
      "x\n100\n",
    )[5..]
      == [
        "float32 4 1 0 0 recommended",
        "int32 4 1 0 0 fits",
        "decimal(3,1) 4 0 0 1 line 2: 100 is out of range",
        "decimal(18,0) 8 1 0 0 fits",
      ]

    expect lines_of("-t int -t decimal", "x\n200\n").has("x: use int16")
    for name in ["int7", "in", "decimal(77,0)", "decimal(2,3)", "decimal(2,-1)"] {
      expect run_command("-t {name} orders.csv").exit_code == 2
    }
  })
}

test "candidates that come to one type are shown once, in the earliest place" with scenarios {
  with_tool(() => {
    expect lines_of("-t decimal32 -t decimal(9,0) --no-ids", "a\n1\n")[5..]
      == ["decimal(9,0) 4 1 0 0 recommended"]

    expect lines_of("-t decimal32 -t int32 -t decimal(9,0)", "a,b\n1,0.5\n01,2\n")[2..] == [
      "a: use decimal(9,0)",
      "values: 2, missing: 0",
      "line 3: 01 has leading zeros, which no numeric type keeps",
      "type bytes exact prints back damaged result",
      "decimal(9,0) 4 2 0 0 recommended",
      "int32 4 2 0 0 fits",
      "different identifiers: 2",
      "in decimal(9,0), int32: 2 merge into 1, as 1 (line 2) and 01 (line 3) both become 1",
      "",
      "b: use decimal(9,1)",
      "values: 2, missing: 0",
      "type bytes exact prints back damaged result",
      "decimal(9,1) 4 2 0 0 recommended",
      "int32 4 1 0 1 line 2: 0.5 comes back as 1",
      "decimal(9,0) 4 1 0 1 line 2: 0.5 comes back as 1",
    ]
  })
}

test "the prints promise takes a float that prints each value back" with scenarios {
  with_tool(() => {
    expect output_of("-p prints -t float16 -t int16 -t float32", "x\n4112\n0.1\n") == """
      Promise: every value prints back as the same number

      x: use float32
        values: 2, missing: 0
        type     bytes  exact  prints back  damaged  result
        float16      2      1            1        0  line 2: 4112 is held exactly, but prints as 4110
        int16        2      1            0        1  line 3: 0.1 comes back as 0
        float32      4      1            1        0  recommended
      """
  })
}

test "a long value is shown without its middle, and an empty column fits any type" with scenarios {
  with_tool(() => {
    expect output_of("-t int8 -t decimal256", "long,empty\n1.{"0".repeat(70)}1,\n") == """
      Promise: every value is held exactly

      long: use decimal(76,71)
        values: 1, missing: 0
        type            bytes  exact  prints back  damaged  result
        int8                1      0            0        1  line 2: 1.{"0".repeat(39)}...{"0".repeat(19)}1 comes back as 1
        decimal(76,71)     32      1            0        0  recommended

      empty: use int8
        values: 0, missing: 1
        type           bytes  exact  prints back  damaged  result
        int8               1      0            0        0  recommended
        decimal(76,0)     32      0            0        0  fits
      """
  })
}
