// Numbers with commas, with and without --thousands.
import server/scenarios { run_command, write_file }
import /src/main { lines_of, merge_lines, output_of, refusal, result_on, with_tool }

test "amounts with commas get a type with --thousands, and only with it" with scenarios {
  with_tool(() => {
    write_file(
      "in.csv",
      """
        amount
        999.75
        "1,234.50"
        "-1,200,000"
        2500
        """,
    )

    expect output_of("--thousands -t int16 -t int32 -t decimal32 -t float16 -t float32 in.csv")
      == """
        Promise: every value is held exactly

        amount: use decimal(9,2)
          values: 4, missing: 0
          type          bytes  exact  prints back  damaged  result
          int16             2      1            0        3  line 2: 999.75 comes back as 1000
          float16           2      1            0        3  line 2: 999.75 comes back as 1000
          int32             4      2            0        2  line 2: 999.75 comes back as 1000
          decimal(9,2)      4      4            0        0  recommended
          float32           4      4            0        0  fits
        """

    expect output_of("-t decimal32 in.csv") == """
      Promise: every value is held exactly

      amount: no candidate fits
        values: 4, missing: 0
        type          bytes  exact  prints back  damaged  result
        decimal(9,2)      4      2            0        2  line 3: "1,234.50" isn't a number
      """
  })
}

test "with --thousands, a cell with a misplaced comma isn't a number" with scenarios {
  with_tool(() => {
    write_file(
      "in.csv",
      """
        n
        "1,000"
        "1,23"
        "0,123"
        "1234,567"
        "12,34,567"
        "1,000,"
        "1.234,500"
        ",100"
        "1,0000"
        "1, 000"
        "2,147,483,647"
        "2,147,483,648"
        """,
    )

    expect output_of("--thousands --changes int32 in.csv") == """
      column,file,line,value,verdict,held_as,prints_as
      n,in.csv,3,"1,23",not_a_number,,
      n,in.csv,4,"0,123",not_a_number,,
      n,in.csv,5,"1234,567",not_a_number,,
      n,in.csv,6,"12,34,567",not_a_number,,
      n,in.csv,7,"1,000,",not_a_number,,
      n,in.csv,8,"1.234,500",not_a_number,,
      n,in.csv,9,",100",not_a_number,,
      n,in.csv,10,"1,0000",not_a_number,,
      n,in.csv,11,"1, 000",not_a_number,,
      n,in.csv,13,"2,147,483,648",out_of_range,,
      """
  })
}

test "with --thousands, a comma outside quotes ends a cell" with scenarios {
  with_tool(() => {
    expect result_on("--thousands a", "item,amount\npen,1,234.50\n")
      == refusal(1, "a:2: this row doesn't have as many cells as the first")
  })
}

test "numbers with commas are exact beyond one word" with scenarios {
  with_tool(() => {
    write_file(
      "in.csv",
      """
        total
        "18,446,744,073,709,551,615"
        "18,446,744,073,709,551,616"
        "170,141,183,460,469,231,731,687,303,715,884,105,727"
        """,
    )

    expect output_of("--thousands --no-ids -t uint64 -t int128 -t decimal128 in.csv") == """
      Promise: every value is held exactly

      total: use int128
        values: 3, missing: 0
        type           bytes  exact  prints back  damaged  result
        uint64             8      1            0        2  line 3: 18,446,744,073,709,551,616 is out of range
        int128            16      3            0        0  recommended
        decimal(38,0)     16      2            0        1  line 4: 170,141,183,460,469,231,731,687,303,715,884,105,727 is out of range
      """
  })
}

test "--thousands goes with the promise, the nulls and the separator" with scenarios {
  with_tool(() => {
    write_file(
      "in.csv",
      """
        cost\tunits
        1,234.56\t32,767
        n/a\t-32,768
        0.1\t12
        """,
    )

    expect output_of("--thousands --no-ids -s tab --null n/a -p prints -t int16 -t float32 in.csv")
      == """
        Promise: every value prints back as the same number

        cost: use float32
          values: 2, missing: 1
          type     bytes  exact  prints back  damaged  result
          int16        2      0            0        2  line 2: 1,234.56 comes back as 1235
          float32      4      0            2        0  recommended

        units: use int16
          values: 3, missing: 0
          type     bytes  exact  prints back  damaged  result
          int16        2      3            0        0  recommended
          float32      4      3            0        0  fits
        """
  })
}

test "--changes shows a value with its commas, and what's held without" with scenarios {
  with_tool(() => {
    write_file(
      "in.csv",
      """
        a;b
        +1,024.;2,049
        1,000e2; -1,000.1 
        1,500e-3;65,504
        """,
    )

    expect output_of("--thousands -s semicolon --changes float16 in.csv") == """
      column,file,line,value,verdict,held_as,prints_as
      b,in.csv,2,"2,049",damaged,2048,2048
      a,in.csv,3,"1,000e2",out_of_range,,
      b,in.csv,3,"-1,000.1",damaged,-1000,-1000
      b,in.csv,4,"65,504",misprinted,65504,65500
      """
  })
}

test "commas only tell identifiers apart in a column that --id names" with scenarios {
  with_tool(() => {
    write_file("a", "n\n\"2,049\"\n2048\n2049\n\"2,049\"\n")
    expect lines_of("--thousands --merges float16 a")[1..]
      == ["n,a,3,2048,1,2048", "n,a,2,2049,1,2048"]
    expect lines_of("--thousands -t int16 a")
      .has("different identifiers: 2, and no candidate merges any that it can store")

    expect lines_of("--thousands --id n --merges int16 a")[1..]
      == [`n,a,2,"2,049",1,2049`, "n,a,4,2049,1,2049"]
    expect merge_lines("--thousands --id n -t int16 a", "")
      == ["in int16: 2 merge into 1, as 2,049 (line 2) and 2049 (line 4) both become 2049"]
  })
}

test "for --sql, a number with commas isn't a plain integer" with scenarios {
  with_tool(() => {
    input = "qty|code|amount|odd\n1000|1000|0.5|1,000\n1,000|1,000|1,234.50|0,123\n"
    expect output_of("--thousands -s pipe --sql postgres --id code", input) == """
      CREATE TABLE "imported" (
        "qty" numeric(9,0) NOT NULL,
        "code" text NOT NULL, -- line 3 isn't a plain integer
        "amount" numeric(9,1) NOT NULL,
        "odd" text NOT NULL -- line 3 isn't a number
      );
      """
  })
}

test "a name with commas only looks like data with --thousands" with scenarios {
  with_tool(() => {
    input = "\"1,000\"\n1\n"
    expect run_command("", input: input).stderr == ""
    expect run_command("--thousands", input: input).stderr
      == "coltype: the first row was read as names. If it's data, add --no-header\n"
  })
}
