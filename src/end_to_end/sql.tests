// The table that --sql defines.
import server/scenarios { run_command, write_file }
import /src/main { lines_of, output_of, refusal, with_tool }

test "--sql defines a table, and says why a column is text" with scenarios {
  with_tool(() => {
    write_file(
      "orders.csv",
      """
        order_id,qty,price,weight,zip,phone,note,spare
        9007199254740992,3,19.99,0.5,90210,4420,,
        9007199254740993,40,1250.00,12.25,02134,+4420,gift,
        9007199254741001,1,167772.17,,2134,4421,7,
        """,
    )

    expect output_of("--sql postgres --table orders --id order_id --id phone orders.csv") == """
      CREATE TABLE "orders" (
        "order_id" bigint NOT NULL,
        "qty" smallint NOT NULL,
        "price" numeric(9,2) NOT NULL,
        "weight" numeric(9,2),
        "zip" text NOT NULL, -- line 3 has leading zeros
        "phone" text NOT NULL, -- line 3 isn't a plain integer
        "note" text, -- line 3 isn't a number
        "spare" text -- no values
      );
      """
  })
}

test "DuckDB has more integers and shorter decimals" with scenarios {
  with_tool(() => {
    input = """
      small,byte,age,count,delta,serial,wide,huge
      -128,255,7,1e3,+5,89014103211100000000,1000000000000000000000000000000000000001,1e400
      127,0,31.0,2,-5,1,1,1
      """

    expect output_of("--sql duckdb", input) == """
      CREATE TABLE "imported" (
        "small" tinyint NOT NULL,
        "byte" utinyint NOT NULL,
        "age" numeric(9,0) NOT NULL,
        "count" numeric(9,0) NOT NULL,
        "delta" numeric(9,0) NOT NULL,
        "serial" hugeint NOT NULL,
        "wide" text NOT NULL, -- no type fits
        "huge" text NOT NULL -- no type fits
      );
      """
  })
}

test "--sql follows the promise and the nulls, and names a row by its file" with scenarios {
  with_tool(() => {
    write_file(
      "a.csv",
      """
        score,n,key,code,wide,tiny
        0.1234567891,NA,10000000000,01,1000000000000000000000000000000000000001,1e-20
        """,
    )

    write_file(
      "b.csv",
      """
        score,n,key,code,wide,tiny
        1234567890.5,-32768,-1,x,1,2e10
        """,
    )

    expect output_of("--sql postgres -p prints --null NA --id key a.csv b.csv") == """
      CREATE TABLE "imported" (
        "score" double precision NOT NULL,
        "n" smallint,
        "key" bigint NOT NULL,
        "code" text NOT NULL, -- b.csv:2 isn't a number
        "wide" numeric(76,0) NOT NULL,
        "tiny" real NOT NULL
      );
      """
  })
}

test "the table has the chosen columns in the file's order, and the chosen types" with scenarios {
  with_tool(() => {
    input = """
      x,1,1.5,0.125
      y,2,2,1
      """

    expect output_of(
      "--sql postgres --no-header -t uint -t int64 -t decimal(12,2) -c 4 -c 2 -c 3",
      input,
    ) == """
      CREATE TABLE "imported" (
        "2" bigint NOT NULL,
        "3" numeric(12,2) NOT NULL,
        "4" text NOT NULL -- no type fits
      );
      """
  })
}

test "--id follows its column past those that are left out or renamed" with scenarios {
  with_tool(() => {
    expect output_of("--sql postgres -c xmin -c b --id a --id xmin", "a,xmin,b\n+1,+1,+1\n") == """
      CREATE TABLE "imported" (
        "xmin_2" text NOT NULL, -- line 2 isn't a plain integer
        "b" numeric(9,0) NOT NULL
      );
      """
  })
}

test "--room leaves space for more whole digits" with scenarios {
  with_tool(() => {
    input = """
      qty,stock,id,price,total,rate,big
      99,100,9999999,99999.99,100000.01,0.5,10000000000
      -1,0,1,0.01,1,0.25,0
      """

    expect output_of("--sql postgres --room 2", input) == """
      CREATE TABLE "imported" (
        "qty" smallint NOT NULL,
        "stock" integer NOT NULL,
        "id" integer NOT NULL,
        "price" numeric(9,2) NOT NULL,
        "total" numeric(18,2) NOT NULL,
        "rate" numeric(9,2) NOT NULL,
        "big" bigint NOT NULL
      );
      """
  })
}

test "with --room, 0 has no whole digit, and floats alone leave text" with scenarios {
  with_tool(() => {
    expect output_of("--sql postgres --room 4", "none,one\n0,1\n") == """
      CREATE TABLE "imported" (
        "none" smallint NOT NULL,
        "one" integer NOT NULL
      );
      """

    expect lines_of("--sql postgres --room 4 -t float", "one\n1\n")[1]
      == `"one" text NOT NULL -- no type fits`
  })
}

test "--sql quotes names, and replaces or numbers them if need be" with scenarios {
  with_tool(() => {
    input = """
      ,xmin,Price,price,"say ""hi"");--","net
      total",éééééééééééééééééééééééééééééééé,order
      0,1,2,3,4,5,6,07
      """

    expect output_of("--sql postgres --table 'my \"raw\" data'", input) == """
      CREATE TABLE "my ""raw"" data" (
        "column_1" smallint NOT NULL,
        "xmin_2" smallint NOT NULL,
        "Price" smallint NOT NULL,
        "price_4" smallint NOT NULL,
        "say ""hi"");--" smallint NOT NULL,
        "column_6" smallint NOT NULL,
        "column_7" smallint NOT NULL,
        "order" text NOT NULL -- line 3 has leading zeros
      );
      """
  })
}

test "a file's name can't end a comment of --sql" with scenarios {
  with_tool(() => {
    write_file("a\n);\r", "n\nx\n")
    expect output_of("--sql duckdb 'a\n);\r' -", "n\n").lines()[1..]
      == ["  \"n\" text NOT NULL -- a\u{fffd});\u{fffd}:2 isn't a number", ");"]
  })
}

test "--sql says why it refuses, and prints nothing" with scenarios {
  with_tool(() => {
    long = "x".repeat(62)
    for (arguments, input, message) in [
      ("--sql postgres -t uint", "a\n1\n", "PostgreSQL has none of the types that -t names"),
      (
        "--sql duckdb -t decimal256 -t float16",
        "a\n",
        "DuckDB has none of the types that -t names",
      ),
      (
        "--sql duckdb",
        "a,a_3,A\n1,2,3\n",
        `column 3 would be named "A_3", but an earlier column has that name`,
      ),
      (
        "--sql duckdb",
        "{long},{long}\n",
        "column 2 would be named \"{long}_2\", but that's over 63 bytes",
      ),
      (
        "--sql postgres",
        ",".repeat(1600),
        "PostgreSQL allows 1,600 columns, but 1,601 are chosen. Choose fewer with -c",
      ),
      (
        "--sql duckdb --table=",
        "a\n",
        "--table needs a name of 1 to 63 bytes, with no control character",
      ),
      ("--sql duckdb --id b", "a\n", "there's no column named b"),
      ("--sql mysql", "a\n", "--sql has to be one of postgres, duckdb (see --help)"),
      ("--sql duckdb --room 0", "a\n", "--room: must be from 1 to 9 (see --help)"),
      ("--sql duckdb --room 10", "a\n", "--room: must be from 1 to 9 (see --help)"),
      ("--room 1", "a\n", "--room needs --sql (see --help)"),
      ("--table t", "a\n", "--table needs --sql (see --help)"),
      ("--sql duckdb --changes int8", "a\n", "--sql rules out --changes and --merges (see --help)"),
      ("--sql duckdb --merges int8", "a\n", "--sql rules out --changes and --merges (see --help)"),
    ] {
      expect run_command(arguments, input: input) == refusal(2, message)
    }
  })
}
