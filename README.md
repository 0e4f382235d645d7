# coltype
Reads columns of decimal text from CSV files, and recommends the smallest numeric type for each.
Every type that it rejects comes with the first row that breaks it, and it shows which identifiers
would become equal.

    stet build -o tmp/coltype
    tmp/coltype examples/orders.csv

[examples/orders.txt](examples/orders.txt) is that whole report. Here's a part of it:

    $ tmp/coltype -c order_id -t int32 -t int64 -t float64 examples/orders.csv
    Promise: every value is held exactly

    order_id: use int64
      values: 3, missing: 0
      type     bytes  exact  prints back  damaged  result
      int32        4      0            0        3  line 2: 9007199254740992 is out of range
      int64        8      3            0        0  recommended
      float64      8      1            0        2  line 3: 9007199254740993 comes back as 9007199254740992
      different identifiers: 3
        in float64: 2 merge into 1, as 9007199254740992 (line 2) and 9007199254740993 (line 3) both become 9007199254740992

A float can hold a value exactly and still print it as another number. If the recommended type
would, the report names the first such row, above the table:

      line 2: 8589934592 is held exactly, but float32 prints it as 8589935000

To list every value that one type would change or merge, as CSV:

    $ tmp/coltype --changes float32 -c price examples/orders.csv
    column,file,line,value,verdict,held_as,prints_as
    price,examples/orders.csv,2,19.99,prints_back,19.9899997711181640625,19.99
    price,examples/orders.csv,4,167772.17,prints_back,167772.171875,167772.17

    $ tmp/coltype --merges int32 -c zip examples/orders.csv
    column,file,line,value,set,held_as
    zip,examples/orders.csv,3,2134,1,2134
    zip,examples/orders.csv,2,02134,1,2134

A change's verdict is `prints_back`, `misprinted` (held exactly, but printed as a shorter number),
`damaged`, `out_of_range` or `not_a_number`.

**If a column has codes or phone numbers, name it with `--id`.** Its numbers are then told apart as
they're written, so you'll see that a type makes 250.1 and 250.10 equal, or +4420 and 4420. In other
columns, identifiers only differ by value and by leading zeros.

**If amounts are written as `1,234.50`, add `--thousands`.** A number's whole part may then be one
to three digits that don't begin with 0, followed by groups of a comma and exactly three digits. Any
other cell with a comma, such as `1,23` or `12,34,567`, still isn't a number. In a comma-separated
file, such a number has to be in quotes. **The option is wrong for files where `1,234` means a
little over one:** it would be read as 1234, with no warning.

## Loading a file into a database
`--sql postgres` or `--sql duckdb` prints a table's definition in place of the report.

    $ tmp/coltype --sql postgres --table orders --id order_id examples/orders.csv | tee tmp/t.sql
    CREATE TABLE "orders" (
      "order_id" bigint NOT NULL,
      "price" numeric(9,2) NOT NULL,
      "weight" numeric(9,2),
      "zip" text NOT NULL -- line 2 has leading zeros
    );
    $ psql -f tmp/t.sql
    $ psql -c "\copy orders FROM 'examples/orders.csv' WITH (FORMAT csv, HEADER, NULL '')"

**The loader must be told what's missing,** since the statement doesn't say. If you gave
`--null NA`, give `\copy` `NULL 'NA'`. It takes just one such text, only matches a quoted cell in
the columns that `FORCE_NULL` lists, and doesn't ignore spaces around it. So if a file marks missing
values in several ways, make them alike first. The loader also needs the separator, and a file with
no blank lines and just the chosen columns. If you gave `--thousands`, take the commas out of the
numeric columns before you load them.

A column is NOT NULL if it has values and none is missing. Its type is chosen as in the report, but
only among the database's:

| Database | Types |
|-|-|
| Both | `smallint`, `integer`, `bigint`, `real`, `double precision` and `numeric(p,s)` |
| DuckDB | Also `tinyint`, `hugeint`, and `utinyint` to `uhugeint`. Its `numeric` stops at 38 digits. |

An integer type is only used if every value is a *plain integer*: digits with at most a minus, other
than `-0`. So `1,000` isn't one. A column that `--id` names never gets a float. With `--room N`, no
column does, and the type also holds every positive whole number with N more digits than the
column's longest whole part.

`-p prints` goes by the report's rule for every database: a float prints as the shortest decimal
that reads back as it. A database may print a float differently. With `-p exact`, the type doesn't
depend on that, but a column whose float would print a value as another number gets a comment:

      "size" real NOT NULL -- line 2 prints as another number

A column is `text`, with the first of these reasons as its comment, if it has no values, a cell
isn't a number, a number has leading zeros, `--id` names it and a number isn't a plain integer, or
no type fits.

A name that's empty, is over 63 bytes or has a control character becomes `column_N`, where N is its
place in the file. Then `_N` is added if an earlier column got that name, ignoring ASCII case, or if
it's one of PostgreSQL's own, such as `xmin`. `-c` and `--id` take the file's names. It exits with 2
if a name is still taken or too long, if the table's name would have been replaced, if `-t` leaves
the database no type, or if over 1,600 columns are chosen for PostgreSQL.

## Options
It reads several files with the same columns as one table, or standard input if none is named. Names
and nulls are compared by their bytes, so files in an older encoding such as Windows-1252 work too.
`-c` and `--id` also take a name as the report shows it.

| Option | Meaning |
|-|-|
| `-p exact` | Promise that every value is held exactly. This is the default. |
| `-p prints` | Promise that every value prints back as the same number, as 0.1 does from a float. |
| `-t TYPE` | Try only these types, or families: `int`, `uint`, `decimal` and `float`. |
| `-c NAME` | Judge only these columns. |
| `--id NAME` | Treat just these columns as identifiers, as they're written. By default, every column of whole numbers is, by value. |
| `--no-ids` | Don't look for merges, so that memory doesn't grow with the rows. |
| `--null TEXT` | Treat this text as missing, like an empty cell. |
| `--thousands` | Read numbers that have commas between the thousands. Don't use it if a comma marks a fraction. |
| `--sql postgres`, `--sql duckdb` | Print `CREATE TABLE` for this database. Memory doesn't grow with the rows, even with `--id`. |
| `--table NAME` | With `--sql`, call the table this, and not `imported`. |
| `--room N` | With `--sql`, leave room for 1 to 9 more whole digits. |
| `-s tab`, `--no-header` | Read other dialects. The separator may also be `semicolon` or `pipe`. |

The types are `int8` to `int128`, `uint8` to `uint128`, `float16`, `float32`, `float64` and
`decimal32` to `decimal256`. Those decimals have 9, 18, 38 or 76 digits, and a scale that's fitted
to each column. You can also name one such as `'decimal(12,2)'`, as the listings require.

It exits with 0 once it has answered, even if no type fits a column. It exits with 1 for malformed
CSV, 2 for a wrong option or a file that's unreadable or changes meanwhile, and 3 if output was
lost.

## Limits
- Input that's cut short in its last cell looks whole.
- A growing file is only refused if it's written during the run.
- Quotes count with every separator, so two stray ones can hide the rows between them.
- In a one-column file, a blank first line is the header.
- In the listings, a file's name that isn't UTF-8 has a private-use character for each odd byte.
- A file can have up to 100,000 columns. One whose first row has more is refused with exit code 1.
- A very wide table's memory grows with its first rows, even with `--sql`. On four cores, 100,000
  columns of varied numbers take 0.6 GB for two rows, and about 3.5 GB for a few thousand.
- An unclosed quote, or lines that end in CR alone, may hold the rest of a file in memory before the
  error.

## How it works
A value of up to 19 digits is converted in a single word (src/word.stet), and any other by multiword
arithmetic (src/natural.stet). No floating-point instruction decides anything. Each value is reduced
to a small *shape* that settles every type's verdict (src/shapes.stet), and a column is just a count
of its shapes, along with its different identifiers.

Most cells never take either path themselves. Regular rows are read a column at a time, sixteen
cells to a vector, and each simple numeral of up to 24 bytes gets a *fingerprint* that stands for
just one shape (src/strips.stet). The first cell with a fingerprint is judged as above, and the
others are counted. A cell with an exponent or a comma, or one that's too close to call, is judged
by itself. So with `--thousands`, a file in which most numbers have commas takes about nine times as
long as it would without them.

Each core reads its own pieces of a large file (src/pieces.stet). Repeated identifiers are dropped
as they're read (src/filter.stet), and the rest are packed. Those that rise from row to row are only
counted, and if they stop rising, their rows are read a second time. A pipe's are always kept.
In a column that `--id` names, only plain whole numbers of up to 24 digits go that way. Any other,
such as +4420 or 1.10, is kept once as text, which takes about 130 bytes and is slower.

## Speed
`python3 bench/orders.py 20000000` writes 20 million orders in twelve columns (2.6 GB). These are
the times on four cores with AVX-512, once the file is in memory. With only AVX2 they're about 60%
longer.

| Run | Time | Memory |
|-|-|-|
| The report, with merges | 0.6 s | 27 MB |
| With `--no-ids` or `--sql` | 0.4 s | 5 MB |
| With merges, if the last row repeats an order id from the middle | 1.3 s | 150 MB |
| With merges, from a pipe | 1.9 s | 87 MB |

## What's proved
The claims are beside the code, and src/proofs/ has the longer arguments. They take a cell's value
to be an exact fraction (src/notation.stet and src/exact.stet). These limits apply to all of them:
- **The path from a file to the answer isn't proved as a whole.** Reading the CSV, counting most
  cells by the vector code, finding the merges and printing the answer are only tested. So the rules
  for a column are about the values that were counted for it.
- **Whether a float prints a value back is only tested.** So under `-p prints`, the rules below take
  that verdict on trust, and don't show that a float keeps different values apart.
- Each type's size and range come from the program's own tables.
- Nothing is proved about time, or that the program won't crash.

**A value that's judged by itself:**
- A cell is read as exactly the value that it spells, and is refused only if it isn't a number.
- With `--thousands`, a cell whose commas are all in their places gets the same verdict from each
  type as it would without them, however long it is. No other cell with a comma is read as a number,
  and without the option, none is.
- A type is said to hold a value exactly if it does, and only then, however many digits the value
  has. An integer or a decimal is said to damage any other.
- A value of up to 1,000 digits, between 10^-400 and 10^400, is rounded to the nearest float, with
  ties to even. It's out of range if it overflows, and only then.
- The single-word path and the multiword one agree on a value, and on which types hold it.
- Two values that take the same path are compared exactly.

**A column's type in the report:**
- Adding up the counts from the parts of a file loses none, and keeps the first row of each shape.
- The recommended type keeps the promise for every value, and no smaller candidate does. A type is
  recommended whenever one fits. Among those of one size, it's the first candidate.
- The recommended type never makes two different values equal. It can still merge identifiers that
  have one value, such as `007` and `7`.
- Every candidate is tried, and no type is listed twice.
- Each rejected type comes with the first counted row that breaks the promise. A decimal whose scale
  is fitted to the column is only rejected if no scale would do.
- For a type that keeps the promise, the search for a misprint finds a row just if some value was
  judged not to print back, and finds the first such row. That judgment is only tested, and so is
  the warning that the report and `--sql` make of the row.

**With `--sql`:**
- A numeric type is one of the candidates, keeps the promise for every value, never makes two
  different values equal, and has the room that was asked for.
- A column is text if leading zeros were found in it. If a number was found that isn't a plain
  integer, the column gets no integer type, and is text if `--id` names it. Finding those two kinds
  of number is only tested.
- A column that `--id` names never gets a float, and with `--room`, no column does.
- No smaller candidate meets those rules at any scale, and a column is only text if no candidate
  meets them.
- Unless the names are refused, each chosen column gets one of 1 to 63 bytes, and no two are alike,
  ignoring ASCII case. For PostgreSQL there are at most 1,600, and none is on the program's list of
  PostgreSQL's own names.

**A file** that's accepted has at most 100,000 columns.

**Some steps of the fast paths,** which don't add up to a proof of those paths:
- When the vector code checks whether a float prints a value back, it either agrees with the
  single-word path or leaves the cell to it. This assumes that its estimate is within one unit, and
  that the float is the nearest and isn't a power of two. Those are only tested.
- The filter that drops repeated identifiers only drops one that it was given before. For those that
  the vector code reads, this assumes that they're encoded correctly, which is only tested.
- Packing identifiers and unpacking them gives back the same ones, with their lines.
- If the merges were counted correctly in two runs of identifiers, and where the runs meet, then
  their total and its first example are correct.
- After each piece of a file, a column keeps at most 2^20 short whole identifiers, or eight times as
  many as its last sort left if that's more. To that, add twice the other identifiers that the sort
  left, and one for each different text that's kept as written.
- Within a piece too, no row takes those other identifiers past twice what their last sort left.

## What's only tested
- Whether a float prints a value back, on every path, and so the `prints` promise for floats and
  that it merges no values. Also what's shown as held and as printed, how an integer or a decimal
  rounds, and the order of a short value and a long one. These are compared with a model in exact
  fractions and with Python.
- That a cell which the vector code just counts has the shape that it's counted under. The error
  bounds of its leading bits and of its estimate are checked against exact arithmetic. A search
  finds the closest calls at every power of ten (src/ties.tests), and slow/short_numerals.stet
  tries every run of up to nine digits with the point in every place.
- That the vector code leaves each cell with a comma to be judged by itself, and that `--thousands`
  reaches the report, the listings and `--sql`. Large files are compared with and without their
  commas (test/thousands.py).
- That every cell is tallied once, in the order of the rows and under its own line, and that a cell
  which is set aside as text isn't a number.
- That the merges which are shown are the right ones. The proofs above leave out counting leading
  zeros, telling a named column's spellings apart, that equal values always take the same path,
  sorting the identifiers, counting one run's merges, keys that are made by vectors, teaching a
  filter only earlier rows, and forgetting and reading again. All that is compared with models that
  keep every row (src/main.tests, src/survey.tests and test/oracle.py).
- That a sort leaves just the different identifiers, so that memory stays in proportion to them,
  with the real threshold, once a filter has given up, and when a very long one repeats. Bytes of
  memory are measured by hand.
- That a long cell costs about its own time, whatever rows it's among (test/long_cells.py).
- That files are only read together if their names have the same bytes, and that `--null`, `-c` and
  `--id` match the right cells and names, in any encoding.
- That 100,000 columns are accepted, and that a wider first row is refused without being read to its
  end.
- That a report is of one state of a file, whichever file operation it's edited or replaced before.
- For `--sql`: finding the first leading zeros and the first number that isn't a plain integer, that
  two plain integers without leading zeros only have one value if they're written alike, which types
  each database has, ties, a text column's reason, NOT NULL, which name a column gets and when names
  are refused. Also that the output is one valid statement, which SQLite reads back
  (test/statements.py). No test runs PostgreSQL or DuckDB.
- Reading CSV, which candidates `-t` and the defaults give and in what order, and writing the
  report, the listings and each type's name in SQL.

## What's checked at run time
- After each batch or piece, a file has to have the size and modification time that it was opened
  with. That misses an edit that puts the time back, or comes within a tick of the disk's clock.
- Rows that are read twice have to have the same CRC-64 both times. That catches an edit, but not
  one that's crafted to keep the checksum.
- Indexes and overflow that the compiler can't rule out.
