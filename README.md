# coltype
coltype helps you choose column types for numbers that were exported as text. It reads CSV files,
and recommends the smallest integer, decimal or float that suits every row of each column. Every
type that it rejects comes with the first row that breaks it, and it shows which identifiers would
become equal.

## Getting a report
Build it in this folder, and then give it a file. This run looks at two columns and four types.

    $ stet build -o tmp/coltype
    $ tmp/coltype -c order_id -c price -t int32 -t int64 -t float32 -t decimal32 examples/orders.csv
    Promise: every value is held exactly

    order_id: use int64
      values: 3, missing: 0
      type          bytes  exact  prints back  damaged  result
      int32             4      0            0        3  line 2: 9007199254740992 is out of range
      float32           4      1            0        2  line 3: 9007199254740993 comes back as 9007199000000000
      decimal(9,0)      4      0            0        3  line 2: 9007199254740992 is out of range
      int64             8      3            0        0  recommended
      different identifiers: 3
        in float32: 3 merge into 1, as 9007199254740992 (line 2) and 9007199254740993 (line 3) both become 9007199254740992

    price: use decimal(9,2)
      values: 3, missing: 0
      type          bytes  exact  prints back  damaged  result
      int32             4      1            0        2  line 2: 19.99 comes back as 20
      float32           4      1            2        0  line 2: 19.99 prints back, but is held as 19.9899997711181640625
      decimal(9,2)      4      3            0        0  recommended
      int64             8      1            0        2  line 2: 19.99 comes back as 20

The table counts what each type does with the column's values:
- **exact** counts the values that the type holds just as they are.
- **prints back** counts those that a float holds only nearly, but prints as the same number. It
  prints the shortest decimal that reads back as that float, so you'd see 19.99 again.
- **damaged** counts the rest. They come back as another number, are out of range or aren't numbers.

The recommended type is the smallest that keeps your *promise*. By default, the promise is that
every value is held exactly. With `-p prints`, it's only that every value prints back as the same
number, and `price` would then get float32. The last lines of `order_id` show a *merge*: two
different identifiers that a type would store as one.

With no options, it tries every type on every column. [examples/orders.txt](examples/orders.txt) is
that report for the same file.

A float can hold a value exactly and still print it as another number. Such a value counts as exact,
but breaks the `prints` promise. If the recommended type would do that, the report names the first
such row, above the table:

      line 2: 8589934592 is held exactly, but float32 prints it as 8589935000

## Listing the values that a type would change
`--changes` and `--merges` list, as CSV, every value that one type would change or merge.

    $ tmp/coltype --changes float32 -c price examples/orders.csv
    column,file,line,value,verdict,held_as,prints_as
    price,examples/orders.csv,2,19.99,prints_back,19.9899997711181640625,19.99
    price,examples/orders.csv,4,167772.17,prints_back,167772.171875,167772.17

    $ tmp/coltype --merges int32 -c zip examples/orders.csv
    column,file,line,value,set,held_as
    zip,examples/orders.csv,3,2134,1,2134
    zip,examples/orders.csv,2,02134,1,2134

A change's verdict is `prints_back`, `misprinted` (held exactly, but printed as a shorter number),
`damaged`, `out_of_range` or `not_a_number`.

## Codes and amounts
**If a column has codes or phone numbers, name it with `--id`.** Its numbers are then told apart as
they're written, so you'll see that a type makes 250.1 and 250.10 equal, or +4420 and 4420. In other
columns, identifiers only differ by value and by leading zeros.

**If amounts are written as `1,234.50`, add `--thousands`.** A number's whole part may then be one
to three digits that don't begin with 0, followed by groups of a comma and exactly three digits. Any
other cell with a comma, such as `1,23` or `12,34,567`, still isn't a number. In a comma-separated
file, such a number has to be in quotes, or it's read as two cells. **The option is wrong for files
where `1,234` means a little over one:** it would be read as 1234, with no warning.

## Loading a file into a database
`--sql postgres` or `--sql duckdb` prints a table's definition in place of the report.

    $ tmp/coltype --sql postgres --table orders --id order_id examples/orders.csv | tee tmp/t.sql
    CREATE TABLE "orders" (
      "order_id" bigint NOT NULL,
      "price" numeric(9,2) NOT NULL,
      "weight" numeric(9,2),
      "zip" text NOT NULL -- line 2 has leading zeros
    );

With a PostgreSQL database of your own, you'd then load the file like this:

    $ psql -f tmp/t.sql
    $ psql -c "\copy orders FROM 'examples/orders.csv' WITH (FORMAT csv, HEADER, NULL '')"

**The loader must be told what's missing,** since the statement doesn't say. If you gave
`--null NA`, give `\copy` `NULL 'NA'`. It takes just one such text, only matches a quoted cell in
the columns that `FORCE_NULL` lists, and doesn't ignore spaces around it. So if a file marks missing
values in several ways, make them alike first. The loader also needs the separator, and a file with
no blank lines and just the chosen columns. If you gave `--thousands`, take the commas out of the
numeric columns before you load them.

A column is NOT NULL if it has values and none is missing. Its type is chosen as in the report, but
only among the database's:

| Database | Types |
|-|-|
| Both | `smallint`, `integer`, `bigint`, `real`, `double precision` and `numeric(p,s)` |
| DuckDB | Also `tinyint`, `hugeint`, and `utinyint` to `uhugeint`. Its `numeric` stops at 38 digits. |

An integer type is only used if every value is a *plain integer*: digits with at most a minus, other
than `-0`. So `1,000` isn't one. A column that `--id` names never gets a float. With `--room N`, no
column does, and the type also holds every positive whole number with N more digits than the
column's longest whole part.

`-p prints` goes by the report's rule for every database: a float prints as the shortest decimal
that reads back as it. A database may print a float differently. With `-p exact`, the type doesn't
depend on that, but a column whose float would print a value as another number gets a comment:

      "size" real NOT NULL -- line 2 prints as another number

A column is `text`, with the first of these reasons as its comment, if it has no values, a cell
isn't a number, a number has leading zeros, `--id` names it and a number isn't a plain integer, or
no type fits.

A name that's empty, is over 63 bytes or has a control character becomes `column_N`, where N is its
place in the file. Then `_N` is added if an earlier column got that name, ignoring ASCII case, or if
it's one of PostgreSQL's own, such as `xmin`. `-c` and `--id` take the file's names. It exits with 2
if a name is still taken or too long, if the table's name would have been replaced, if `-t` leaves
the database no type, or if over 1,600 columns are chosen for PostgreSQL.

## Options
It reads several files with the same columns as one table, or standard input if none is named. Names
and nulls are compared by their bytes, so files in an older encoding such as Windows-1252 work too.
`-c` and `--id` also take a name as the report shows it.

| Option | Meaning |
|-|-|
| `-p exact` | Promise that every value is held exactly. This is the default. |
| `-p prints` | Promise that every value prints back as the same number, as 0.1 does from a float. |
| `-t TYPE` | Try only these types, or families: `int`, `uint`, `decimal` and `float`. |
| `--changes TYPE`, `--merges TYPE` | List what this type changes or merges, in place of the report. |
| `-c NAME` | Judge only these columns. |
| `--id NAME` | Treat just these columns as identifiers, as they're written. By default, every column of whole numbers is, by value. |
| `--no-ids` | Don't look for merges, so that memory doesn't grow with the identifiers. |
| `--null TEXT` | Treat this text as missing, like an empty cell. |
| `--thousands` | Read numbers that have commas between the thousands. Don't use it if a comma marks a fraction. |
| `--sql postgres`, `--sql duckdb` | Print `CREATE TABLE` for this database. Like `--no-ids`, it keeps no identifiers, even with `--id`. |
| `--table NAME` | With `--sql`, call the table this, and not `imported`. |
| `--room N` | With `--sql`, leave room for 1 to 9 more whole digits. |
| `-s tab`, `--no-header` | Read other dialects. The separator may also be `semicolon` or `pipe`. |

The types are `int8` to `int128`, `uint8` to `uint128`, `float16`, `float32`, `float64` and
`decimal32` to `decimal256`. Those decimals have 9, 18, 38 or 76 digits, and a scale that's fitted
to each column. You can also name one such as `'decimal(12,2)'`, as the listings require.

It exits with 0 once it has answered, even if no type fits a column. It exits with 1 for malformed
CSV, 2 for a wrong option or a file that's unreadable or changes meanwhile, and 3 if output was
lost.

## Limits
- Input that's cut short in its last cell looks whole.
- A growing file is only refused if it's written during the run.
- Quotes count with every separator, so two stray ones can hide the rows between them.
- In a one-column file, a blank first line is the header.
- In the listings, a file's name that isn't UTF-8 has a private-use character for each odd byte.
- A file can have up to 100,000 columns. One whose first row has more is refused with exit code 1.
- A very wide table's memory grows with its first rows, even with `--sql`. On four cores, 100,000
  columns of varied numbers take about 0.4 GB for two rows, and 3 to 3.5 GB for a few thousand.
- An unclosed quote, or lines that end in CR alone, may hold the rest of a file in memory before the
  error.

## Speed
`python3 bench/orders.py 20000000` writes 20 million orders in twelve columns (2.6 GB). These are
the times on four cores with AVX-512, once the file is in memory. With only AVX2 they're about 60%
longer.

| Run | Time | Memory |
|-|-|-|
| The report, with merges | 0.6 s | 27 MB |
| With `--no-ids` or `--sql` | 0.4 s | 5 MB |
| With merges, if the last row repeats an order id from the middle | 1.3 s | 150 MB |
| With merges, from a pipe | 1.9 s | 87 MB |

Two things are slower. With `--thousands`, a file in which most numbers have commas takes about nine
times as long as it would without them. And in a column that `--id` names, each different number
that isn't a plain integer of up to 24 digits, such as +4420 or 1.10, takes longer and about 130
bytes.

## What's proved
The compiler proves the promises below for every input, with each value taken as an exact fraction.
These limits apply to all of them:
- **The way from a file to the answer isn't proved as a whole.** Reading the CSV, finding the merges
  and printing the answer are only tested. So is the fast code that counts most cells in bulk, in
  place of judging each by itself. The promises for a column are therefore about the values that
  were counted for it.
- **Whether a float prints a value back is only tested.** So under `-p prints`, the promises take
  that on trust, and don't show that a float keeps different values apart.
- Each type's size and range come from the program's own tables.
- Nothing is proved about time, or that the program won't crash.

**For a value that's judged by itself:**
- A cell is read as exactly the value that it spells, and is refused only if it isn't a number.
- With `--thousands`, a cell whose commas are all in their places gets the same verdict from each
  type as it would without them, however long it is. No other cell with a comma is read as a number,
  and without the option, none is.
- A type is said to hold a value exactly if it does, and only then, however many digits the value
  has. An integer or a decimal is said to damage any other.
- A value of up to 1,000 digits, between 10^-400 and 10^400, is rounded to the nearest float, with
  ties to even. It's out of range if it overflows, and only then.
- Short values, which have up to 19 digits and a modest exponent, take a quicker route than long
  ones. The two routes agree on a value, and on which types hold it.
- Two short values are compared exactly, and so are two long ones. Comparing a short value with a
  long one is only tested.

**For a column's type in the report:**
- The recommended type keeps the promise for every value, and no smaller candidate does. A type is
  recommended whenever one fits. Among those of one size, it's the first candidate.
- The recommended type never makes two different values equal. It can still merge identifiers that
  have one value, such as `007` and `7`.
- Every candidate is tried, and no type is listed twice.
- Each rejected type comes with the first counted row that breaks the promise. A decimal whose scale
  is fitted to the column is only rejected if no scale would do.
- When a file is read in parts, adding up their counts loses no value, and keeps the first rows.
- If a type that keeps the promise was judged to print some value as another number, the first such
  row is found, and otherwise none is. That judgment is only tested, and so is the warning that the
  report and `--sql` make of the row.

**With `--sql`:**
- A numeric type is one of the candidates, keeps the promise for every value, never makes two
  different values equal, and has the room that was asked for.
- A column is text if leading zeros were found in it. If a number was found that isn't a plain
  integer, the column gets no integer type, and is text if `--id` names it. Finding those two kinds
  of number is only tested.
- A column that `--id` names never gets a float, and with `--room`, no column does.
- No smaller candidate meets those rules at any scale, and a column is only text if no candidate
  meets them.
- Unless the names are refused, each chosen column gets one of 1 to 63 bytes, and no two are alike,
  ignoring ASCII case. For PostgreSQL there are at most 1,600, and none is on the program's list of
  PostgreSQL's own names.

**About size:**
- A file that's accepted has at most 100,000 columns.
- There's a limit on how many identifiers a column keeps before their repeats are cleared out. After
  each part of a file, it has at most about a million short whole ones, or eight times as many as
  the last clearing left if that's more. It never has over twice as many long or fractional ones as
  their last clearing left. Those that `--id` keeps as text are extra. That a clearing removes every
  repeat is only tested, and bytes of memory are measured by hand.

Some steps of the fast code, and of finding merges, are proved too. They rest on others that are
only tested, so take both jobs as tested.

## What's only tested
Most of these tests compare the program with slow, simple models in Stet or Python.
- **Printing and rounding.** Tests cover whether a float prints a value back, and so the `prints`
  promise for floats and that it merges no values. They also cover what's shown as held and as
  printed, and how an integer or a decimal rounds.
- **Counting.** They check that every cell is counted once, under its own line, and gets the same
  answer in bulk as it would by itself, with commas or without. They seek out the closest calls at
  every power of ten, and a slow test tries every run of up to nine digits, with the point
  in every place.
- **Merges.** They check that the merges which are shown are the right ones, with `--id` or without,
  however a file is shared among the cores.
- **Time and memory.** They check that memory stays in proportion to the different identifiers, and
  that a long cell costs about its own time, whatever rows it's among.
- **Reading files.** They cover the CSV rules, that files are only read together if their names have
  the same bytes, and that `--null`, `-c` and `--id` match the right cells and names in any
  encoding. They check that 100,000 columns are accepted, and that a wider first row is refused
  without being read to its end.
- **Files that change.** They check that a report is of one state of a file, whenever it's edited or
  replaced.
- **The rest of `--sql`.** They cover which types each database has, ties, a text column's reason,
  NOT NULL, which name a column gets and when names are refused. They check that an integer column,
  or one that `--id` names, keeps differently written numbers apart, and that the output is one
  valid statement, which SQLite reads back. No test runs PostgreSQL or DuckDB.
- **Options and output.** They cover which candidates `-t` and the defaults give and in what order,
  that `--thousands` reaches every kind of output, and the wording of that output.

## What's checked as it runs
If one of the first two checks fails, the run stops with exit code 2 and no report.
- While a file is read, it has to keep the size and modification time that it was opened with. That
  misses an edit that puts the time back, or comes within a tick of the disk's clock. A pipe isn't
  checked, and nor is standard input that was partly read before.
- Part of a large file is read twice if its identifiers rise for a while and then stop. Those rows
  have to have the same checksum both times. That catches an edit, but not one that's crafted to
  keep the checksum.
- Wherever the compiler can't rule out an overflow or a bad index, the program checks for it, and
  crashes instead of going on with a wrong number.

## Changing the program
[src/README.md](src/README.md) says how the code works, and [NOTES.md](NOTES.md) has the rules that
it must keep. To check a change, run `stet prove --thorough` and then
`stet test --thorough --scripts`.
