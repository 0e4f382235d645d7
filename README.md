# coltype
Reads columns of decimal text from CSV files, and recommends the smallest numeric type for each.
Every type that it rejects comes with the first row that breaks it, and it shows which identifiers
would become equal.

    stet build -o tmp/coltype
    tmp/coltype examples/orders.csv

[examples/orders.txt](examples/orders.txt) is that whole report. Here's a part of it:

    $ tmp/coltype -c order_id -t int32 -t int64 -t float64 examples/orders.csv
    Promise: every value is held exactly

    order_id: use int64
      values: 3, missing: 0
      type     bytes  exact  prints back  damaged  result
      int32        4      0            0        3  line 2: 9007199254740992 is out of range
      int64        8      3            0        0  recommended
      float64      8      1            0        2  line 3: 9007199254740993 comes back as 9007199254740992
      different identifiers: 3
        in float64: 2 merge into 1, as 9007199254740992 (line 2) and 9007199254740993 (line 3) both become 9007199254740992

To list every value that one type would change or merge, as CSV:

    $ tmp/coltype --changes float32 -c price examples/orders.csv
    column,file,line,value,verdict,held_as,prints_as
    price,examples/orders.csv,2,19.99,prints_back,19.9899997711181640625,19.99
    price,examples/orders.csv,4,167772.17,prints_back,167772.171875,167772.17

    $ tmp/coltype --merges int32 -c zip examples/orders.csv
    column,file,line,value,set,held_as
    zip,examples/orders.csv,3,2134,1,2134
    zip,examples/orders.csv,2,02134,1,2134

A change's verdict is `prints_back`, `misprinted` (held exactly, but printed as a shorter number),
`damaged`, `out_of_range` or `not_a_number`.

## Options
It reads several files with the same columns as one table, or standard input if none is named.

| Option | Meaning |
|-|-|
| `-p exact` | Promise that every value is held exactly. This is the default. |
| `-p prints` | Promise that every value prints back as the same number, as 0.1 does from a float. |
| `-t TYPE` | Try only these types, or families: `int`, `uint`, `decimal` and `float`. |
| `-c NAME` | Judge only these columns. |
| `--id NAME` | Treat just these columns as identifiers. By default, every column of whole numbers is. |
| `--no-ids` | Don't look for merges, so that memory doesn't grow with the rows. |
| `--null TEXT` | Treat this text as missing, like an empty cell. |
| `-s tab`, `--no-header` | Read other dialects. The separator may also be `semicolon` or `pipe`. |

The types are `int8` to `int128`, `uint8` to `uint128`, `float16`, `float32`, `float64` and
`decimal32` to `decimal256`. Those decimals have 9, 18, 38 or 76 digits, and a scale that's fitted
to each column. You can also name one such as `'decimal(12,2)'`, as the listings require.

It exits with 0 once it has answered, even if no type fits a column. It exits with 1 for malformed
CSV, 2 for a wrong option or an unreadable file, and 3 if output was lost.

## How it works
A value of up to 19 digits is converted in a single word (src/word.stet), and any other by multiword
arithmetic (src/natural.stet). No floating-point instruction decides anything. Each value is reduced
to a small *shape* that settles every type's verdict (src/shapes.stet), and a column is just a count
of its shapes, along with its different identifiers.

Most cells never take either path themselves. Regular rows are read a column at a time, sixteen
cells to a vector, and each plain numeral of up to 24 bytes gets a *fingerprint* that stands for
just one shape (src/strips.stet). The first cell with a fingerprint is judged as above, and the
others are counted. A cell with an exponent, or one that's too close to call, is judged by itself.

Each core reads its own pieces of a large file (src/pieces.stet). Repeated identifiers are dropped
as they're read (src/filter.stet), and the rest are packed. Those that rise from row to row are only
counted, and if they stop rising, their rows are read a second time. A pipe's are always kept.

## Speed
`python3 bench/orders.py 20000000` writes 20 million orders in twelve columns (2.6 GB). These are
the times on four cores with AVX-512, once the file is in memory. With only AVX2 they're about 60%
longer.

| Run | Time | Memory |
|-|-|-|
| The report, with merges | 0.6 s | 27 MB |
| With `--no-ids` | 0.4 s | 5 MB |
| With merges, if the last row repeats an order id from the middle | 1.3 s | 150 MB |
| With merges, from a pipe | 1.9 s | 87 MB |

## What's proved
- Given a column's tally of shapes, the recommended type keeps the promise for each of them and
  damages none, and no smaller candidate keeps it. A type is recommended whenever one fits.
- Each rejected type comes with a tallied cell whose shape breaks the promise.
- A fitted decimal is only rejected if no scale would do.
- Adding a cell to a tally, counting its repeats or joining two tallies loses no shape, and keeps
  each one's first cell.
- Multiplying and dividing a multiword number by a word are exact, and dropping a word's low bits
  rounds to the nearest, with ties to even.

## What's only tested
- Reading a value, finding its shape and each type's verdict on it, and finding merges. These are
  compared with a model in exact fractions, and for float16, float64 and a decimal, with Python.
- That the single-word path agrees with the multiword one, and the vector code with both. So it's
  only tested that a cell which is just counted has the shape that it's counted under.
- That the report is the same however a file is cut into pieces, and whether identifiers are kept,
  dropped as repeats or only counted.
- That the recommended type never merges different values.
- Reading CSV, counting rows, numbering lines, and writing the report and the listings.

Indexes and overflow that the compiler can't rule out are checked at run time.
