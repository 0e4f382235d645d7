# Notes

## Rules that must always hold
1. The type that's recommended keeps my promise for every row.
2. No smaller candidate would have kept it.
3. Each rejected type comes with a row that's really in my file, and really breaks it.
4. Values are compared exactly, however many digits they were written with.
5. A value gets the same answer on a fast path as it would on the slow one.
6. The identifiers that are shown as merged are just those that would become equal.
7. The recommended type never makes two different values equal.
8. A report never mixes two states of a file, or two files that had one name.
9. Memory stays in proportion to the different identifiers, however they're written and however
   often they repeat.
10. In a column that I name with `--id`, numbers that are written differently are shown as merged by
    just those types that would store them alike.
11. The table that `--sql` defines loses nothing. A numeric column keeps my promise for every row,
    is an integer only if every value is written as one, and never drops leading zeros or makes two
    named identifiers equal.
12. Whatever my cells and names hold, `--sql` prints one valid statement.
13. `--sql` takes about the time of `--no-ids`, and costs the report no time. Its memory doesn't grow
    with the rows, even with `--id`, except that a very wide table's grows with its first rows.
14. With `--thousands`, each type gives a number with commas the same verdict as that number without
    them, however long it is.
15. Without `--thousands`, no cell with a comma is a number, and the option costs no time.
16. Whatever the encoding, files are only read together if their columns' names have the same bytes,
    once quotes and spaces are gone.
17. Whatever the encoding, `--null` matches just the cells that have its bytes.
18. I'm warned if, and only if, the chosen type would print one of my values as another number.
19. A long cell costs about its own time, however many rows there are.

## Other rules
- A number has an optional sign, digits with an optional point, and an optional exponent. `NaN`,
  `inf` and `$5` aren't numbers, and nor is one whose exponent has over 18 significant digits.
- With `--thousands`, a number's whole part may be one to three digits that don't begin with 0, and
  then groups of a comma and exactly three digits. No other cell with a comma is a number.
- A rejecting row and the `value` in `--changes` show a cell with its commas. What a type holds or
  prints has none. `--null` matches a cell's text, so `--null 1000` doesn't match `1,000`.
- A float prints a value back if the shortest decimal that reads back as the same float equals it.
  So `0.10000000000000001` is damaged by float64, which prints it as `0.1`.
- A value that's held exactly but prints as another number breaks the `prints` promise. float32
  holds 1073741824, but prints it as 1073741800.
- `007` and `7` are one value, so leading zeros reject no type. They're two identifiers, so the
  report warns of the zeros and shows the two as merged.
- The report's candidates are the types that README.md lists, and follow no one database. `--sql`
  leaves out those that the database lacks, even if `-t` names them.
- Spaces around a cell or a column's name are ignored, in a file and in an option. But a quoted cell
  can't have any outside its quotes.
- `-c` and `--id` take a name's own bytes, or the name as the report or a listing shows it. That has
  U+FFFD for bytes that aren't UTF-8, and in the report for control characters too, so it picks
  every column that's shown that way.
- A cell that isn't a number rejects every type. A column with no numbers gets one line for them
  all.
- A missing value rejects no type, so an empty column gets the smallest candidate.
- In a column that `--id` names, two numbers are one identifier only if they're written alike, once
  quotes and spaces are gone. So `-0` and `0` differ, as do `12e3` and `12E3`, and `1,000` and
  `1000`. Each is shown as it was written.
- In any other column, `7`, `+7`, `7.0` and `0.7e1` are one identifier, as are `-0` and `0`. It's
  shown as its value after any leading zeros, so `07e2` is shown as `0700`, and `1,000` as `1000`.
- Identifiers are ordered by value, then by fewest leading zeros, and then by first row. A missing
  value isn't one, and nor is a cell that isn't a number.
- The table of types and the recommendation are about values, however those are written.
- `--id` doesn't bring back a column that `-c` leaves out.
- Among types of one size, the first named by `-t` wins, or else int, uint, decimal and then float.
- Candidates that come to the same type for a column are shown once, in the earliest of their
  places.
- A decimal takes 4 bytes for up to 9 digits, 8 for 18, 16 for 38 and 32 for 76.
- If no scale holds a column's numbers, a decimal is shown with the largest scale that leaves room
  for the biggest of them, or else 0.
- Integers and decimals round a half away from zero, and floats round it to even.
- A value that's out of range counts as damaged. It isn't stored, so it merges with nothing. That
  includes one that overflows a float.
- The report's "exact" count includes values that are held exactly but print as another number.
- The report shows a value of over 64 bytes without its middle. The listings show every digit.
- A row is named by the line on which it begins, and an identifier by its first row.
- Blank lines are skipped, but in a file with one column they're missing values.
- A malformed row, an empty file or a file with other columns or too many stops the run with no
  report. `--changes` prints as it reads, so it may have listed earlier rows by then.
- A header that has a number for a name gets a warning, in case it's really data. With
  `--thousands`, that includes `1,000`.
- If a file's size or modification time changes while it's being read, the run stops with exit
  code 2 and no report. A pipe isn't checked, and nor is standard input that was partly read before.
- Part of a large file may be read twice, if its identifiers rise for a while and then stop. If
  those rows have changed since the first reading, as a 64-bit checksum tells, the run stops with
  exit code 2 and no report.
- A file that's replaced during a run, as by `mv`, is read to its end as it was when it was opened.
- With `--thousands`, `--sql` gives a column such as `1,000` a decimal or a float, or text if `--id`
  names it.
- In a column that `--id` doesn't name, `--sql` drops a plus with no comment.
- With `--room`, `0` has no whole digit, like 0.5.
- `-t float` with `--room` isn't refused. Each column of numbers is then text, with `no type fits`.
- With `--sql`, `-p prints` goes by the report's rule for every database.
- In a name for `--sql`, the control characters are U+0000 to U+001F and U+007F to U+009F. Bytes
  that aren't UTF-8 become U+FFFD before the name is measured.
- Spaces around a table's name are kept.
- A name gets `_N` just once, even if it's both taken and one of PostgreSQL's own.
- `--sql` refuses a name or too many columns as soon as it has the first row, so it doesn't report a
  malformed row further down.
- In a comment, as in the report, a file's name has U+FFFD for each character that's unsafe to
  print.
