# Notes

## Rules that must always hold
1. The recommended type keeps my promise for every row, and no smaller candidate would have. It
   never makes two different values equal.
2. Each rejected type comes with a row that's really in my file, and really breaks it.
3. Values are compared exactly, however many digits they were written with.
4. A value gets the same answer on a fast path as it would on the slow one.
5. I'm warned if, and only if, the chosen type would print one of my values as another number.
6. The identifiers that are shown as merged are just those that a type would store alike. In a
   column that I name with `--id`, that includes numbers that are only written differently.
7. With `--thousands`, each type gives a number with commas the same verdict as that number without
   them, however long it is. Without it, no cell with a comma is a number, and the option costs no
   time.
8. Whatever the encoding, files are only read together if their columns' names have the same bytes,
   once quotes and spaces are gone, and `--null` matches just the cells that have its bytes.
9. A report never mixes two states of a file, or two files that had one name.
10. Memory stays in proportion to the different identifiers, however they're written and however
    often they repeat.
11. A long cell costs about its own time, however many rows there are.
12. Whatever my cells and names hold, `--sql` prints one valid statement, whose table loses nothing.
    A numeric column keeps my promise for every row, is an integer only if every value is written as
    one, and never drops leading zeros or makes two named identifiers equal.
13. `--sql` takes about the time of `--no-ids`, and costs the report no time. Its memory doesn't
    grow with the rows, even with `--id`, except that a very wide table's grows with its first rows.

## Other rules

### Reading
- A number has an optional sign, digits with an optional point, and an optional exponent. `NaN`,
  `inf` and `$5` aren't numbers, and nor is one whose exponent has over 18 significant digits.
- Spaces around a cell or a column's name are ignored, in a file and in an option. But a quoted cell
  can't have any outside its quotes.
- Blank lines are skipped, but in a file with one column they're missing values.
- A header that has a number for a name gets a warning, in case it's really data. With
  `--thousands`, that includes `1,000`.
- A malformed row, an empty file or a file with other columns or too many stops the run with no
  report. `--changes` prints as it reads, so it may have listed earlier rows by then.
- A file that's replaced during a run, as by `mv`, is read to its end as it was when it was opened.
- A name is shown with U+FFFD for bytes that aren't UTF-8, and in the report for control characters
  too. `-c` and `--id` take either form, and pick every column that's shown that way.
- `--id` doesn't bring back a column that `-c` leaves out.

### Choosing a type
- Types are judged by values, however those are written. So leading zeros reject no type, though the
  report warns of them.
- A cell that isn't a number rejects every type. A column with no numbers gets one line for them
  all.
- A missing value rejects no type, so an empty column gets the smallest candidate.
- Among types of one size, the first named by `-t` wins, or else int, uint, decimal and then float.
  Candidates that come to the same type for a column are shown once, in the earliest of their
  places.
- A decimal takes 4 bytes for up to 9 digits, 8 for 18, 16 for 38 and 32 for 76.
- If no scale holds a column's numbers, a decimal is shown with the largest scale that leaves room
  for the biggest of them, or else 0.
- Integers and decimals round a half away from zero.

### Identifiers
- In a column that `--id` names, two numbers are one identifier only if they're written alike, once
  quotes and spaces are gone. So `-0` and `0` differ, as do `12e3` and `12E3`, and `1,000` and
  `1000`. Each is shown as it was written.
- In any other column, an identifier is shown as its value after any leading zeros, so `07e2` is
  shown as `0700`, and `1,000` as `1000`. There, `-0` and `0` are one identifier.
- Identifiers are ordered by value, then by fewest leading zeros, and then by first row. A missing
  value isn't one, and nor is a cell that isn't a number.
- A value that's out of range isn't stored, so it merges with nothing, even in a float.

### Showing rows and values
- A row is named by the line on which it begins, and an identifier by its first row.
- A rejecting row and the `value` in `--changes` show a cell with its commas. What a type holds or
  prints has none.
- The report shows a value of over 64 bytes without its middle. The listings show every digit.
- In the report and in a comment of `--sql`, a file's name has U+FFFD for each character that's
  unsafe to print.

### With `--sql`
- In a column that `--id` doesn't name, a plus is dropped with no comment.
- With `--room`, `0` has no whole digit, like 0.5.
- `-t float` with `--room` isn't refused. Each column of numbers is then text, with `no type fits`.
- In a name, the control characters are U+0000 to U+001F and U+007F to U+009F. Bytes that aren't
  UTF-8 become U+FFFD before the name is measured. Spaces around a table's name are kept.
- A name gets `_N` just once, even if it's both taken and one of PostgreSQL's own.
- A name or too many columns is refused as soon as the first row is read, so a malformed row further
  down isn't reported.
