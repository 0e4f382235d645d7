# Reviews

## 2027-01-08, at d4af2be

### What was tried
- The report, both listings and `--sql` were compared with a new model in Python's fractions, on
  3,100 small tables and 310 large ones (without `--changes`). These mixed every way of writing a
  number with `--thousands`, `--id`, `--null`, `--room`, each separator, CR LF, blank lines, several
  files and quoted cells that look like rows. No answer differed.
- Nor did any for 310 columns of up to a few million identifiers that rise, fall and repeat, read
  from a file, 70 files or a pipe, or for 3,000 values of 999 to 3,000 digits beside a float's tie.
- Files were cut short, added to, edited, replaced and removed during a run, reached through a link
  and named twice. The program read its own listing. All of that went as NOTES.md says.
- No PostgreSQL or DuckDB was run.

### Bugs
**1. Files with different columns are read as one table, if their names aren't UTF-8.** These two
are in Windows-1251, as older exports often are. One has the columns `Цена,Срок` (price, term), and
the other has `Срок,Цена`.

    printf '\xd6\xe5\xed\xe0,\xd1\xf0\xee\xea\n19.99,30\n' > a.csv
    printf '\xd1\xf0\xee\xea,\xd6\xe5\xed\xe0\n60,5.25\n' > b.csv
    tmp/main a.csv b.csv

- Right: exit code 1 and `b.csv: its columns differ from a.csv's`, as for the same files in UTF-8.
  NOTES.md says that a file with other columns stops the run with no report.
- Seen: exit code 0, no warning, and a report that mixes prices with terms. The terms are 30 and 60,
  which int8 holds, but that column gets `use float16`, and int8 is rejected by
  `b.csv:2: 5.25 comes back as 5`, which is a price. `--sql` and `--changes` accept the files too.

**2. One very long number among many identifiers takes minutes.** This file has 32 MB.

    (echo id; head -c 1000000 /dev/zero | tr '\0' 7; echo; seq 4000000) > long.csv
    tmp/main long.csv

- Right: the report in about a second. The spec allows any number of digits. It takes 0.4 s if that
  one cell has 30 digits, and 0.03 s with `--no-ids`.
- Seen: the report after 168 s. The time grows with that cell's length times the count of rows. A
  cell of 32,767 digits among 20 million identifiers took 22 s.

**3. The widest table takes over three times the memory that README.md gives.** The input has
100,000 columns, and each cell is Python's `randrange(10**randint(1, 9)) / 10**randint(0, 4)`. There
are 60 different rows, which repeat. It was run on four cores.

- Right: "about 1 GB", and with `--sql`, "memory doesn't grow with the rows" (also rule 13).
- Seen: `--sql duckdb` peaked at 0.5 GB for 2 rows, 2.0 GB for 60, 3.2 GB for 600 and 3.5 GB for
  2,400. The report took 3.1 GB for 600 rows, and 1.7 GB even with `-c` naming one column.

### For the owner to decide
Each of these follows the present rules, but can give a wrong type with exit code 0.
- **Input that's cut short in its last cell gets no warning,** since a last row needs no line end.
  `printf 'a\n100\n70000\n' | head -c 8 | tmp/main --sql duckdb` gives `tinyint`. Should a missing
  line end get a warning?
- **An edit that puts the file's time back is missed,** as README.md says. During a run on a column
  of 1s that ended in `x`, the first and last cells were swapped and the time was restored. `--sql`
  gave `tinyint`, which fits neither state of the file. Is that an acceptable exception to rule 8?
- **Unquoted amounts can pass for two columns.** With `--no-header --thousands`, the lines
  `1,234.50` and `2,345.00` get `tinyint` and `numeric(9,1)`. The ticket asks for rows to be split
  that way. Should it warn?
- **Without `--id`, `--sql` drops a plus with no comment.** The phone numbers `+4420` and `4420` get
  `numeric(9,0)`, which makes them equal. Leading zeros would have made the column text.

## 2027-01-08, second review, at 1abab90
The code is the same as in the first review, so its bugs are still open, and aren't repeated here.

### What was tried
- 5,200 files with arbitrary bytes in their cells, cells of many lines and up to 9,000 columns were
  compared with a new CSV reader in Python, as a file, through a pipe and with `--changes`. About
  2,000 were malformed, and 200 were large enough to be read in pieces. The counts, the first row
  that int16 rejects and each error's line all agreed.
- The vector code and the plain path gave the same output for 110 million values at and beside
  floats' ties and powers of two. 8 million of those ran with only AVX2, under valgrind.
  test/oracle.py passes that way too, and on one core.
- 4.4 billion rows, a 5 GB file of identifiers that had to be read twice, 60,000 files, a 200 MB
  cell and a stray quote in 1 GB all worked. So did pipes that stall for over five minutes,
  non-blocking pipes, a socket, a named pipe, a stop and continue, and a full or closed output.
- Columns of 128-bit and 256-bit identifiers, tiny floats and huge exponents were timed. None took
  over 6 s for 2 million rows.
- Again, no PostgreSQL or DuckDB was run.

### Bugs
None of these recommends a type that would damage a value.

**4. `--null` silently matches nothing if its text isn't UTF-8.** In Windows-1252, the dash that
often marks a missing amount is the byte 0x97.

    printf 'price\n19.99\n\x97\n' > dash.csv
    tmp/main --sql postgres --null $'\x97' dash.csv

- Right: `"price" numeric(9,2)`, as for the same file and option in UTF-8. The option has exactly
  the cell's bytes, and NOTES.md says that `--null` matches a cell's text.
- Seen: exit code 0, and `"price" text NOT NULL -- line 3 isn't a number`. The report says
  `no candidate fits` and `missing: 0`. Giving the dash in UTF-8, or the U+FFFD that the report
  shows for it, doesn't match either.
- `-c` and `--id` miss such a name too, but they say so. With the header `Gr\xf6\xdfe`,
  `-c $'Gr\xf6\xdfe'` exits with 2 and `there's no column named Gr\x{f6}\x{df}e`.

**5. One identifier that repeats can take 450 MB.** This file has 1.2 GB, and was run on four cores.

    (echo rate; yes 0.5 | head -n 300000000) > rate.csv
    tmp/main --merges float32 rate.csv

- Right: a few MB. By rule 9, memory stays in proportion to the different identifiers, "however
  they're written and however often they repeat". It takes 4 MB with `--id rate`, and 8 MB if the
  value is `500`.
- Seen: 33 MB for a million rows, 96 MB for 30 million, 235 MB for 100 million and 450 MB for 300
  million, where it levels off. With `.5`, 300 million rows took 635 MB. The plain report does it
  too: 100 million rows of `1e30` took 450 MB.

**6. The listings name a file that doesn't exist, if its name isn't UTF-8.**

    printf 'a\n300\n0300\n' > $'M\xe4rz.csv'
    tmp/main --changes int8 M*rz.csv

- Right: the name's own bytes in the `file` column, or else U+FFFD for the odd one, as in the
  comments of `--sql` and for a cell in the same listing.
- Seen: the byte 0xE4 comes out as the private-use character U+10FEE4 (`f4 8f bb a4`). `--merges`
  does the same.

### For the owner to decide
Each of these exits with 0 and gives no warning.
- **Plain whole numbers can get a float that prints them as other numbers.** The sizes `8589934592`
  and `17179869184` get `use float32`, and `real` with `--sql postgres`. They're held exactly, as
  promised, but print as 8589935000 and 17179870000. The report counts them as exact, and only
  `--changes` or `-p prints` shows it. Should the report and `--sql` say so?
- **Two stray quotes hide the rows between them.** Tab-separated exports often have no quoting, and
  a cell may be a ditto mark or begin with a quote. This gives `n` a `tinyint`, though line 4 has
  70000. Should there be a way to turn quoting off?

      printf 'n\tnote\n1\tbolt\n2\t"\n70000\t"\n3\tnut\n' | tmp/main -s tab --sql duckdb

- **A file that's still growing can get an answer,** though NOTES.md says that it "gets none". That
  only holds if a write falls within the run. A file that gained a row every 0.1 s got `tinyint`,
  and needed `integer` once it was finished. Should NOTES.md promise less?
- **In a file with one column, a blank first line is taken for the header.** So
  `printf '\nprice\n1\n2\n' | tmp/main --sql duckdb` gives `"column_1" text`, because `price` isn't
  a number. With two columns, the blank line is skipped. Should it be here?
