# Reviews

## 2027-01-08, at d4af2be

### What was tried
- The report, both listings and `--sql` were compared with a new model in Python's fractions, on
  3,100 small tables and 310 large ones (without `--changes`). These mixed every way of writing a
  number with `--thousands`, `--id`, `--null`, `--room`, each separator, CR LF, blank lines, several
  files and quoted cells that look like rows. No answer differed.
- Nor did any for 310 columns of up to a few million identifiers that rise, fall and repeat, read
  from a file, 70 files or a pipe, or for 3,000 values of 999 to 3,000 digits beside a float's tie.
- Files were cut short, added to, edited, replaced and removed during a run, reached through a link
  and named twice. The program read its own listing. All of that went as NOTES.md says.
- No PostgreSQL or DuckDB was run.

### Bugs
**1. Files with different columns are read as one table, if their names aren't UTF-8.** These two
are in Windows-1251, as older exports often are. One has the columns `Цена,Срок` (price, term), and
the other has `Срок,Цена`.

    printf '\xd6\xe5\xed\xe0,\xd1\xf0\xee\xea\n19.99,30\n' > a.csv
    printf '\xd1\xf0\xee\xea,\xd6\xe5\xed\xe0\n60,5.25\n' > b.csv
    tmp/main a.csv b.csv

- Right: exit code 1 and `b.csv: its columns differ from a.csv's`, as for the same files in UTF-8.
  NOTES.md says that a file with other columns stops the run with no report.
- Seen: exit code 0, no warning, and a report that mixes prices with terms. The terms are 30 and 60,
  which int8 holds, but that column gets `use float16`, and int8 is rejected by
  `b.csv:2: 5.25 comes back as 5`, which is a price. `--sql` and `--changes` accept the files too.

**2. One very long number among many identifiers takes minutes.** This file has 32 MB.

    (echo id; head -c 1000000 /dev/zero | tr '\0' 7; echo; seq 4000000) > long.csv
    tmp/main long.csv

- Right: the report in about a second. The spec allows any number of digits. It takes 0.4 s if that
  one cell has 30 digits, and 0.03 s with `--no-ids`.
- Seen: the report after 168 s. The time grows with that cell's length times the count of rows. A
  cell of 32,767 digits among 20 million identifiers took 22 s.

**3. The widest table takes over three times the memory that README.md gives.** The input has
100,000 columns, and each cell is Python's `randrange(10**randint(1, 9)) / 10**randint(0, 4)`. There
are 60 different rows, which repeat. It was run on four cores.

- Right: "about 1 GB", and with `--sql`, "memory doesn't grow with the rows" (also rule 13).
- Seen: `--sql duckdb` peaked at 0.5 GB for 2 rows, 2.0 GB for 60, 3.2 GB for 600 and 3.5 GB for
  2,400. The report took 3.1 GB for 600 rows, and 1.7 GB even with `-c` naming one column.

### For the owner to decide
Each of these follows the present rules, but can give a wrong type with exit code 0.
- **Input that's cut short in its last cell gets no warning,** since a last row needs no line end.
  `printf 'a\n100\n70000\n' | head -c 8 | tmp/main --sql duckdb` gives `tinyint`. Should a missing
  line end get a warning?
- **An edit that puts the file's time back is missed,** as README.md says. During a run on a column
  of 1s that ended in `x`, the first and last cells were swapped and the time was restored. `--sql`
  gave `tinyint`, which fits neither state of the file. Is that an acceptable exception to rule 8?
- **Unquoted amounts can pass for two columns.** With `--no-header --thousands`, the lines
  `1,234.50` and `2,345.00` get `tinyint` and `numeric(9,1)`. The ticket asks for rows to be split
  that way. Should it warn?
- **Without `--id`, `--sql` drops a plus with no comment.** The phone numbers `+4420` and `4420` get
  `numeric(9,0)`, which makes them equal. Leading zeros would have made the column text.
