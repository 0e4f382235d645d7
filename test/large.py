#!/usr/bin/env python3
"""Runs the built program on many rows, on a huge value and on many columns."""
import os
import random
import subprocess

PROGRAM = os.environ["PROGRAM"]

# These make dozens of batches. Each row takes two lines, so row n begins on line 2n + 2. The ids
# rise, until the last row repeats one.
COUNT = 2_000_000
ROWS = "id,note,size\n" + "".join(f'{16_000_000 + n},"a\n,b",{n % 100}\n' for n in range(COUNT))
ROWS += "16777217,,0.001"


def lines_of(output):
    """Leaves out the spaces that align a table."""
    return [" ".join(line.split()) for line in output.splitlines()]


def run(text, *arguments, cores=4):
    ran = subprocess.run(
        [PROGRAM, *arguments], env={**os.environ, "STET_CORES": str(cores)},
        input=text, stdout=subprocess.PIPE, text=True, check=True, timeout=60,
    )
    return lines_of(ran.stdout)


def run_on_file(text):
    """A file is read in pieces by all the cores at once, and a pipe is read in order."""
    with open("rows.csv", "w") as file:
        file.write(text)
    return run("", "rows.csv")


def expect(lines, *wanted):
    for line in wanted:
        assert line in lines, "\n".join([f"expected: {line}", *lines])


def test_the_report_counts_every_row():
    report = run(ROWS)
    expect(
        report,
        "id: use int32",
        "float32 4 1,388,608 0 611,393 line 1554436: 16777217 comes back as 16777216",
        "different identifiers: 2,000,000",
        "in float32: 917,087 merge into 305,696, as 16777216 (line 1554434) and 16777217"
        " (line 1554436) both become 16777216",
        "size: use decimal(9,3)",
        "int8 1 2,000,000 0 1 line 4000002: 0.001 comes back as 0",
    )
    assert sum(line.startswith("different identifiers") for line in report) == 1


def test_the_report_is_the_same_however_the_rows_are_read():
    report = run(ROWS)
    assert run(ROWS, cores=1) == report

    # In a file, the ids that rise are forgotten, and the last row has them read again.
    assert run_on_file(ROWS) == report
    with open("rows.csv") as file:
        assert lines_of(subprocess.check_output([PROGRAM], stdin=file, text=True)) == report


def test_filters_that_the_cores_share_lose_no_identifier():
    # These columns need a bitmap, each width of table, and no filter.
    rng = random.Random(1)
    pools = [[rng.randrange(10**digits) for _ in range(50_000)] for digits in (5, 8, 15, 20, 24)]
    drawn = [rng.choices(pool, k=400_000) for pool in pools] + [rng.sample(range(10**9), 400_000)]
    drawn.append([2**60 + 100 * n for n in range(400_000)])
    text = "a,b,c,d,e,f,g\n" + "".join(",".join(map(str, row)) + "\n" for row in zip(*drawn))
    shared = run_on_file(text)
    assert shared == run(text, cores=1)
    counts = [line.split()[2].rstrip(",") for line in shared if line.startswith("different")]
    assert counts == [f"{len(set(column)):,}" for column in drawn], counts


def test_sql_heeds_the_last_row():
    table = run(ROWS, "--sql", "postgres", "--id", "id", "--id", "size")
    assert table[1:-1] == [
        '"id" integer NOT NULL,',
        '"note" text, -- line 2 isn\'t a number',
        '"size" text NOT NULL -- line 4000002 isn\'t a plain integer',
    ], table


def test_changes_are_listed_in_the_order_of_the_rows():
    listed = run(ROWS, "--changes", "float32", "-c", "id")[1:]
    changed = [int(row.split(",")[2]) for row in listed]
    assert changed == [2 * n + 2 for n in range(777_217, COUNT, 2)] + [2 * COUNT + 2]


def test_the_last_digit_of_a_huge_value_counts():
    zeros = "0" * 20_000_000
    expect(
        run(f"same,differs\n1,1\n1.{zeros},1.{zeros}1\n", "--id", "differs"),
        "same: use int8",
        "differs: no candidate fits",
        "different identifiers: 2",
    )


def test_each_column_of_a_wide_table_gets_its_own_type():
    row = ",".join(str(n) for n in range(1, 5001)) + "\n"
    expect(run(row * 200, "--no-header"), "255: use uint8", "5000: use int16")


def test_the_most_columns_are_accepted():
    row = ",".join(["1"] * 99_999 + ["300"]) + "\n"
    expect(run(row * 2, "--no-header", "-c", "100000"), "100000: use int16")


def test_sql_defines_each_databases_widest_table():
    # The columns all have one name, and so each gets its place.
    for database, width in [("postgres", 1600), ("duckdb", 100_000)]:
        table = run(",".join(["a"] * width) + "\n" + ",".join(["300"] * width), "--sql", database)
        assert len(table) == width + 2 and table[-2] == f'"a_{width}" smallint NOT NULL', table[-2:]


def test_a_first_row_with_too_many_cells_is_refused_long_before_its_end():
    for top, cell in [(b"", b","), (b"\n" * 700_000, b"12345,"), (b"", b'"1,\n",')]:
        process = subprocess.Popen(
            [PROGRAM], bufsize=0,
            stdin=subprocess.PIPE, stdout=subprocess.PIPE, stderr=subprocess.PIPE,
        )
        try:
            process.stdin.write(top)
            for _ in range(500):
                process.stdin.write(cell * 10_000)
        except BrokenPipeError:
            output, error = process.communicate()
            assert (process.returncode, output) == (1, b"") and b"too many columns" in error, error
        else:
            process.kill()
            raise AssertionError(f"it read five million cells of {cell}")


for name, test in list(globals().items()):
    if name.startswith("test_"):
        test()
