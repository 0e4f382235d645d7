#!/usr/bin/env python3
"""Checks that --thousands judges a file as the built program judges it without its commas.

Python writes the commas, and a regular expression says which cells are numbers.
"""
import csv
import io
import itertools
import os
import random
import re
import subprocess

rng = random.Random(1)
GROUPED = re.compile(r"[-+]?[1-9]\d{0,2}(,\d{3})+(\.\d*)?([eE][-+]?\d+)?")


def run(rows, *arguments):
    with open("rows.csv", "w") as file:
        csv.writer(file, lineterminator="\n").writerows(rows)
    return subprocess.check_output([os.environ["PROGRAM"], *arguments, "rows.csv"], text=True)


def without_commas(rows):
    return [[cell.replace(",", "") for cell in row] for row in rows]


def listed(rows, *arguments):
    return list(csv.reader(io.StringIO(run(rows, *arguments))))[1:]


def amount(digits):
    whole = rng.randrange(10 ** rng.randint(1, digits))
    return f"{rng.choice(['', '-', '+'])}{whole:,}{rng.choice(['', '.', '.50', '.1', 'e2', 'E-3'])}"


# The file is read in pieces. Its ids rise until the last, so the rows are read a second time.
rows = [("id", "amount", "wide", "rare")]
rows += [
    (f"{16_700_000 + n:,}", amount(7), amount(36), "70,001" if n == 99_999 else str(n % 100))
    for n in range(150_000)
]
rows.append(("16,700,001", "", "", ""))
ungrouped = without_commas(rows)
for promise in ("exact", "prints"):
    report = run(rows, "--thousands", "-p", promise)
    assert "line 100001: 70,001 is out of range" in report, report
    assert report.replace(",", "") == run(ungrouped, "-p", promise).replace(",", ""), report

for storage in ("int32", "decimal(18,1)", "float32"):
    expected = listed(ungrouped[:20_000], "--changes", storage)
    for change in expected:
        change[3] = rows[int(change[2]) - 1][rows[0].index(change[0])]
    assert expected and listed(rows[:20_000], "--thousands", "--changes", storage) == expected

merged = run(rows, "--thousands", "--merges", "float32")
assert merged.count("\n") > 1000 and merged == run(ungrouped, "--merges", "float32")

# Every short cell that has a comma, with a sign before some. Nine bytes can hold two groups.
cells = [
    rng.choice(["", "-", "+"]) + "".join(characters)
    for size in range(1, 10)
    for characters in itertools.product("01,.e" if size < 9 else "01,", repeat=size)
    if "," in characters
]
changes = listed([["n"]] + [[cell] for cell in cells], "--thousands", "--changes", "int128")
refused = [change[3] for change in changes if change[4] == "not_a_number"]
assert refused == [cell for cell in cells if not GROUPED.fullmatch(cell)]

huge = "1" + ",000" * 5_000_000
rows = [("one", "above", "broken"), (f"{huge}e-15000000", f"{huge},001e-15000003", f"{huge},00")]
report = run(rows, "--thousands", "-t", "int8", "--id", "one")
for wanted in ("one: use int8", "identifiers: 1", "comes back as 1", ",00\" isn't a number"):
    assert wanted in report, report
