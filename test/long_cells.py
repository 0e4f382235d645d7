#!/usr/bin/env python3
"""Checks that a long cell costs about its own time, whatever rows it's among.

It counts processor time, which other work on the machine hardly changes. Going through the cell
once for each row would take many times what's allowed.
"""
import itertools
import os
import random
import resource
import subprocess

rng = random.Random(1)
COUNT, LENGTH = 50_000, 3_000_000

# Each makes a cell from a run of digits. Some sort below the rows, some among them and some above.
CELLS = {
    "whole": lambda size: "7" * size,
    "negative": lambda size: "-" + "7" * size,
    "fraction": lambda size: "40000." + "7" * size,
    "tiny": lambda size: "0." + "0" * size + "7",
    "padded": lambda size: "0" * size + "40000",
    "trailing zeros": lambda size: "40000." + "0" * size,
    "text": lambda size: "7" * size + "x",
}

ROWS = {
    "rising": [str(n) for n in range(COUNT)],
    "scattered": [str(rng.randrange(-(10**20), 10**20)) for _ in range(COUNT)],
    "fractions": [f"{rng.uniform(-COUNT, COUNT):.3f}" for _ in range(COUNT)],
    "wide": [str(7 * 10**30 + rng.randrange(10**6)) for _ in range(COUNT)],
    "repeated": ["40000", "1e30"] * (COUNT // 2),
}

COMMANDS = [[], ["--id", "x"], ["--merges", "float32"], ["--changes", "int32"], ["--sql", "duckdb"]]


def seconds(command, cells):
    with open("cells.csv", "w") as file:
        file.write("\n".join(["x", *cells]))
    before = resource.getrusage(resource.RUSAGE_CHILDREN).ru_utime
    subprocess.run(
        [os.environ["PROGRAM"], *command, "cells.csv"], env={**os.environ, "STET_CORES": "1"},
        stdout=subprocess.DEVNULL, check=True, timeout=60,
    )
    return resource.getrusage(resource.RUSAGE_CHILDREN).ru_utime - before


def test_each_kind_of_cell_among_each_kind_of_row():
    for command, (kind, cell) in itertools.product(COMMANDS, CELLS.items()):
        own = seconds(command, [cell(LENGTH)])
        for name, rows in ROWS.items():
            at = rng.choice([0, COUNT // 2, COUNT])
            short = seconds(command, [*rows[:at], cell(40), *rows[at:]])
            long = seconds(command, [*rows[:at], cell(LENGTH), *rows[at:]])
            assert long < 3 * (own + short) + 1, (command, kind, name, at, own, short, long)


def test_a_million_digits_among_millions_of_identifiers():
    # Each identifier is compared with the long number, which mustn't cost its length each time.
    ids = "".join(f"{n}\n" for n in range(1, 4_000_001))
    report = subprocess.check_output(
        [os.environ["PROGRAM"]], env={**os.environ, "STET_CORES": "4"},
        input=f"id\n{'7' * 1_000_000}\n{ids}", text=True, timeout=60,
    )
    assert "  different identifiers: 4,000,001" in report.splitlines(), report


test_each_kind_of_cell_among_each_kind_of_row()
test_a_million_digits_among_millions_of_identifiers()
