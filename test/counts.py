#!/usr/bin/env python3
"""Checks the report's counts, which come from vector code, against the listings, which don't.

The listings judge each cell on the slow path, and --merges visits every identifier in turn.
"""
import collections
import math
import os
import random
import re
import struct
import subprocess
import sys
from decimal import Decimal

rng = random.Random(int(sys.argv[1]) if len(sys.argv) > 1 else 1)
TYPES = ["float16", "float32", "float64", "int16", "int64", "uint64", "decimal(18,7)"]


def run(*arguments):
    command = [os.environ["PROGRAM"], *arguments, "cells.csv"]
    return subprocess.run(command, stdout=subprocess.PIPE, text=True, check=True).stdout


def near_float(code, digits, low, high):
    """A float, or a midpoint of two, cut to about the most digits that its format prints."""
    value = 2.0 ** rng.randint(low, high) * rng.choice([rng.uniform(1, 2), 1.001, 1, 0.9999999])
    held = Decimal(struct.unpack(code, struct.pack(code, value))[0])
    bit = Decimal(2) ** (math.frexp(held)[1] - {"e": 11, "f": 24, "d": 53}[code])
    rounded = Decimal(f"{held + rng.choice([0, bit / 2]):.{rng.choice(digits) - 1}e}")
    return rounded + rng.choice([0, 0, 1, -1]) * Decimal(1).scaleb(rounded.as_tuple().exponent)


def near_power(most_bits):
    bits = rng.randint(1, most_bits)
    step = 2 ** max(bits - rng.choice([11, 12, 24, 25, 53, 54, 99]), 0)
    return Decimal(2**bits + step * rng.randint(-40, 40) + rng.randint(-1, 1))


# Each column is drawn to reach one of the kernels.
COLUMNS = {
    "half": lambda: f"{near_float('e', [3, 4, 5], -15, 14):f}",
    "single": lambda: f"{near_float('f', [7, 8, 9], -30, 29):f}",
    "double": lambda: f"{near_float('d', [16, 17], -18, 76):f}",
    "padded": lambda: f"{near_float('f', [4, 5, 8, 9], -8, 40):.{rng.randint(6, 12)}f}",
    "binary": lambda: f"{Decimal(rng.getrandbits(rng.randint(1, 56))) / 2 ** rng.randint(0, 9):f}",
    "short": lambda: f"{near_power(29):0{rng.choice([1, 1, 6])}f}",
    "long": lambda: f"{near_power(75):f}",
    "whole_double": lambda: f"{near_float('d', [16, 17], 54, 75):.0f}",
}

ROWS = 40_000
with open("cells.csv", "w") as file:
    print(",".join(COLUMNS), file=file)
    for _ in range(ROWS):
        cells = [cell().lstrip("-") for cell in COLUMNS.values()]
        print(",".join(rng.choice(["", "-"]) + cell for cell in cells), file=file)

for storage in TYPES:
    changed = collections.Counter(
        (row[0], "prints_back" if row[4] == "prints_back" else "damaged")
        for row in (line.split(",") for line in run("--changes", storage).splitlines()[1:])
        if row[4] != "misprinted"
    )
    for section in run("-t", storage).split("\n\n")[1:]:
        name = section.split(":")[0]
        cells = next(row for row in map(str.split, section.splitlines()) if row[0] == storage)
        counts = [int(cell.replace(",", "")) for cell in cells[2:5]]
        wrong = [changed[name, "prints_back"], changed[name, "damaged"]]
        assert counts == [ROWS - sum(wrong), *wrong], (storage, name, counts, wrong)

    # Only --id tells -0 from 0.
    for name in ("short", "long"):
        for chosen in (["-c", name], ["-c", name, "--id", name]):
            listed = run("--merges", storage, *chosen).splitlines()[1:]
            sets = [line.split(",")[4] for line in listed]
            expected = [f"{len(sets):,} merge into {len(set(sets)):,}"] if sets else []
            found = re.findall(r"[\d,]+ merge into [\d,]*\d", run("-t", storage, *chosen))
            assert found == expected, (storage, chosen)
