#!/usr/bin/env python3
"""Compares the built program's listings with Python's own floats, decimals and fractions."""
import csv
import decimal
import io
import math
import os
import random
import struct
import subprocess
from collections import defaultdict
from decimal import Decimal

decimal.getcontext().prec = 3000
rng = random.Random(1)


def listing(option, storage, cells):
    ran = subprocess.run(
        [os.environ["PROGRAM"], "--no-header", option, storage],
        input="\n".join(cells), stdout=subprocess.PIPE, text=True, check=True,
    )
    return csv.DictReader(io.StringIO(ran.stdout))


# Each of these types returns what it holds and what that prints as, or None if it's out of range.
def float64(value):
    held = float(value)
    return None if math.isinf(held) else (Decimal(held), Decimal(repr(held)))


def float16(value):
    """This rounds twice, which is only safe for short values."""
    def nearest(number):
        return struct.unpack("e", struct.pack("e", number))[0] if abs(number) < 65520 else None

    if nearest(value) is None:
        return None
    held = Decimal(nearest(value))
    for length in range(1, 6):
        for rounding in (decimal.ROUND_HALF_EVEN, decimal.ROUND_UP, decimal.ROUND_DOWN):
            printed = decimal.Context(length, rounding).plus(held)
            if nearest(printed) == held:
                return held, printed


def decimal_38_9(value):
    held = value.quantize(Decimal("1e-9"), decimal.ROUND_HALF_UP)
    return (held, held) if abs(held) < 10**29 else None


def check(storage, store, cells):
    changes, first_lines = {}, defaultdict(dict)
    for line, cell in enumerate(cells, 1):
        value = Decimal(cell)
        stored = store(value)
        if stored is None:
            changes[line] = ("out_of_range",)
            continue

        held, printed = stored
        first_lines[held].setdefault(value, line)
        if held != value:
            changes[line] = ("prints_back" if printed == value else "damaged", held, printed)
        elif printed != value:
            changes[line] = ("misprinted", held, printed)

    for row in listing("--changes", storage, cells):
        numbers = [Decimal(row[name]) for name in ("held_as", "prints_as") if row[name]]
        assert changes.pop(int(row["line"]), None) == (row["verdict"], *numbers), (storage, row)
    assert not changes, (storage, "not listed", cells[min(changes) - 1])

    sets = defaultdict(list)
    for row in listing("--merges", storage, cells):
        sets[row["set"]].append(int(row["line"]))
    expected = [
        [line for _, line in sorted(lines.items())]
        for _, lines in sorted(first_lines.items()) if len(lines) > 1
    ]
    assert expected and list(sets.values()) == expected, (storage, "merges differ")


def hard_cells():
    """Floats of every size, as exports write them, and numbers at and beside their midpoints."""
    floats = [2.0**power for power in range(-1074, 1024)] + [n * 5e-324 for n in range(1, 200)]
    floats += [rng.uniform(-1, 1) * 10.0 ** rng.randint(-320, 308) for _ in range(1000)]
    floats += [rng.uniform(-1, 1) * 10.0 ** rng.randint(-12, 45) for _ in range(6000)]
    for number in floats:
        yield from (repr(number), f"{number:.15g}", f"{number:.16g}", f"{number:.17g}")
        middle = (Decimal(number) + Decimal(math.nextafter(number, 0))) / 2
        yield from (str(Decimal(number)), str(middle), str(middle.next_plus(decimal.Context(1100))))


hard = list(hard_cells())
check("float64", float64, hard)
check("decimal(38,9)", decimal_38_9, hard)

short = [f"{n}e{exponent}" for exponent in range(-11, 2) for n in range(1000, 10_000)]
check("float16", float16, short + [f"{n}e{e}" for e in range(-9, 1) for n in range(10_000, 11_000)])
