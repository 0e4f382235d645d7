#!/usr/bin/env python3
"""Works out the report on some large files in Python's fractions, and compares the built program's.

It does the same for the table that --sql defines.

It shares no code with the program, and keeps every row. The files are large enough to be read in
pieces, and their columns take each way of keeping identifiers.
"""
import collections
import functools
import itertools
import math
import os
import random
import re
import subprocess
import sys
from fractions import Fraction

rng = random.Random(int(sys.argv[1]) if len(sys.argv) > 1 else 1)
FLOATS = {"float16": (11, -24, 16), "float32": (24, -149, 128), "float64": (53, -1074, 1024)}
ROWS = 90_000


def to_float(value, name):
    precision, least, most = FLOATS[name]
    width = value.numerator.bit_length() - value.denominator.bit_length()
    width += abs(value) >= Fraction(2) ** width
    unit = Fraction(2) ** max(width - precision, least)
    nearest = round(value / unit) * unit
    return nearest if abs(nearest) < 2**most else None


def whole_to_float(value, name):
    """The same, but quick."""
    precision, _, most = FLOATS[name]
    unit = 1 << max(value.bit_length() - precision, 0)
    units, rest = divmod(value, unit)
    nearest = unit * (units + (2 * rest + units % 2 > unit))
    return nearest if abs(nearest) < 2**most else None


def shortest(held, name):
    for exponent in itertools.count(len(str(int(abs(held)))), -1):
        unit = Fraction(10) ** exponent
        for units in (round(held / unit), held // unit, held // unit + 1):
            if to_float(units * unit, name) == held:
                return units * unit


def holds(name, value):
    """For an integer or a decimal type."""
    if name.startswith("decimal"):
        precision, scale = map(int, re.findall(r"\d+", name))
        return (value * 10**scale).denominator == 1 and abs(value) < 10 ** (precision - scale)
    bits = int(name.lstrip("uint"))
    least = 0 if name.startswith("u") else -(2 ** (bits - 1))
    return value.denominator == 1 and least <= value < least + 2**bits


@functools.cache
def verdict(name, cell):
    """Whether it's held exactly, and whether it prints back."""
    if cell == "n/a":
        return False, False
    value = Fraction(cell)
    if name not in FLOATS:
        return holds(name, value), holds(name, value)
    held = to_float(value, name)
    return held == value, held is not None and shortest(held, name) == value


def rising(first, step):
    gaps = rng.choices(range(step), k=ROWS - 1)
    return [str(n) for n in itertools.accumulate(gaps, initial=first)]


def with_odd_rows(cells, *odd):
    for cell in odd:
        cells[rng.randrange(ROWS // 10, ROWS)] = cell
    return cells


def drawn(low, high, count):
    return rng.choices([str(rng.randrange(low, high)) for _ in range(count)], k=ROWS)


def decimals(most_digits):
    pool = []
    for _ in range(300):
        digits = str(rng.randrange(10 ** rng.randint(1, most_digits)))
        point = rng.randint(0, len(digits))
        pool.append(f"{rng.choice(['', '-'])}{digits[:point]}.{digits[point:]}0")
    return rng.choices(pool, k=ROWS)


IDENTIFIERS = {
    "rising": rising(2**24 - 50_000, 3),
    "falls_once": with_odd_rows(rising(2**53 - 50_000, 4), str(2**53 + 1001)),
    "rises_twice": rising(-70_000, 5)[::2] + rising(-60_000, 5)[::2],
    "padded_once": with_odd_rows(rising(1000, 3), "02049"),
    "close": [cell.zfill(rng.choice([1, 6])) for cell in drawn(0, 30_000, 20_000)],
    "one_word": drawn(2**24, 9 * 10**7, 30_000),
    "two_words": drawn(-(10**11), 10**11, 30_000),
    "three_words": drawn(2**66, 2**66 + 10**9, 30_000),
    "widest": with_odd_rows(drawn(10**23, 10**23 + 10**12, 30_000), "1" + "0" * 30, "7", "7.0"),
    "signed_once": with_odd_rows(rising(1000, 3), "+2049", "2049.", "+2049", "2049.0", "+2049"),
    "minus_zero": with_odd_rows(drawn(-3000, 3000, 30_000), "-0", "-00", "0"),
    "spelled": [
        rng.choice(["", "+"]) + cell + rng.choice(["", ".", ".0", "e0", "E0"])
        for cell in drawn(0, 5000, 5000)
    ],
}

# Each odd cell is the first that breaks some type.
VALUES = {
    "late": with_odd_rows(
        drawn(0, 128, 99), "128", "-1", "2049", "65536", "16777217", "1e19", "1e40"
    ),
    "fractions": with_odd_rows(drawn(0, 99, 99), "0.5", "0.1", "0.1234567", "0.30000000000000004"),
    "long": with_odd_rows(drawn(0, 99, 99), "1." + "0" * 30 + "412345678", "n/a", "", " 7 "),
    "halves": with_odd_rows(drawn(0, 2048, 99), "0.5", "65504", "4112", "300.25"),
    "sizes": with_odd_rows(drawn(0, 2**24, 99), "10000000000", "8589934592", "-17179869184"),
    "short_decimals": decimals(8),
    "long_decimals": decimals(22),
}

# Some rows take two lines, and some are followed by a blank one.
COLUMNS = {**IDENTIFIERS, **VALUES}
FILES = {"a.csv": range(0, 50_000), "b.csv": range(50_000, 50_100), "c.csv": range(50_100, ROWS)}
places = []
for file_name, rows in FILES.items():
    with open(file_name, "w") as file:
        file.write(",".join(COLUMNS) + ",note\n")
        line = 2
        for row in rows:
            ending = rng.choices(["\n", '"a\nb"\n', "\n\n"], [5000, 50, 1])[0]
            file.write(",".join(cells[row] for cells in COLUMNS.values()) + "," + ending)
            places.append(f"{file_name}:{line}")
            line += ending.count("\n")


def sections(*arguments):
    command = [os.environ["PROGRAM"], *arguments, *FILES]
    report = subprocess.run(command, stdout=subprocess.PIPE, text=True, check=True).stdout
    return {section.split(":")[0]: section for section in report.split("\n\n")}


def first_rows(cells):
    return {cell: row for row, cell in reversed(list(enumerate(cells)))}


def first_misprinted(name, cells):
    rows = (row for row, cell in enumerate(cells) if cell and not verdict(name, cell)[1])
    return next(rows, None)


def check_types(section, cells, promise):
    cells = [cell.strip() for cell in cells]
    counts, firsts = collections.Counter(filter(None, cells)), first_rows(cells)
    table = [line.split() for line in section.splitlines() if re.match(r"  \S+ +\d+ +\d", line)]
    assert len(table) == 17, section

    fitting = []
    for name, size, *found in table:
        totals = [0, 0, 0]
        for cell, count in counts.items():
            totals[(*verdict(name, cell), True).index(True)] += count
        assert found[:3] == [f"{total:,}" for total in totals], (name, totals, section)

        breaches = [firsts[cell] for cell in counts if not verdict(name, cell)[promise == "prints"]]
        if breaches:
            cited = [found[3], found[4].strip('"')]
            assert cited == [f"{places[min(breaches)]}:", cells[min(breaches)]], (name, section)
        else:
            assert found[3] in ("recommended", "fits"), (name, section)
            fitting.append((int(size), name))

    best = min(fitting, key=lambda it: it[0], default=None)
    heading = f"use {best[1]}" if best else "no candidate fits"
    assert section.splitlines()[0].endswith(heading), section

    warning = r"^  (\S+): (\S+) is held exactly, but (\S+) prints it as (\S+)$"
    found = [(*it[:3], Fraction(it[3])) for it in re.findall(warning, section, re.MULTILINE)]
    if best and (row := first_misprinted(best[1], cells)) is not None:
        printed = shortest(Fraction(cells[row]), best[1])
        assert found == [(places[row], cells[row], best[1], printed)], section
    else:
        assert not found, section


def check_merges(section, cells, is_named):
    firsts = {}
    for row, cell in enumerate(cells):
        sign, zeros, digits = re.match(r"([-+]?)(0*)(\d+)", cell).groups()
        value = int(sign + digits)
        shown = cell if is_named else f"{'-' * (value < 0)}{zeros}{digits}"
        firsts.setdefault(shown, (value, len(zeros), row, shown))
    different = re.search(r"different identifiers: ([\d,]*\d)", section)[1]
    assert different == f"{len(firsts):,}", section

    stories = re.findall(r"    in (.*?): (.*)", section)
    for name in (*FLOATS, "int16", "uint128"):
        sets = collections.defaultdict(list)
        for value, _, row, shown in sorted(firsts.values()):
            held = whole_to_float(value, name) if name in FLOATS else value
            if held is not None and (name in FLOATS or holds(name, value)):
                sets[held].append((shown, row))

        merged = [(held, members) for held, members in sets.items() if len(members) > 1]
        expected = []
        if merged:
            held, members = merged[0]
            pair = " and ".join(f"{shown} ({places[row]})" for shown, row in members[:2])
            count = sum(len(members) for _, members in merged)
            expected = [f"{count:,} merge into {len(merged):,}, as {pair} both become {held}"]
        found = [story for names, story in stories if name in names.split(", ")]
        assert found == expected, (name, expected, section)


for promise in ("exact", "prints"):
    report = sections("--promise", promise)
    for column, cells in VALUES.items():
        check_types(report[column], cells, promise)

named = sections(*(f"--id={column}" for column in IDENTIFIERS))
for column, cells in IDENTIFIERS.items():
    check_merges(report[column], cells, is_named=False)
    check_merges(named[column], cells, is_named=True)


# Each type has its bytes, its name in SQL and its name in the report. Of one size, the first wins.
def sql_types(database, places):
    integers = ["tinyint", "smallint", "integer", "bigint", "hugeint"]
    for power, name in enumerate(integers):
        if database == "duckdb" or name in integers[1:4]:
            yield 2**power, name, f"int{8 << power}"
        if database == "duckdb":
            yield 2**power, f"u{name}", f"uint{8 << power}"
    for size, digits in [(4, 9), (8, 18), (16, 38), (32, 76)]:
        if places <= digits and (digits <= 38 or database == "postgres"):
            yield size, f"numeric({digits},{places})", f"decimal({digits},{places})"
    yield from [(4, "real", "float32"), (8, "double precision", "float64")]


@functools.cache
def facts(column):
    firsts = first_rows([cell.strip() for cell in COLUMNS[column]])
    is_complete = firsts.pop("", None) is None

    def first(test):
        return min((row for cell, row in firsts.items() if test(cell)), default=None)

    faults = {
        "isn't a number": first(lambda cell: cell == "n/a"),
        "has leading zeros": first(lambda cell: re.match(r"[-+]?0\d", cell)),
        "isn't a plain integer": first(lambda cell: cell == "-0" or not re.match(r"-?\d+$", cell)),
    }

    # The widest come first, since they're the likeliest to reject a type.
    return sorted(firsts, key=len, reverse=True), is_complete, faults


@functools.cache
def extent(column):
    """The most digits that a value needs before its point, and after it."""
    values = [Fraction(cell) for cell in facts(column)[0]]
    bottom = math.lcm(*(value.denominator for value in values))
    whole = str(int(max(map(abs, values)))).lstrip("0")
    return len(whole), next(n for n in itertools.count() if 10**n % bottom == 0)


def sql_column(column, database, promise, is_named, room):
    """Returns its type and its comment."""
    cells, _, faults = facts(column)
    for fault, row in faults.items():
        if row is not None and (is_named or "plain" not in fault):
            return "text", f" -- {places[row]} {fault}"

    whole_digits, scale = extent(column)
    largest = ["9" * (whole_digits + room)] if room else []
    for _, sql_name, name in sorted(sql_types(database, scale), key=lambda it: it[0]):
        if "int" in name and faults["isn't a plain integer"] is not None:
            continue
        if name in FLOATS and (is_named or room):
            continue
        if all(verdict(name, cell)[promise == "prints"] for cell in largest + cells):
            row = first_misprinted(name, map(str.strip, COLUMNS[column]))
            return sql_name, "" if row is None else f" -- {places[row]} prints as another number"
    return "text", " -- no type fits"


for database, (promise, is_named, room) in itertools.product(
    ["postgres", "duckdb"],
    [("exact", False, 0), ("prints", False, 0), ("prints", True, 0), ("prints", False, 3)],
):
    options = [f"--id={column}" for column in COLUMNS if is_named] + [f"--room={room}"] * (room > 0)
    command = [os.environ["PROGRAM"], "--sql", database, "-p", promise, *options, *FILES]
    lines = subprocess.check_output(command, text=True).splitlines()
    assert len(lines) == len(COLUMNS) + 3, lines
    for column, line in zip(COLUMNS, lines[1:]):
        sql_type, comment = sql_column(column, database, promise, is_named, room)
        expected = f'  "{column}" {sql_type}{" NOT NULL" * facts(column)[1]},{comment}'
        assert line == expected, (command, line, expected)
