#!/usr/bin/env python3
"""Has SQLite read what --sql prints for hostile names, and compares the table that it makes.

SQLite quotes names and ends comments as the two databases do, and needs no server.
"""
import csv
import os
import random
import sqlite3
import subprocess
import sys
import unicodedata

rng = random.Random(int(sys.argv[1]) if len(sys.argv) > 1 else 1)
HIDDEN = ["tableoid", "xmin", "cmin", "xmax", "cmax", "ctid"]
PARTS = ['"', "'", "\\", ");", "--", "/*", ",", "\n", "\r", "\x1b", "\x85", "\u2028", "\udcff"]
PARTS += ["a", "A", "é", "É", "_2", "_3", "column_2", "x" * 61, "XMIN", *HIDDEN]


def any_name(parts):
    return "".join(rng.choices(parts, k=rng.choice([0, 1, 1, 1, 2, 3])))


def decoded(name):
    return name.replace("\udcff", "\ufffd")


def is_usable(name):
    return 0 < len(name.encode()) < 64 and "Cc" not in map(unicodedata.category, name)


def column_names(header, database):
    """Returns none if they're refused."""
    names = []
    for place, own in enumerate(header, 1):
        name = decoded(own).strip("\r\n")
        name = name if is_usable(name) else f"column_{place}"
        earlier = [it.encode().lower() for it in names]
        if name.encode().lower() in earlier or (database == "postgres" and name in HIDDEN):
            name += f"_{place}"
        if name.encode().lower() in earlier or not is_usable(name):
            return None
        names.append(name)
    return names


tables = 0
for _ in range(1000):
    database = rng.choice(["postgres", "duckdb"])
    parts = rng.sample(PARTS, 4)
    header = [any_name(parts + ["\0"]) for _ in range(rng.randint(2, 5))]
    table, file_name = rng.choice(["t", any_name(parts)]), "f" + any_name(parts).replace("/", "")
    with open(file_name, "w", encoding="utf-8", errors="surrogateescape", newline="") as file:
        rows = [header, ["x" + any_name(parts) for _ in header]]
        csv.writer(file, quoting=csv.QUOTE_ALL).writerows(rows)

    # With two files, each comment has a file's name.
    command = [os.environ["PROGRAM"], "--sql", database, f"--table={table}", file_name, file_name]
    ran = subprocess.run(command, capture_output=True)
    names = column_names(header, database)
    if names is None or not is_usable(decoded(table)):
        assert (ran.returncode, ran.stdout) == (2, b"") and ran.stderr, (header, ran)
        continue

    statement = ran.stdout.decode()
    assert ran.returncode == 0 and "\r" not in statement, (header, ran)
    connection = sqlite3.connect(":memory:")
    connection.execute(statement)  # This refuses a second statement.
    query = 'select name, lower(type), "notnull" from pragma_table_info(?)'
    found = connection.execute(query, [decoded(table)]).fetchall()
    assert found == [(name, "text", 1) for name in names], (header, statement)
    tables += 1

assert 500 < tables < 1000, tables
