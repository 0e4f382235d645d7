#!/usr/bin/env python3
"""Overwrites an early id while the built program is reading a file that it has to read twice."""
import os
import subprocess
import time

FIRST, COUNT = 16_000_000, 5_000_000
with open("ids.csv", "w") as file:
    file.write("id\n" + "\n".join(map(str, range(FIRST, FIRST + COUNT))) + f"\n{2**24}\n")


def write_id(value):
    with open("ids.csv", "r+") as file:
        file.seek(len("id\n") + 9 * 100_000)
        file.write(str(value))


def start():
    command = [os.environ["PROGRAM"], "ids.csv"]
    return subprocess.Popen(command, stdout=subprocess.PIPE, stderr=subprocess.PIPE, text=True)


def outcome(process):
    return (*process.communicate(), process.returncode)


# The new id is a repeat, and float32 damages it, so it changes what both readings find.
OLD, NEW = FIRST + 100_000, 2**24 + 1
write_id(NEW)
after = outcome(start())
write_id(OLD)
started = time.monotonic()
before = outcome(start())
duration = time.monotonic() - started
assert before != after and before[1:] == after[1:] == ("", 0), (before, after)

refusal = ("", 'coltype: "ids.csv": it has changed since it was read\n', 2)
for twentieths in range(20):
    write_id(OLD)
    process = start()
    time.sleep(duration * twentieths / 20)
    write_id(NEW)
    found = outcome(process)
    assert found in (before, after, refusal), found
