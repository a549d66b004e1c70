#!/usr/bin/env python3
"""Runs the built program on a million rows, most of them subsections.

Each lookup would take billions of steps if a mention went through all of a provision's parts.
"""
import datetime
import os
import subprocess

WIDTH = 50_000
NESTING = 1_000
TABLE_ROWS = 1_000_000


def day(n):
    return datetime.date(1800, 1, 1) + datetime.timedelta(n)


def nested(depth):
    return "3 § 1" + "(a)" * depth


def rows():
    # Each part of 1 § 1 comes from 2 § 1 a day after the last, and so brings in one more part.
    for n in range(WIDTH):
        yield f"1 § 1({n})", "2 § 1", day(n + 1)
        yield f"2 § 1({n})", "", day(n)

    # Each part of 3 § 1 is inside the last, and comes from a subsection of 4 § 1 that has no rows.
    for depth in range(1, NESTING + 1):
        yield nested(depth), f"4 § 1(x{depth})", day(0)

    # 4 § 1 has the rest of the table as its parts, but they're too late for any step from it.
    yield "4 § 1", "", day(0)
    for n in range(WIDTH):
        yield "3 § 1", f"5 § {n}", day(n)
        yield f"5 § {n}", "4 § 1", day(n)


def write_table():
    table = list(rows())
    table += [(f"4 § 1({n})", "", day(WIDTH)) for n in range(TABLE_ROWS - len(table))]
    with open("table.csv", "w", encoding="utf-8") as file:
        file.write("section,source,date,act\n")
        file.writelines(f"{section},{source},{date},An Act\n" for section, source, date in table)


def chains(citation):
    command = [os.environ["PROGRAM"], "table.csv", citation]
    result = subprocess.run(command, capture_output=True, encoding="utf-8", timeout=120)
    assert result.returncode == 0, result.stderr[:1000]
    return result.stdout.removesuffix("\n").split("\n\n")


write_table()

assert chains("1 1") == [
    "1 § 1 [see its subsections]",
    *(f"1 § 1({n})\n{day(n + 1)}  from 2 § 1 [see its subsections] by An Act" for n in range(WIDTH)),
    *(f"2 § 1({n})\n{day(n)}  enacted by An Act" for n in range(WIDTH)),
]

merger, *parts = chains("3 1")
assert merger.count("\n") == 2 * WIDTH + 1 and merger.count("[see its subsections]") == 1
assert parts == [
    f"{nested(depth)}\n{day(0)}  from 4 § 1(x{depth}) [part of 4 § 1] by An Act\n{day(0)}  enacted by An Act"
    for depth in range(1, NESTING + 1)
]
