#!/usr/bin/env python3
"""Runs the built program on a million rows, most of them subsections.

Each lookup would take billions of steps if a mention went through all of a provision's parts.
"""
from helpers.large_tables import day, filled_up, look_up
from helpers.tables import write_table

WIDTH = 50_000
NESTING = 1_000


def nested(depth):
    return "3 § 1" + "(a)" * depth


def rows():
    # Each part of 1 § 1 comes from 2 § 1 a day after the last, and so brings in one more part.
    for n in range(WIDTH):
        yield f"1 § 1({n})", "2 § 1", day(n + 1)
        yield f"2 § 1({n})", "", day(n)

    # Each part of 3 § 1 is inside the last, and comes from a subsection of 4 § 1 that has no rows.
    for depth in range(1, NESTING + 1):
        yield nested(depth), f"4 § 1(x{depth})", day(0)

    # 4 § 1 has the rest of the table as its parts, but they're too late for any step from it.
    yield "4 § 1", "", day(0)
    for n in range(WIDTH):
        yield "3 § 1", f"5 § {n}", day(n)
        yield f"5 § {n}", "4 § 1", day(n)


write_table(filled_up(rows(), lambda n: (f"4 § 1({n})", "", day(WIDTH))))

assert look_up("1 1").chains() == [
    "1 § 1 [see its subsections]",
    *(f"1 § 1({n})\n{day(n + 1)}  from 2 § 1 [see its subsections] by An Act" for n in range(WIDTH)),
    *(f"2 § 1({n})\n{day(n)}  enacted by An Act" for n in range(WIDTH)),
]

merger, *parts = look_up("3 1").chains()
assert merger.count("\n") == 2 * WIDTH + 1 and merger.count("[see its subsections]") == 1
assert parts == [
    f"{nested(depth)}\n{day(0)}  from 4 § 1(x{depth}) [part of 4 § 1] by An Act\n{day(0)}  enacted by An Act"
    for depth in range(1, NESTING + 1)
]
