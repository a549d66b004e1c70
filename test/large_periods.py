#!/usr/bin/env python3
"""Runs the built program on a million rows with many vacatings, with and without an as-of date.

Each lookup would take billions of steps if a question went through all of a provision's periods, or a
mention through all of the parts that were vacated before it.
"""
from helpers.large_tables import day, filled_up, look_up
from helpers.tables import write_table

USES = 50_000


def rows():
    for n in range(USES):
        # 1 § 1 is vacated every day, and comes from a subsection of its last use that has no rows.
        yield "1 § 1", "vacated", day(n)
        yield "1 § 1", "1 § 1(a)" if n else "", day(n)

        # 3 § 1 is never vacated, but its subsection is, and each step from it brings in another period.
        yield "2 § 1", "3 § 1", day(n + 1)
        yield "3 § 1(a)", "", day(n)
        yield "3 § 1(a)", "vacated", day(n + 1)

    # 4 § 1 has the rest of the table as its parts, but just one is from its last use.
    yield "4 § 1", "vacated", day(USES)
    yield "4 § 1(new)", "", day(USES)


write_table(reversed(filled_up(rows(), lambda n: (f"4 § 1({n // 2})", "vacated" if n % 2 else "", day(n % USES)))))

last = USES - 10
[chain] = look_up("1 1", "--as-of", str(day(last))).chains()
assert chain.split("\n") == [
    f"1 § 1 [as of {day(last)}] [earlier use ended {day(last)}]",
    *(f"{day(n)}  from 1 § 1(a) [until {day(n)}] [part of 1 § 1] by An Act" for n in range(last, 0, -1)),
    f"{day(0)}  enacted by An Act",
]

merger, *parts = look_up("2 1").chains()
assert merger.count("\n") == USES and merger.count("from 3 § 1 [see its subsections]") == USES
assert parts == [f"3 § 1(a) [until {day(n + 1)}]\n{day(n)}  enacted by An Act" for n in reversed(range(USES))]

assert look_up("4 1").chains() == [
    f"4 § 1 [earlier use ended {day(USES)}] [see its subsections]", f"4 § 1(new)\n{day(USES)}  enacted by An Act"]
