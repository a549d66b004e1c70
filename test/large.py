#!/usr/bin/env python3
"""Runs the built program on a table of a million rows, with the shapes that could overwhelm it."""
from helpers.large_tables import TABLE_ROWS, filled_up, look_up
from helpers.tables import write_table

DEPTH = 100_000
WIDTH = 50_000
DIAMONDS = 300


def rows():
    # Title 1 is one long chain, and title 2 is one long cycle.
    for n in range(DEPTH):
        yield f"1 § {n}", f"1 § {n + 1}"
        yield f"2 § {n}", f"2 § {(n + 1) % DEPTH}"
    yield f"1 § {DEPTH}", ""

    # Title 3 is one merger of many sections.
    for n in range(1, WIDTH + 1):
        yield "3 § 0", f"3 § {n}"
        yield f"3 § {n}", ""

    # Title 4 splits and merges again and again, so it has 2 ** DIAMONDS ways back.
    for n in range(DIAMONDS):
        for half in "AB":
            yield f"4 § {n}", f"4 § {n}{half}"
            yield f"4 § {n}{half}", f"4 § {n + 1}"
    yield f"4 § {DIAMONDS}", ""


dated = [(*row, "1950-01-01") for row in rows()]
older = filled_up(dated, lambda n: (f"5 § {n}", "", "1950-01-01"), TABLE_ROWS - 1)
write_table([*older, ("6 § 1", "", "1950-01-02", "Last Act")])

chain = [f"1950-01-01  from 1 § {n + 1} by An Act" for n in range(DEPTH)]
assert look_up("1 0").output.splitlines() == ["1 § 0", *chain, "1950-01-01  enacted by An Act"]

cycle = ", from ".join(f"2 § {n}" for n in [*range(DEPTH), 0])
assert look_up("2 0", exit_code=1).errors == f"derivation: the chain has a cycle: {cycle}\n"

merger = look_up("3 0").output
assert merger.count("\n") == 1 + 2 * WIDTH and merger.count("enacted") == WIDTH

diamonds = look_up("4 0").output
assert diamonds.count("\n") == 2 + 4 * DIAMONDS and diamonds.count("[traced above]") == DIAMONDS

# The date notes nearly fill the 128 KiB that Linux allows for one argument.
assert look_up("4 0" + " (2018)" * 18_000).output == diamonds

assert look_up("4 0", "--currency").output == f"{diamonds}\nTable current through Last Act (1950-01-02)\n"
