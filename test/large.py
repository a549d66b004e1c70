#!/usr/bin/env python3
"""Runs the built program on a table of a million rows, with the shapes that could overwhelm it."""
import os
import subprocess

DEPTH = 100_000
WIDTH = 50_000
DIAMONDS = 300
TABLE_ROWS = 1_000_000


def rows():
    # Title 1 is one long chain, and title 2 is one long cycle.
    for n in range(DEPTH):
        yield f"1 § {n}", f"1 § {n + 1}"
        yield f"2 § {n}", f"2 § {(n + 1) % DEPTH}"
    yield f"1 § {DEPTH}", ""

    # Title 3 is one merger of many sections.
    for n in range(1, WIDTH + 1):
        yield "3 § 0", f"3 § {n}"
        yield f"3 § {n}", ""

    # Title 4 splits and merges again and again, so it has 2 ** DIAMONDS ways back.
    for n in range(DIAMONDS):
        for half in "AB":
            yield f"4 § {n}", f"4 § {n}{half}"
            yield f"4 § {n}{half}", f"4 § {n + 1}"
    yield f"4 § {DIAMONDS}", ""


def write_table():
    table = list(rows())
    table += [(f"5 § {n}", "") for n in range(TABLE_ROWS - len(table) - 1)]
    with open("table.csv", "w", encoding="utf-8") as file:
        file.write("section,source,date,act\n")
        file.writelines(f"{section},{source},1950-01-01,An Act\n" for section, source in table)
        file.write("6 § 1,,1950-01-02,Last Act\n")


def look_up(citation, *options, exit_code=0):
    command = [os.environ["PROGRAM"], "table.csv", citation, *options]
    result = subprocess.run(command, capture_output=True, encoding="utf-8", timeout=120)
    assert result.returncode == exit_code, result.stderr[:1000]
    return result


write_table()

chain = [f"1950-01-01  from 1 § {n + 1} by An Act" for n in range(DEPTH)]
assert look_up("1 0").stdout.splitlines() == ["1 § 0", *chain, "1950-01-01  enacted by An Act"]

cycle = ", from ".join(f"2 § {n}" for n in [*range(DEPTH), 0])
assert look_up("2 0", exit_code=1).stderr == f"derivation: the chain has a cycle: {cycle}\n"

merger = look_up("3 0").stdout
assert merger.count("\n") == 1 + 2 * WIDTH and merger.count("enacted") == WIDTH

diamonds = look_up("4 0").stdout
assert diamonds.count("\n") == 2 + 4 * DIAMONDS and diamonds.count("[traced above]") == DIAMONDS

# The date notes nearly fill the 128 KiB that Linux allows for one argument.
assert look_up("4 0" + " (2018)" * 18_000).stdout == diamonds

assert look_up("4 0", "--currency").stdout == f"{diamonds}\nTable current through Last Act (1950-01-02)\n"
