#!/usr/bin/env python3
"""Saves the table while the built program's module is loading it, and checks what the program prints."""
import os

from helpers.command import CHANGED, finish, start
from helpers.processes import kill_module, paused_mid_load, started_and_held_at_load
from helpers.tables import save

TABLE = "section,source,date,act\n1 § 0,,1950-01-01,Act of 1950\n"
TABLE += "".join(f"9 § {n},,1900-01-01,An Act\n" for n in range(300_000))
TABLE += "1 § 0,2 § 2,1960-01-01,Act of 1960\n2 § 2,,1940-01-01,Act of 1940\n"

CHAIN = """\
1 § 0
├─ 1960-01-01  from 2 § 2 by Act of 1960
│  1940-01-01  enacted by Act of 1940
└─ 1950-01-01  enacted by Act of 1950
"""

# What the module may read while a save is under way: a branch is missing, a row is cut short, or a
# row is from another version.
HALF_SAVED = [TABLE[:TABLE.index("1 § 0,2 § 2")], TABLE[:TABLE.index(",1940")], TABLE.replace("1950", "1951")]


def finish_saving(program):
    with paused_mid_load(program):
        save(TABLE)
    exit_code, output, errors = finish(program)
    assert (exit_code, output) == (3, "") and errors.endswith(CHANGED), (output, errors)
    return errors


def test_saved_during_first_load():
    for contents in HALF_SAVED:
        save(contents)
        assert finish_saving(start("table.csv", "1 0")) == CHANGED


def test_saved_during_rebuild():
    for contents in HALF_SAVED:
        save(contents)
        with started_and_held_at_load("table.csv", "1 0") as program:
            kill_module(program)
        assert "killed by signal 9" in finish_saving(program)


def test_renaming_into_place_leaves_the_load_alone():
    save(TABLE)
    save(TABLE.replace("1950", "1951"), "new.csv")
    program = start("table.csv", "1 0")
    with paused_mid_load(program):
        os.rename("new.csv", "table.csv")
    exit_code, output, errors = finish(program)
    assert (exit_code, output, errors) == (0, CHAIN, ""), (output, errors)


test_renaming_into_place_leaves_the_load_alone()
test_saved_during_first_load()
test_saved_during_rebuild()
