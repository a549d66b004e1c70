#!/usr/bin/env python3
"""Saves the table while the built program's module is loading it, and checks what the program prints."""
import contextlib
import os
import pathlib
import signal

from crash import CHANGED, kill_module, next_module, resident_bytes, start, started_and_held_at_load, wait_until

TABLE = "section,source,date,act\n1 § 0,,1950-01-01,Act of 1950\n"
TABLE += "".join(f"9 § {n},,1900-01-01,An Act\n" for n in range(300_000))
TABLE += "1 § 0,2 § 2,1960-01-01,Act of 1960\n2 § 2,,1940-01-01,Act of 1940\n"

CHAIN = """\
1 § 0
├─ 1960-01-01  from 2 § 2 by Act of 1960
│  1940-01-01  enacted by Act of 1940
└─ 1950-01-01  enacted by Act of 1950
"""

# What the module may read while a save is under way: a branch is missing, a row is cut short, or a
# row is from another version.
HALF_SAVED = [TABLE[:TABLE.index("1 § 0,2 § 2")], TABLE[:TABLE.index(",1940")], TABLE.replace("1950", "1951")]

table = pathlib.Path("table.csv")


@contextlib.contextmanager
def paused_mid_load(program):
    """The module only grows this large once it has read the file, and has most of its rows to go."""
    module = next_module(program)
    wait_until(program, lambda: resident_bytes(module) > 50 << 20)
    os.kill(module, signal.SIGSTOP)
    try:
        yield
    finally:
        os.kill(module, signal.SIGCONT)


def finish_saving(program):
    with paused_mid_load(program):
        table.write_text(TABLE, encoding="utf-8")
    output, errors = program.communicate(timeout=60)
    assert (program.returncode, output) == (3, "") and errors.endswith(CHANGED), (output, errors)
    return errors


def test_saved_during_first_load():
    for contents in HALF_SAVED:
        table.write_text(contents, encoding="utf-8")
        assert finish_saving(start(table)) == CHANGED


def test_saved_during_rebuild():
    for contents in HALF_SAVED:
        table.write_text(contents, encoding="utf-8")
        with started_and_held_at_load(table) as program:
            kill_module(program)
        assert "killed by signal 9" in finish_saving(program)


def test_renaming_into_place_leaves_the_load_alone():
    table.write_text(TABLE, encoding="utf-8")
    pathlib.Path("new.csv").write_text(TABLE.replace("1950", "1951"), encoding="utf-8")
    program = start(table)
    with paused_mid_load(program):
        os.rename("new.csv", table)
    output, errors = program.communicate(timeout=60)
    assert (program.returncode, output, errors) == (0, CHAIN, ""), (output, errors)


test_renaming_into_place_leaves_the_load_alone()
test_saved_during_first_load()
test_saved_during_rebuild()
