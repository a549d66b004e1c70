#!/usr/bin/env python3
"""Kills the Python module's process under the built program, and checks what the program prints."""
import os
import select
import shutil
import signal
import time

from helpers.command import CHANGED, LAUNCHER, finish, install_launcher, run, start
from helpers.processes import kill_if_running, kill_module, next_module, pause_mid_lookup, started_and_held_at_load
from helpers.tables import save

STEPS = 100_000

TABLE = "section,source,date,act\n"
TABLE += "".join(f"1 § {n},1 § {n + 1},1950-01-01,Act {n}\n" for n in range(STEPS))
TABLE += f"1 § {STEPS},,1900-01-01,First Act\n"

CHAIN = "1 § 0\n"
CHAIN += "".join(f"1950-01-01  from 1 § {n + 1} by Act {n}\n" for n in range(STEPS))
CHAIN += "1900-01-01  enacted by First Act\n"

SHORT_TABLE = "section,source,date,act\n1 § 0,1 § 1,1950-01-01,An Act\n1 § 1,,1900-01-01,First Act\n"
SHORT_CHAIN = "1 § 0\n1950-01-01  from 1 § 1 by An Act\n1900-01-01  enacted by First Act\n"


def time_short_lookup():
    began = time.monotonic()
    run("short.csv", "1 0", executable=LAUNCHER)
    return time.monotonic() - began


def crash_mid_lookup(rebuilt_from, loaded_from=TABLE, options=()):
    save(loaded_from)
    program = start("table.csv", "1 0", *options)
    pause_mid_lookup(program)
    try:
        kill_module(program)
        save(rebuilt_from)
    finally:
        program.send_signal(signal.SIGCONT)
    return finish(program)


def test_crash_mid_lookup():
    exit_code, output, errors = crash_mid_lookup(TABLE)
    assert exit_code == 0 and output == CHAIN, errors
    assert "killed by signal 9" in errors, errors


def test_rebuild_keeps_as_of_date():
    table = TABLE + f"1 § {STEPS},,1990-01-01,Later Act\n"
    exit_code, output, errors = crash_mid_lookup(table, table, ["--as-of", "1960-01-01"])
    assert exit_code == 0 and output == CHAIN.replace("\n", " [as of 1960-01-01]\n", 1), errors
    assert "killed by signal 9" in errors, errors


def test_currency_is_never_from_another_table():
    exit_code, output, errors = crash_mid_lookup(TABLE, options=["--currency"])
    assert exit_code == 0 and output == CHAIN + "\nTable current through Act 0 (1950-01-01)\n", errors
    assert "killed by signal 9" in errors, errors

    # The new row isn't in the chain, so only the line could show it.
    exit_code, output, errors = crash_mid_lookup(TABLE + "2 § 1,,1990-01-01,Later Act\n", options=["--currency"])
    assert exit_code == 3 and output == "" and errors.endswith(CHANGED), errors


def test_rebuild_from_edited_file():
    half_written = TABLE[:TABLE.index(",1 § 500,")]
    for contents in [TABLE.replace("First Act", "Other Act"), half_written]:
        exit_code, output, errors = crash_mid_lookup(contents)
        assert exit_code == 3 and output == "" and errors.endswith(CHANGED), errors


def test_file_replaced_at_any_moment():
    # The table is replaced by a copy, as an editor or rsync does it. A lookup may give up, but it
    # mustn't blame the table.
    lookup_seconds = time_short_lookup()
    exit_codes = set()
    for percent in range(0, 100, 2):
        shutil.copy("short.csv", "copy.csv")
        program = start("short.csv", "1 0")
        next_module(program)
        time.sleep(lookup_seconds * percent / 100)
        os.rename("copy.csv", "short.csv")
        exit_code, output, errors = finish(program)
        assert (exit_code, output, errors) in [(0, SHORT_CHAIN, ""), (3, "", CHANGED)], errors
        exit_codes.add(exit_code)
    assert 3 in exit_codes, "no file was replaced while Python was starting"


def test_crash_during_first_load():
    save(TABLE)
    with started_and_held_at_load("table.csv", "1 0") as program:
        kill_module(program)
    exit_code, output, errors = finish(program)
    assert exit_code == 0 and output == CHAIN, errors
    assert "killed by signal 9" in errors, errors


def test_crash_after_last_answer():
    # Python takes a few milliseconds to shut down, so one try could miss it.
    for _ in range(10):
        program = start("short.csv", "1 0")
        module = next_module(program)
        select.select([program.stdout], [], [], 60)
        kill_if_running(module)
        exit_code, output, errors = finish(program)
        assert exit_code == 0 and output == SHORT_CHAIN, errors


def test_crash_at_any_moment():
    lookup_seconds = time_short_lookup()
    crashes_at_start = 0
    for percent in range(100):
        program = start("short.csv", "1 0", executable=LAUNCHER)
        module = next_module(program)
        time.sleep(lookup_seconds * percent / 100)
        kill_if_running(module)
        exit_code, output, errors = finish(program)
        assert exit_code == 0 and output == SHORT_CHAIN, errors
        crashes_at_start += "can't start" in errors
    assert crashes_at_start > 0, "no kill came while Python was starting"


def test_crash_while_restarting():
    with started_and_held_at_load("short.csv", "1 0") as program:
        kill_module(program)
        next_module(program)
        kill_module(program)
    exit_code, output, errors = finish(program)
    assert exit_code == 0 and output == SHORT_CHAIN, errors


def test_python_fails_at_every_start():
    # Python can't start in 1 MB on any machine, and says why as it ends.
    exit_code, output, errors = run("short.csv", "1 0", executable=LAUNCHER, environment={"STET_FOREIGN_MB": "1"})
    assert exit_code == 3 and output == "" and errors.count("can't start") == 5, errors


save(SHORT_TABLE, "short.csv")
install_launcher()
test_crash_mid_lookup()
test_rebuild_keeps_as_of_date()
test_currency_is_never_from_another_table()
test_rebuild_from_edited_file()
test_file_replaced_at_any_moment()
test_crash_during_first_load()
test_crash_after_last_answer()
test_crash_at_any_moment()
test_crash_while_restarting()
test_python_fails_at_every_start()
