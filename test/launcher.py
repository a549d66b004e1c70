#!/usr/bin/env python3
"""Runs the script `derivation` beside a stand-in for the program, which ends as each case says.

test/crash.py runs it with the real program, but a kill there seldom hits the opening of the handle.
"""
import itertools
import pathlib

from helpers.command import LAUNCHER, install_launcher, run

# What the real program ends with when its module is killed at these two moments.
NO_START = (2, "stopped: the foreign module src/table_file can't start: its process was lost")
NO_HANDLE = (101, "src/table_file: TableFile.open failed: the library's process ended")

# What the runtime says, before main, if the table is the root folder.
NO_GRANT = "stopped: the foreign module src/table_file can't start: it can't be granted /, which is / or contains HOME"

# The runtime passes on what the module prints, after its name.
LAST_WORDS = [[], ["src/table_file: Traceback (most recent call last):", "src/table_file: MemoryError"]]

# A | in a message is a line break.
STAND_IN = """#!/bin/sh
read -r exit_code message < endings
sed -i 1d endings
[ -z "$message" ] || printf '%s\\n' "$message" | tr '|' '\\n' >&2
[ "$exit_code" != 0 ] || printf '%s\\n' "$@"
exit "$exit_code"
"""


def launch(endings, script=LAUNCHER):
    """Returns the exit code, the output and the errors, once all of the endings have been used."""
    pathlib.Path("endings").write_text("".join(f"{code} {message}\n" for code, message in endings))
    exit_code, output, errors = run("a table", "1 *", executable=script)
    assert pathlib.Path("endings").read_text() == "", "the script gave up too soon"
    return exit_code, output, errors.splitlines()


pathlib.Path("stand_in").write_text(STAND_IN)
pathlib.Path("stand_in").chmod(0o755)
install_launcher("stand_in")

assert launch([(0, "")]) == (0, "a table\n1 *\n", [])

# The script finds the program when it's reached through links, as from a folder on the PATH.
pathlib.Path("my bin").mkdir()
pathlib.Path("my bin/derivation").symlink_to("../derivation")
pathlib.Path("my bin/alias").symlink_to("derivation")
for link in ["my bin/derivation", "my bin/alias"]:
    assert launch([(0, "")], link) == (0, "a table\n1 *\n", [])

crashes = [NO_START, NO_HANDLE] * 2
logged = [message for _, message in crashes]
assert launch(crashes + [(0, "")]) == (0, "a table\n1 *\n", logged)
assert launch(crashes + [NO_START]) == (
    3, "", logged + [NO_START[1], "derivation: the table's module can't be started"])

# A crash is a crash, whatever is printed around it.
for (code, message), before, after in itertools.product([NO_START, NO_HANDLE], LAST_WORDS, LAST_WORDS):
    lines = [*before, message, *after]
    assert launch([(code, "|".join(lines)), (0, "")]) == (0, "a table\n1 *\n", lines)

# Any other ending is final, even if it quotes a citation that looks like a crash.
for code, message in [
    (1, "derivation: 1 isn't in the table"),
    (2, f'derivation: "{NO_START[1]}" isn\'t a citation'),
    (2, f'derivation: "{NO_HANDLE[1]}" isn\'t a citation'),
    (2, f'derivation: "{NO_GRANT}" isn\'t a citation'),
    (3, "derivation: the table's module crashes again each time that it's rebuilt"),
    (101, "stopped: Panic"),
]:
    assert launch([(code, message)]) == (code, "", [message])
