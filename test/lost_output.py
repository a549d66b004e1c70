#!/usr/bin/env python3
"""Sends the command's output to a full disk, or closes it. It has to say so, with --currency or without."""
import itertools

from helpers.command import install_launcher, run, run_in_bash
from helpers.tables import write_table

STEPS = 5_000
FULL = 'derivation: the output is incomplete: "standard output": the disk is full\n'

steps = [(f"1 § {n}", f"1 § {n + 1}", "1950-01-01", "An Act") for n in range(STEPS)]
write_table([*steps, (f"1 § {STEPS}", "", "1900-01-01", "First Act")])

# The long chain overflows the output's buffer, and the short one doesn't.
for citation in ["1 0", f"1 {STEPS}"]:
    for options in [[], ["--currency"]]:
        with open("/dev/full", "w") as full:
            outcome = run("table.csv", citation, *options, stdout=full)
        assert (outcome.exit_code, outcome.errors) == (3, FULL), outcome

install_launcher()

exit_code, _, errors = run_in_bash(f"./derivation table.csv '1 {STEPS}' >&-")
assert exit_code == 3 and errors.startswith("derivation: the output is incomplete: "), (exit_code, errors)

# This lookup has nothing to print there.
assert run_in_bash("./derivation table.csv '2 1' >&-") == (1, "", "derivation: 2 § 1 isn't in the table\n")

# However its streams are set up, the script ends as the program does, and only lost chains change the exit code.
LOOKUPS = [(f"'1 {STEPS}'", 0), (f"'1 {STEPS}' --currency", 0), ("'2 1' --currency", 1), ("twelve", 2)]
for (arguments, usual_code), stdin, stdout, stderr in itertools.product(
        LOOKUPS, ["", "<&-"], ["", ">&-", ">/dev/full", "1</dev/null"], ["", "2>&-", "2>/dev/full"]):
    rest = f"table.csv {arguments} {stdin} {stdout} {stderr}"
    outcome = run_in_bash(f"./derivation {rest}")
    assert outcome.exit_code == (3 if stdout and usual_code == 0 else usual_code), (rest, outcome)
    assert outcome == run_in_bash(f'"$PROGRAM" {rest}'), (rest, outcome)
