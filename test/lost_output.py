#!/usr/bin/env python3
"""Sends the command's output to a full disk, or closes it. It has to say so, with --currency or without."""
import itertools
import os
import subprocess

from crash import install_launcher

STEPS = 5_000
FULL = 'derivation: the output is incomplete: "standard output": the disk is full\n'

with open("table.csv", "w", encoding="utf-8") as file:
    file.write("section,source,date,act\n")
    file.writelines(f"1 § {n},1 § {n + 1},1950-01-01,An Act\n" for n in range(STEPS))
    file.write(f"1 § {STEPS},,1900-01-01,First Act\n")

# The long chain overflows the output's buffer, and the short one doesn't.
for citation in ["1 0", f"1 {STEPS}"]:
    for options in [[], ["--currency"]]:
        with open("/dev/full", "w") as full:
            command = [os.environ["PROGRAM"], "table.csv", citation, *options]
            result = subprocess.run(command, stdout=full, stderr=subprocess.PIPE, encoding="utf-8", timeout=60)
        assert (result.returncode, result.stderr) == (3, FULL), result


def run(command):
    result = subprocess.run(["bash", "-c", command], capture_output=True, encoding="utf-8", timeout=60)
    return result.returncode, result.stdout, result.stderr


install_launcher()

exit_code, _, errors = run(f"./derivation table.csv '1 {STEPS}' >&-")
assert exit_code == 3 and errors.startswith("derivation: the output is incomplete: "), (exit_code, errors)

# This lookup has nothing to print there.
assert run("./derivation table.csv '2 1' >&-") == (1, "", "derivation: 2 § 1 isn't in the table\n")

# However its streams are set up, the script ends as the program does, and only lost chains change the exit code.
LOOKUPS = [(f"'1 {STEPS}'", 0), (f"'1 {STEPS}' --currency", 0), ("'2 1' --currency", 1), ("twelve", 2)]
for (arguments, usual_code), stdin, stdout, stderr in itertools.product(
        LOOKUPS, ["", "<&-"], ["", ">&-", ">/dev/full", "1</dev/null"], ["", "2>&-", "2>/dev/full"]):
    rest = f"table.csv {arguments} {stdin} {stdout} {stderr}"
    result = run(f"./derivation {rest}")
    assert result[0] == (3 if stdout and usual_code == 0 else usual_code), (rest, result)
    assert result == run(f'"$PROGRAM" {rest}'), (rest, result)
