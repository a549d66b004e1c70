#!/usr/bin/env python3
"""Gives the command tables that couldn't be read again after a crash. It has to say so at once."""
import os
import socket

from helpers.command import install_launcher, run_in_bash
from helpers.tables import save

NOT_A_FILE = "the table has to be an ordinary file, so that it can be read again after a crash"

install_launcher()
save("section,source,date,act\n1 § 1,,2000-01-01,An Act\n")
os.mkfifo("pipe.csv")

piped = run_in_bash("cat table.csv | ./derivation /dev/stdin '1 1'")
assert piped.refusal() == f"derivation: /dev/stdin: {NOT_A_FILE}"

# A rebuild finds a named pipe like this one, whose writer has gone.
assert run_in_bash("./derivation pipe.csv '1 1'").refusal() == f"derivation: pipe.csv: {NOT_A_FILE}"

os.symlink("pipe.csv", "link.csv")
with socket.socket(socket.AF_UNIX) as listener:
    listener.bind("socket.csv")
for table in ["link.csv", "socket.csv", "<(cat table.csv)"]:
    assert run_in_bash(f"./derivation {table} '1 1'").refusal().endswith(f": {NOT_A_FILE}"), table

# The runtime refuses these itself, before main. That's no crash, so there's no starting over.
for table in ["/dev/stdin < table.csv", "/dev/fd/5 5< table.csv", "/dev/null"]:
    assert "which is in /dev, /proc or /sys" in run_in_bash(f"./derivation {table} '1 1'").refusal(), table
