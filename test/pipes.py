#!/usr/bin/env python3
"""Gives the command tables that couldn't be read again after a crash. It has to say so at once."""
import os
import pathlib
import shutil
import socket
import subprocess

NOT_A_FILE = "the table has to be an ordinary file, so that it can be read again after a crash"


def refusal(script):
    """Returns the one line that the command prints when bash runs the script."""
    result = subprocess.run(["timeout", "60", "bash", "-c", script], capture_output=True, encoding="utf-8")
    assert result.returncode == 2 and result.stdout == "", (script, result)
    assert result.stderr.count("\n") == 1, (script, result)
    return result.stderr.removesuffix("\n")


shutil.copy(pathlib.Path(__file__).resolve().parent.parent / "derivation", "derivation")
os.symlink(os.environ["PROGRAM"], "main")
pathlib.Path("table.csv").write_text("section,source,date,act\n1 § 1,,2000-01-01,An Act\n", encoding="utf-8")
os.mkfifo("pipe.csv")

assert refusal("cat table.csv | ./derivation /dev/stdin '1 1'") == f"derivation: /dev/stdin: {NOT_A_FILE}"

# A rebuild finds a named pipe like this one, whose writer has gone.
assert refusal("./derivation pipe.csv '1 1'") == f"derivation: pipe.csv: {NOT_A_FILE}"

os.symlink("pipe.csv", "link.csv")
with socket.socket(socket.AF_UNIX) as listener:
    listener.bind("socket.csv")
for table in ["link.csv", "socket.csv", "<(cat table.csv)"]:
    assert refusal(f"./derivation {table} '1 1'").endswith(f": {NOT_A_FILE}"), table

# The runtime refuses these itself, before main. That's no crash, so there's no starting over.
for table in ["/dev/stdin < table.csv", "/dev/fd/5 5< table.csv", "/dev/null"]:
    assert "which is in /dev, /proc or /sys" in refusal(f"./derivation {table} '1 1'"), table
