#!/usr/bin/env python3
"""Gives the command tables that couldn't be read again after a crash. It has to say so at once."""
import os
import pathlib
import shutil
import subprocess

NOT_A_FILE = "the table has to be an ordinary file, so that it can be read again after a crash"


def refusal(script):
    """Returns the one line that the command prints when bash runs the script."""
    result = subprocess.run(["timeout", "60", "bash", "-c", script], capture_output=True, encoding="utf-8")
    assert result.returncode == 2 and result.stdout == "", (script, result)
    assert result.stderr.count("\n") == 1, (script, result)
    return result.stderr.removesuffix("\n")


shutil.copy(pathlib.Path(__file__).resolve().parent.parent / "derivation", "derivation")
os.symlink(os.environ["PROGRAM"], "main")
pathlib.Path("table.csv").write_text("section,source,date,act\n1 § 1,,2000-01-01,An Act\n", encoding="utf-8")
os.mkfifo("pipe.csv")

assert refusal("cat table.csv | ./derivation /dev/stdin '1 1'") == f"derivation: /dev/stdin: {NOT_A_FILE}"

# A rebuild finds a named pipe like this one, whose writer has gone.
assert refusal("./derivation pipe.csv '1 1'") == f"derivation: pipe.csv: {NOT_A_FILE}"
