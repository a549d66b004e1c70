#!/usr/bin/env python3
"""Gives the command a good table under odd names."""
import os
import subprocess

TABLE = "section,source,date,act\n2 § 2,,1940-01-01,Act of 1940\n".encode()
BAD_NAME = b": the file's name can't be used, as it has a line break or isn't UTF-8\n"


def look_up(name):
    with open(name, "wb") as file:
        file.write(TABLE)
    return subprocess.run([os.environ["PROGRAM"], "--", name, "2 § 2"], capture_output=True, timeout=60)


def is_refused(result):
    return (result.returncode, result.stdout) == (2, b"") and result.stderr.endswith(BAD_NAME)


for name in [b"a\nb.csv", b"a\xffb.csv"]:
    result = look_up(name)
    assert is_refused(result), result
