#!/usr/bin/env python3
"""Checks that the built program shows a section's subsections with it."""
import os
import pathlib
import subprocess


def look_up(rows, citation):
    pathlib.Path("table.csv").write_text("\n".join(["section,source,date,act", *rows]), encoding="utf-8")
    command = [os.environ["PROGRAM"], "table.csv", citation]
    return subprocess.run(command, capture_output=True, encoding="utf-8", timeout=60)


revised = look_up([
    "1 § 1,,1950-01-01,Act of 1950",
    "1 § 1(b),2 § 2,1960-01-01,Act of 1960",
    "2 § 2,,1940-01-01,Act of 1940",
    "1 § 10(b),,1970-01-01,Act of 1970",
], "1 § 1")
assert revised.returncode == 0 and revised.stdout == """\
1 § 1 [see its subsections]
1950-01-01  enacted by Act of 1950

1 § 1(b)
1960-01-01  from 2 § 2 by Act of 1960
1940-01-01  enacted by Act of 1940
""", revised
