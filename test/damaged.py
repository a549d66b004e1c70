#!/usr/bin/env python3
"""Checks that a refusal gives the damaged row's line, wherever it is and however lines end."""
import codecs
import itertools
import pathlib

from helpers.command import run

# Python's text takes the characters in the second row's act for line breaks, but CSV doesn't.
GOOD_ROWS = [row.encode() for row in ["1 § 1,,2000-01-01,An Act", "1 § 2,,2000-01-01,An\f\u2028Act", ""]]

DAMAGED_ROWS = [
    b"\xa7 3,,2000-01-01,An Act",
    "1 § 3,,2000-01-01,An Act".encode("mac_roman"),
    "1 § 3,,2000-01-01".encode(),
    "1 § 3,,2000-02-30,An Act".encode(),
    '1 § 3,,2000-01-01,"An Act'.encode(),
]

for mark, ending, damaged, at in itertools.product(
        [b"", codecs.BOM_UTF8], [b"\n", b"\r\n", b"\r"], DAMAGED_ROWS, range(len(GOOD_ROWS) + 1)):
    lines = [b"section,source,date,act", *GOOD_ROWS[:at], damaged, *GOOD_ROWS[at:]]
    contents = mark + b"".join(line + ending for line in lines)
    pathlib.Path("table.csv").write_bytes(contents)

    refusal = run("table.csv", "1 1").refusal()
    assert refusal.startswith(f"derivation: table.csv: line {at + 2}: "), (contents, refusal)
