#!/usr/bin/env python3
"""Gives the command a good table under odd names.

Whatever the name, it has to print the chain or say that the name is at fault. It mustn't blame
anything else, or refuse a name that the module can open.
"""
import os
import subprocess

TABLE = "section,source,date,act\n2 § 2,,1940-01-01,Act of 1940\n".encode()
CHAIN = "2 § 2\n1940-01-01  enacted by Act of 1940\n".encode()
BAD_NAME = b": the file's name can't be used, as it has a line break or isn't UTF-8\n"


def look_up(name):
    os.makedirs(os.path.dirname(name) or b".", exist_ok=True)
    with open(name, "wb") as file:
        file.write(TABLE)
    return subprocess.run([os.environ["PROGRAM"], "--", name, "2 § 2"], capture_output=True, timeout=60)


def is_refused(result):
    return (result.returncode, result.stdout) == (2, b"") and result.stderr.endswith(BAD_NAME)


USABLE = [bytes([byte]) for byte in range(1, 128) if byte not in b"/\n"]
USABLE += [char.encode() for char in "§\x85\u2028\ufeff\ufffd\U0010fe7f\U0010ff00"]

UNUSABLE = [b"\n", b"\r\n", b"\xed\xa0\x80", b"\xc0\xaf", b"\x80", b"\xa7", b"\xc2", b"\xff"]
# Stet stands these private characters in for stray bytes, so it takes them for stray bytes too.
UNUSABLE += [char.encode() for char in "\U0010fe80\U0010feff"]

for piece in USABLE:
    result = look_up(b"%bin%b/%ba%bb%b" % ((piece,) * 5))
    assert (result.returncode, result.stdout, result.stderr) == (0, CHAIN, b""), result

for piece in UNUSABLE:
    for pattern in [b"a%bb.csv", b"%ba", b"a%b", b"in%bhere/t.csv"]:
        result = look_up(pattern % piece)
        assert is_refused(result), result
