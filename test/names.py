#!/usr/bin/env python3
"""Gives the command a good table under odd names.

Whatever the name, it has to print the chain or say that the name is at fault. It mustn't blame
anything else, or refuse a name that the module can open.
"""
import os

from helpers.command import run

TABLE = "section,source,date,act\n2 § 2,,1940-01-01,Act of 1940\n".encode()
CHAIN = "2 § 2\n1940-01-01  enacted by Act of 1940\n"
BAD_NAME = ": the file's name can't be used, as it has a line break or isn't UTF-8\n"


def save_under(name):
    os.makedirs(os.path.dirname(name) or b".", exist_ok=True)
    with open(name, "wb") as file:
        file.write(TABLE)
    return name


USABLE = [bytes([byte]) for byte in range(1, 128) if byte not in b"/\n"]
USABLE += [char.encode() for char in "§\x85\u2028\ufeff\ufffd\U0010fe7f\U0010ff00"]

UNUSABLE = [b"\n", b"\r\n", b"\xed\xa0\x80", b"\xc0\xaf", b"\x80", b"\xa7", b"\xc2", b"\xff"]
# Stet stands these private characters in for stray bytes, so it takes them for stray bytes too.
UNUSABLE += [char.encode() for char in "\U0010fe80\U0010feff"]

for piece in USABLE:
    outcome = run("--", save_under(b"%bin%b/%ba%bb%b" % ((piece,) * 5)), "2 § 2")
    assert outcome == (0, CHAIN, ""), outcome

for piece in UNUSABLE:
    for pattern in [b"a%bb.csv", b"%ba", b"a%b", b"in%bhere/t.csv"]:
        outcome = run("--", save_under(pattern % piece), "2 § 2")
        assert outcome[:2] == (2, "") and outcome.errors.endswith(BAD_NAME), outcome
