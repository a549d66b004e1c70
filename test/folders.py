#!/usr/bin/env python3
"""Gives the command a folder as its table. It has to refuse that once, and not blame the module."""
import os
import pathlib

from helpers.command import LAUNCHER, install_launcher, run

HOME = os.path.abspath("top/users/me")

install_launcher()
os.makedirs(HOME)
os.environ["HOME"] = HOME

assert run("/", "1 § 1", executable=LAUNCHER).refusal() == "derivation: /: Is a directory"
assert run("top/users", "1 § 1", executable=LAUNCHER).refusal() == "derivation: top/users: Is a directory"

# Every folder from the root to below the home folder gets the same words, however it's named.
os.mkdir(f"{HOME}/tables")
for at, folder in enumerate(pathlib.Path(HOME, "tables/code.csv").parents):
    link = f"link {at}, which is * \\n %s"
    os.symlink(folder, link)
    for name in [str(folder), f"{folder}/.", os.path.relpath(folder), link, f"{link}/"]:
        for options in [[], ["--as-of", "1985-01-01", "--currency", "--"]]:
            for home in [HOME, "/"]:
                outcome = run(*options, name, "1 1", executable=LAUNCHER, environment={"HOME": home})
                assert outcome.refusal() == f"derivation: {name}: Is a directory"

# The runtime refuses these in words of its own.
for name in ["/dev", "/proc", "/sys"]:
    assert run(name, "1 1", executable=LAUNCHER).refusal().endswith(f"{name}, which is in /dev, /proc or /sys")
