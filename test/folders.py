#!/usr/bin/env python3
"""Gives the command a folder as its table. It has to refuse that once, and not blame the module."""
import os
import pathlib
import subprocess

from crash import LAUNCHER, install_launcher

HOME = os.path.abspath("top/users/me")


def refusal(*arguments, home=HOME):
    """Returns the one line that the command prints."""
    environment = {**os.environ, "HOME": home}
    result = subprocess.run([LAUNCHER, *arguments], env=environment, capture_output=True, encoding="utf-8", timeout=60)
    assert (result.returncode, result.stdout, result.stderr.count("\n")) == (2, "", 1), result
    return result.stderr.removesuffix("\n")


install_launcher()
os.makedirs(HOME)

assert refusal("/", "1 § 1") == "derivation: /: Is a directory"
assert refusal("top/users", "1 § 1") == "derivation: top/users: Is a directory"

# Every folder from the root to below the home folder gets the same words, however it's named.
os.mkdir(f"{HOME}/tables")
for at, folder in enumerate(pathlib.Path(HOME, "tables/code.csv").parents):
    link = f"link {at}, which is * \\n %s"
    os.symlink(folder, link)
    for name in [str(folder), f"{folder}/.", os.path.relpath(folder), link, f"{link}/"]:
        for options in [[], ["--as-of", "1985-01-01", "--currency", "--"]]:
            for home in [HOME, "/"]:
                assert refusal(*options, name, "1 1", home=home) == f"derivation: {name}: Is a directory"

# The runtime refuses these in words of its own.
for name in ["/dev", "/proc", "/sys"]:
    assert refusal(name, "1 1").endswith(f"{name}, which is in /dev, /proc or /sys")
