#!/usr/bin/env python3
"""Gives the command a folder as its table. It has to refuse that once, and not blame the module."""
import os
import subprocess

from crash import LAUNCHER, install_launcher

HOME = os.path.abspath("top/users/me")


def refusal(*arguments, home=HOME):
    """Returns the one line that the command prints."""
    environment = {**os.environ, "HOME": home}
    result = subprocess.run([LAUNCHER, *arguments], env=environment, capture_output=True, encoding="utf-8", timeout=60)
    assert (result.returncode, result.stdout, result.stderr.count("\n")) == (2, "", 1), result
    return result.stderr.removesuffix("\n")


install_launcher()
os.makedirs(HOME)

assert refusal("/", "1 § 1") == "derivation: /: Is a directory"
assert refusal("top/users", "1 § 1") == "derivation: top/users: Is a directory"
