#!/usr/bin/env python3
"""Loads a table with the older module while it's being saved, in ways and at moments that are drawn at random.

The writer may take its next step at any call that the module makes, and the file is read a few bytes
at a time. So each case repeats exactly, which a race between processes wouldn't.
"""
import collections
import functools
import io
import mmap
import os
import pathlib
import random
import sys
import time

from helpers.older_module import derivation_table

PATH = pathlib.Path("table.csv")
SECTIONS = [f"1 § {n}" for n in range(6)]


class SlowFile(io.RawIOBase):
    def __init__(self, path, _mode):
        self._file = io.FileIO(path)
        self.fileno, self.seek, self.close = self._file.fileno, self._file.seek, self._file.close

    def readable(self):
        return True

    def readinto(self, buffer):
        return self._file.readinto(memoryview(buffer)[:16])


def version(year, sections=SECTIONS):
    return "".join(["section,source,date,act\n", *(f"{one},,{year}-01-01,Act {year}\n" for one in sections)]).encode()


def load():
    """Returns the steps of every section, or the name of the module's refusal."""
    try:
        table = derivation_table.DerivationTable(PATH)
    except Exception as error:
        return type(error).__name__
    return [table.steps_back(section) for section in SECTIONS]


@functools.cache
def load_at_rest(contents):
    PATH.write_bytes(contents)
    return load()


def pieces(rng, contents):
    cuts = sorted(rng.sample(range(1, len(contents)), rng.randrange(5)))
    return [(start, contents[start:end]) for start, end in zip([0, *cuts], [*cuts, None])]


def copy_over(rng, file, contents):
    return [functools.partial(file.truncate, 0),
            *(functools.partial(os.pwrite, file.fileno(), piece, at) for at, piece in pieces(rng, contents))]


def edit_in_place(rng, file, contents):
    steps = [functools.partial(os.pwrite, file.fileno(), piece, at) for at, piece in pieces(rng, contents)]
    rng.shuffle(steps)
    return [*steps, functools.partial(file.truncate, len(contents))]


def edit_in_memory(rng, file, contents):
    """Only the first write to a mapped page changes the file's times."""
    mapped = mmap.mmap(file.fileno(), 0)
    mapped[0] = mapped[0]
    return [functools.partial(mapped.__setitem__, slice(at, at + len(piece)), piece)
            for at, piece in pieces(rng, contents)]


def with_modified_time(step, nanoseconds):
    """Also waits for the file system's clock to tick, so that no case depends on how coarse that is."""
    def take():
        changed = PATH.stat().st_ctime_ns
        step()
        os.utime(PATH, ns=(0, nanoseconds))
        while PATH.stat().st_ctime_ns == changed:
            os.utime(PATH, ns=(0, nanoseconds))
    return take


def load_during(rng, steps):
    """Returns the outcome, the steps taken between the first read and the last row, and those left then."""
    pace = rng.choice([0.005, 0.02, 0.2])
    steps_left = []

    def at_each_call(frame, event, _):
        if event == "call" and frame.f_code.co_name == ("_parse_row" if steps_left else "readinto"):
            steps_left.append(len(steps))
        if steps and rng.random() < pace:
            steps.pop(0)()

    for _ in range(rng.choice([0, rng.randrange(len(steps))])):
        steps.pop(0)()
    sys.setprofile(at_each_call)
    outcome = load()
    sys.setprofile(None)
    return outcome, steps_left[0] - steps_left[-1], steps_left[-1]


def check(seed):
    """Returns the kind of outcome that the load has."""
    rng = random.Random(seed)
    old = version(1950)
    if is_mapped := rng.random() < 0.2:
        saves = [(edit_in_memory, version(1961))]
    else:
        choices = [old, version(1961), version(1972, SECTIONS[1:])]
        saves = [(rng.choice([copy_over, edit_in_place]), rng.choice(choices)) for _ in range(rng.randint(1, 3))]
    whole = [load_at_rest(contents) for contents in [old, *(contents for _, contents in saves)]]

    PATH.write_bytes(old)
    os.utime(PATH, ns=(0, 0))
    with open(PATH, "r+b", buffering=0) as file:
        steps = [step for save, contents in saves for step in save(rng, file, contents)]
        if not is_mapped:
            # Some writers put the modified time back, as `cp -p` does.
            tick = rng.choice([0, 10**10])
            steps = [with_modified_time(step, tick * count) for count, step in enumerate(steps, 1)]
        outcome, taken, left = load_during(rng, steps)

    if outcome in whole:
        return "whole"
    if outcome == "FileChanged":
        return "changed"
    # A save that pauses for the whole load can't be seen. Nor can one that leaves no sign but its bytes,
    # and pauses once those have been read.
    assert left and (not taken or is_mapped), (seed, outcome)
    return "left half-written"


def test_save_that_has_only_begun():
    """A file that's just been emptied or cut is refused at once, so its writer has had no time to go on."""
    contents = version(1950)
    time.sleep = lambda _: PATH.write_bytes(contents)
    for size in range(len(contents)):
        PATH.write_bytes(contents[:size])
        assert load() != "TableError", size


derivation_table.open = SlowFile
time.sleep = lambda _: None
outcomes = collections.Counter(map(check, range(2000)))
assert outcomes["whole"] >= 50 and outcomes["changed"] >= 500, outcomes
test_save_that_has_only_begun()
