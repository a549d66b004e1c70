#!/usr/bin/env python3
"""Compares the built program with a plain model, on small tables that are drawn at random.

The proofs assume that the module answers with the file's rows, and leave out the text of each line.
This covers both, with the real module.
"""
import collections
import csv
import os
import random
import re
import subprocess

LOOKUPS = 200
START = "1 § 1(a)"
SUBSECTIONS = ["", "", "(a)", "(a)(1)", "(b)"]
Row = collections.namedtuple("Row", ["section", "source", "date", "act"])


def draw_table(rng):
    """Most rows lead to a higher and older section, or nearly every table would be rejected."""
    rows = []
    for _ in range(rng.randrange(4, 20)):
        number = rng.choice([1, 1, 2, 3, 4, 5])
        source = rng.randint(1, 5) if rng.random() < 0.05 else rng.randint(number + 1, 7)
        rows.append(Row(
            f"1 § {number}{rng.choice(SUBSECTIONS)}",
            f"1 § {source}{rng.choice(SUBSECTIONS)}" if source <= 5 else "",
            f"{1990 if rng.random() < 0.05 else 1960 - number + rng.randrange(2)}-01-01",
            rng.choice(["An Act", 'Laws, "ch. 1"']),
        ))
    rows += rng.choices(rows, k=2)
    rng.shuffle(rows)
    return rows


def steps(rows, section):
    """Returns the rows of the section, or else of the nearest provision that encloses it."""
    enclosing = [row.section for row in rows if f"{section}(".startswith(f"{row.section}(")]
    own = [row for at, row in enumerate(rows)
           if row.section == max(enclosing, key=len, default=None) and row not in rows[:at]]
    return sorted(own, key=lambda row: -int(row.date[:4]))


def faults(rows, route):
    """Yields the message for each cycle and each date out of order, on any way back from the route."""
    for step in steps(rows, route[-1]):
        if step.source in route:
            cycle = route[route.index(step.source):] + [step.source]
            yield "the chain has a cycle: " + ", from ".join(name(rows, section) for section in cycle)
        elif step.source:
            for later in steps(rows, step.source):
                if later.date > step.date:
                    yield (f"the dates are out of order: {name(rows, route[-1])} came from {step.source} "
                           f"on {step.date}, but {name(rows, step.source)} has a later step, on {later.date}")
            yield from faults(rows, route + [step.source])


def name(rows, section):
    own = steps(rows, section)
    if not own:
        return f"{section} [not in the table]"
    return section if own[0].section == section else f"{section} [part of {own[0].section}]"


def tree(rows, section, indent, traced):
    own = steps(rows, section)
    for step in own:
        mark, below = ("", "") if len(own) == 1 else ("└─ ", "   ") if step == own[-1] else ("├─ ", "│  ")
        origin = f"from {name(rows, step.source)}" if step.source else "enacted"
        is_repeat = step.source in traced and steps(rows, step.source)
        yield f"{indent}{mark}{step.date}  {origin}{' [traced above]' if is_repeat else ''} by {step.act}\n"
        if step.source and step.source not in traced:
            traced.add(step.source)
            yield from tree(rows, step.source, indent + below, traced)


def can_find_rows(rows, message):
    """Whether a reader who searches the file finds a row for each step that the refusal names."""
    names = re.findall(r"(1 § [^ ,]+)(?: \[part of (.+?)\])?", message)
    cited = [section for section, _ in names]
    listed = [enclosing or section for section, enclosing in names]
    if "cycle" in message:
        return set(zip(listed, cited[1:])) <= {(row.section, row.source) for row in rows}

    date, later = re.findall(r"\d{4}-01-01", message)
    return (any(row[:3] == (listed[0], cited[1], date) for row in rows)
            and any((row.section, row.date) == (listed[2], later) for row in rows))


def check(rows):
    """Returns the kind of outcome that the table has."""
    with open("table.csv", "w", encoding="utf-8", newline="") as file:
        csv.writer(file).writerows([Row._fields, *rows])
    command = [os.environ["PROGRAM"], "table.csv", START]
    result = subprocess.run(command, capture_output=True, encoding="utf-8", timeout=60)
    outcome = result.returncode, result.stdout
    message = result.stderr.removeprefix("derivation: ").removesuffix("\n")

    if not steps(rows, START):
        assert outcome == (1, "") and message == f"{START} isn't in the table", (rows, result)
        return "not in the table"

    if found := list(faults(rows, [START])):
        assert can_find_rows(rows, message), (rows, result)
        cycles = [fault for fault in found if "cycle" in fault]
        assert outcome == (1, "") and message in (cycles or found), (rows, result)
        return "cycle" if cycles else "out of order"

    traced = set()
    chain = name(rows, START) + "\n" + "".join(tree(rows, START, "", traced))
    missing = sorted(section for section in traced if not steps(rows, section))
    if not missing:
        assert outcome == (0, chain) and message == "", (rows, result)
        return "whole"

    lacked = message.removeprefix("the chain stops short of an enactment, as the table lacks ")
    assert outcome == (1, chain) and sorted(lacked.split(", ")) == missing, (rows, result)
    return "gap"


outcomes = collections.Counter(check(draw_table(random.Random(seed))) for seed in range(LOOKUPS))
assert len(outcomes) == 5 and min(outcomes.values()) >= 5, outcomes
