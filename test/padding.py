#!/usr/bin/env python3
"""Loads random tables with the older module, with their fields padded and without.

Either way, a good table has to give the rows that were drawn, and a damaged one the same refusal.
"""
import collections
import csv
import random
import time

from helpers.older_module import derivation_table
from helpers.tables import save

LONGEST = csv.field_size_limit()
DAMAGED_ACTS = ['"An" Act', '"An" "Act"', '"An"Act', '"An Act', '"An Act""', '"', '""', "", "An,Act", '"An","Act"']


def draw_act(rng):
    if rng.random() < 0.005:
        return "A" * LONGEST
    return "".join(rng.choices(["Act", "§", '"', '"', ",", " ", "\t"], k=rng.randrange(1, 9))).strip() or "Act"


def written(rng, field):
    needs_quotes = "," in field or field.startswith('"')
    return '"%s"' % field.replace('"', '""') if needs_quotes or rng.random() < 0.4 else field


def padding(rng):
    return " " * LONGEST if rng.random() < 0.001 else rng.choice(["", "", "", " ", " ", "\t", " \t "])


def load(text, sections):
    """Returns the sections' rows, or else the line and the reason of the refusal."""
    save(text)
    try:
        table = derivation_table.DerivationTable("table.csv")
    except derivation_table.TableError as error:
        return error.line, error.reason
    return [[section, step.source or "", str(step.date), step.act]
            for section in sections for step in table.steps_back(section)]


def check(seed):
    """Returns the kind of table that was drawn."""
    rng = random.Random(seed)
    sections = [f"1 § {n}" for n in range(rng.randint(1, 4))]
    rows = [[section, rng.choice(["", "2 § 2(a)"]), "1950-01-01", draw_act(rng)] for section in sections]
    lines = [[written(rng, field) for field in row] for row in [derivation_table.HEADER, *rows]]
    damaged_line = rng.choice([None, rng.randint(2, len(lines))])
    if damaged_line:
        lines[damaged_line - 1][-1] = rng.choice(DAMAGED_ACTS)

    mark, ending = rng.choice(["", "\ufeff"]), rng.choice(["\n", "\r\n", "\r"])
    last_ending = rng.choice([ending, ""])
    padded_lines = [[padding(rng) + field + padding(rng) for field in line] for line in lines]
    plain, padded = (load(mark + ending.join(map(",".join, table)) + last_ending, sections)
                     for table in [lines, padded_lines])

    assert plain[0] == damaged_line if damaged_line else plain == rows, seed
    assert padded == plain, seed
    return "damaged" if damaged_line else "good"


time.sleep = lambda _: None  # Nobody is saving these tables, so a refusal needn't wait.
outcomes = collections.Counter(map(check, range(10_000)))
assert min(outcomes["good"], outcomes["damaged"]) >= 4000, outcomes

# Even after a quote that's never closed, padding doesn't count toward the limit on a field's size.
unclosed = 'section,source,date,act\n1 § 1,,1950-01-01,"'
assert load(unclosed + " " * LONGEST + "\n", []) == load(unclosed + "\n", [])
