#!/usr/bin/env python3
"""Checks that the built program shows a section's subsections with it."""
import random
import re

from helpers.command import run
from helpers.model import is_within
from helpers.tables import save, table_text

save("""\
section,source,date,act
1 § 1,,1950-01-01,Act of 1950
1 § 1(b),2 § 2,1960-01-01,Act of 1960
2 § 2,,1940-01-01,Act of 1940
1 § 10(b),,1970-01-01,Act of 1970""")
revised = run("table.csv", "1 § 1")
assert revised.exit_code == 0 and revised.output == """\
1 § 1 [see its subsections]
1950-01-01  enacted by Act of 1950

1 § 1(b)
1960-01-01  from 2 § 2 by Act of 1960
1940-01-01  enacted by Act of 1940
""", revised

# Each row has an act of its own, so a reader can tell whether it's shown. Sources are in higher
# sections, which are older, so no table has a fault.
LABELS = ["", "(a)", "(a)(1)", "(a)(1)(A)", "(aa)", "(b)(2)"]
for seed in range(100):
    rng = random.Random(seed)
    table = [(f"1 § {number}", "", 1900) for number in [2, 3, 10]]
    for _ in range(rng.randint(1, 12)):
        number = rng.choice([1, 1, 2, 3, 10])
        source = rng.choice(["", *(f"1 § {n}{rng.choice(LABELS)}" for n in [2, 3, 10] if n > number)])
        table.append((f"1 § {number}{rng.choice(LABELS)}", source, 1960 - number))
    rng.shuffle(table)
    rows = [(section, source, f"{year}-01-01", f"Act {at}") for at, (section, source, year) in enumerate(table)]

    labels = rng.choice(table)[0].split("(")
    asked = "(".join(labels[:rng.randint(1, len(labels))])
    save(table_text(rows).removesuffix("\n"))
    outcome = run("table.csv", asked)
    assert outcome.exit_code == 0, (rows, outcome)

    # Every row inside the citation is shown, and so is every row inside a source that's shown.
    shown = {int(at) for at in re.findall(r" by Act (\d+)\n", outcome.output)}
    for provision in [asked, *(table[at][1] for at in shown if table[at][1])]:
        for at, (section, _, _) in enumerate(table):
            assert at in shown or not is_within(section, provision), (rows[at], outcome)
