#!/usr/bin/env python3
"""Checks that the built program shows a section's subsections with it."""
import os
import pathlib
import random
import re
import subprocess


def look_up(rows, citation):
    pathlib.Path("table.csv").write_text("\n".join(["section,source,date,act", *rows]), encoding="utf-8")
    command = [os.environ["PROGRAM"], "table.csv", citation]
    return subprocess.run(command, capture_output=True, encoding="utf-8", timeout=60)


revised = look_up([
    "1 § 1,,1950-01-01,Act of 1950",
    "1 § 1(b),2 § 2,1960-01-01,Act of 1960",
    "2 § 2,,1940-01-01,Act of 1940",
    "1 § 10(b),,1970-01-01,Act of 1970",
], "1 § 1")
assert revised.returncode == 0 and revised.stdout == """\
1 § 1 [see its subsections]
1950-01-01  enacted by Act of 1950

1 § 1(b)
1960-01-01  from 2 § 2 by Act of 1960
1940-01-01  enacted by Act of 1940
""", revised


def is_within(section, provision):
    return f"{section}(".startswith(f"{provision}(")


# Each row has an act of its own, so a reader can tell whether it's shown. Sources are in higher
# sections, which are older, so no table has a fault.
LABELS = ["", "(a)", "(a)(1)", "(a)(1)(A)", "(aa)", "(b)(2)"]
for seed in range(100):
    rng = random.Random(seed)
    table = [(f"1 § {number}", "", 1900) for number in [2, 3, 10]]
    for _ in range(rng.randint(1, 12)):
        number = rng.choice([1, 1, 2, 3, 10])
        source = rng.choice(["", *(f"1 § {n}{rng.choice(LABELS)}" for n in [2, 3, 10] if n > number)])
        table.append((f"1 § {number}{rng.choice(LABELS)}", source, 1960 - number))
    rng.shuffle(table)
    rows = [f"{section},{source},{year}-01-01,Act {at}" for at, (section, source, year) in enumerate(table)]

    labels = rng.choice(table)[0].split("(")
    asked = "(".join(labels[:rng.randint(1, len(labels))])
    result = look_up(rows, asked)
    assert result.returncode == 0, (rows, result)

    # Every row inside the citation is shown, and so is every row inside a source that's shown.
    shown = {int(at) for at in re.findall(r" by Act (\d+)\n", result.stdout)}
    for provision in [asked, *(table[at][1] for at in shown if table[at][1])]:
        for at, (section, _, _) in enumerate(table):
            assert at in shown or not is_within(section, provision), (rows[at], result)
