#!/usr/bin/env python3
"""Compares the built program with a plain model, on small tables that are drawn at random.

The proofs assume that the module answers with the file's rows, and leave out the text of each line.
This covers both, with the real module.
"""
import collections
import csv
import os
import random
import re
import subprocess

TABLES = 200
STARTS = ["1 § 1(a)", "1 § 1"]
SUBSECTIONS = ["", "", "(a)", "(a)(1)", "(b)"]
Row = collections.namedtuple("Row", ["section", "source", "date", "act"])


def draw_table(rng):
    """Most rows lead to a higher and older section, or nearly every table would be rejected."""
    rows = []
    for _ in range(rng.randrange(4, 20)):
        number = rng.choice([1, 1, 2, 3, 4, 5])
        source = rng.randint(1, 5) if rng.random() < 0.05 else rng.randint(number + 1, 7)
        rows.append(Row(
            f"1 § {number}{rng.choice(SUBSECTIONS)}",
            f"1 § {source}{rng.choice(SUBSECTIONS)}" if source <= 5 else "",
            f"{1990 if rng.random() < 0.05 else 1960 - number + rng.randrange(2)}-01-01",
            rng.choice(["An Act", 'Laws, "ch. 1"']),
        ))
    rows += rng.choices(rows, k=2)
    rng.shuffle(rows)
    return rows


def steps(rows, section):
    """Returns the rows of the section, or else of the nearest provision that encloses it."""
    enclosing = [row.section for row in rows if f"{section}(".startswith(f"{row.section}(")]
    own = [row for at, row in enumerate(rows)
           if row.section == max(enclosing, key=len, default=None) and row not in rows[:at]]
    return sorted(own, key=lambda row: -int(row.date[:4]))


def brought_in(rows, provision, date="9999"):
    """Returns the provisions inside this one that have a row before the date, in the file's order."""
    older = {row.section for row in rows if row.date < date}
    return [section for section in dict.fromkeys(row.section for row in rows)
            if section.startswith(f"{provision}(") and section in older]


def printed_steps(rows, section, traced):
    for step in steps(rows, section):
        yield step
        if step.source and step.source not in traced:
            traced.add(step.source)
            yield from printed_steps(rows, step.source, traced)


def headings(rows, start):
    found = [start, *brought_in(rows, start)]
    for heading in found:
        for step in printed_steps(rows, heading, set()):
            found += [part for part in brought_in(rows, step.source, step.date) if part not in found]
    return found


def faults(rows, route):
    """Yields the message for each cycle and each date out of order, on any way back from the route."""
    for step in steps(rows, route[-1]):
        if step.source in route:
            cycle = route[route.index(step.source):] + [step.source]
            yield "the chain has a cycle: " + ", from ".join(name(rows, section) for section in cycle)
        elif step.source:
            for older in [step.source, *brought_in(rows, step.source, step.date)]:
                for later in steps(rows, older):
                    if later.date > step.date:
                        yield (f"the dates are out of order: {name(rows, route[-1])} came from {step.source} "
                               f"on {step.date}, but {name(rows, older)} has a later step, on {later.date}")
            yield from faults(rows, route + [step.source])


def name(rows, section):
    own = steps(rows, section)
    if not own:
        return f"{section} [not in the table]"
    return section if own[0].section == section else f"{section} [part of {own[0].section}]"


def with_parts(text, parts):
    return text.replace(" [not in the table]", "") + " [see its subsections]" if parts else text


def tree(rows, section, indent, traced):
    own = steps(rows, section)
    for step in own:
        mark, below = ("", "") if len(own) == 1 else ("└─ ", "   ") if step == own[-1] else ("├─ ", "│  ")
        origin = f"from {name(rows, step.source)}" if step.source else "enacted"
        if step.source in traced and steps(rows, step.source):
            origin += " [traced above]"
        origin = with_parts(origin, brought_in(rows, step.source, step.date))
        yield f"{indent}{mark}{step.date}  {origin} by {step.act}\n"
        if step.source and step.source not in traced:
            traced.add(step.source)
            yield from tree(rows, step.source, indent + below, traced)


def can_find_rows(rows, message):
    """Whether a reader who searches the file finds a row for each step that the refusal names."""
    names = re.findall(r"(1 § [^ ,]+)(?: \[part of (.+?)\])?", message)
    cited = [section for section, _ in names]
    listed = [enclosing or section for section, enclosing in names]
    if "cycle" in message:
        return set(zip(listed, cited[1:])) <= {(row.section, row.source) for row in rows}

    date, later = re.findall(r"\d{4}-01-01", message)
    return (any(row[:3] == (listed[0], cited[1], date) for row in rows)
            and any((row.section, row.date) == (listed[2], later) for row in rows))


def check(rows, start):
    """Returns the kind of outcome that the lookup has."""
    with open("table.csv", "w", encoding="utf-8", newline="") as file:
        csv.writer(file).writerows([Row._fields, *rows])
    command = [os.environ["PROGRAM"], "table.csv", start]
    result = subprocess.run(command, capture_output=True, encoding="utf-8", timeout=60)
    outcome = result.returncode, result.stdout
    message = result.stderr.removeprefix("derivation: ").removesuffix("\n")

    if not steps(rows, start) and not brought_in(rows, start):
        assert outcome == (1, "") and message == f"{start} isn't in the table", (rows, result)
        return "not in the table"

    chains = headings(rows, start)
    if found := [fault for heading in chains for fault in faults(rows, [heading])]:
        cycles = [fault for fault in found if "cycle" in fault]
        assert outcome == (1, "") and message in (cycles or found), (rows, result)
        assert can_find_rows(rows, message), (rows, result)
        if cycles:
            return "cycle"
        return "part out of order" if re.search(r"from (.+) on .* but \1\(", message) else "out of order"

    titles = [with_parts(name(rows, start), brought_in(rows, start)), *chains[1:]]
    output = "\n".join(f"{title}\n" + "".join(tree(rows, heading, "", set()))
                       for title, heading in zip(titles, chains))
    missing = sorted(set(re.findall(r"from (.+) \[not in the table\]", output)))
    if not missing:
        assert outcome == (0, output) and message == "", (rows, result)
        return "whole" if len(chains) == 1 else "whole, with parts"

    lacked = message.removeprefix("the chain stops short of an enactment, as the table lacks ")
    assert outcome == (1, output) and sorted(lacked.split(", ")) == missing, (rows, result)
    return "gap"


outcomes = collections.Counter(
    check(draw_table(random.Random(seed)), start) for seed in range(TABLES) for start in STARTS)
assert len(outcomes) == 7 and min(outcomes.values()) >= 5, outcomes
