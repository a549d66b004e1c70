#!/usr/bin/env python3
"""Compares the built program with the model in helpers/model.py, on tables with vacatings, and as of dates."""
from helpers.model import SUBSECTIONS, Row, check, check_many, draw_table


def draw_day(rng):
    """Days are often the same, or next to each other."""
    return f"{rng.choice([1955, 1957, 1958, 1959, 1960, 1990])}-01-0{rng.choice([1, 1, 2])}"


def draw_table_with_vacatings(rng):
    """A vacating lets a number be used again, so these have more steps that are late or lead back."""
    rows = draw_table(rng)
    for at in range(rng.randint(1, 5)):
        section, date = f"1 § {rng.choice([1, 1, 2, 3, 4, 5])}{rng.choice(SUBSECTIONS)}", draw_day(rng)
        rows.append(Row(section, "vacated", date, f"Repeal {at}"))
        if rng.random() < 0.7:
            source = rng.choice(["", section, f"1 § {rng.randint(1, 5)}{rng.choice(SUBSECTIONS)}"])
            rows.append(Row(section + rng.choice(["", "", "(a)"]), source, max(date, draw_day(rng)), "Reuse"))
    rng.shuffle(rows)
    return rows


check_many(lambda rng, start: check(
    draw_table_with_vacatings(rng), start, as_of=rng.choice([None, None, draw_day(rng)])))
