"""Builds the rows of a large table, and looks citations up in it."""
import datetime

from helpers.command import run

TABLE_ROWS = 1_000_000


def day(n):
    return datetime.date(1800, 1, 1) + datetime.timedelta(n)


def filled_up(rows, filler, size=TABLE_ROWS):
    """Follows the rows with filler(0), filler(1) and so on, up to the size. It gives them all the same act."""
    rows = list(rows)
    rows += map(filler, range(size - len(rows)))
    return [(*row, "An Act") for row in rows]


def look_up(*arguments, exit_code=0):
    outcome = run("table.csv", *arguments, timeout=120)
    assert outcome.exit_code == exit_code, outcome.errors[:1000]
    return outcome
