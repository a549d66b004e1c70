"""Writes tables in the working folder."""
import csv
import io
import pathlib


def table_text(rows, line_ending="\n"):
    text = io.StringIO(newline="")
    csv.writer(text, lineterminator=line_ending).writerows([("section", "source", "date", "act"), *rows])
    return text.getvalue()


def save(text, path="table.csv"):
    pathlib.Path(path).write_bytes(text.encode())


def write_table(rows, line_ending="\n"):
    save(table_text(rows, line_ending))
