"""Writes tables in the working folder."""
import pathlib


def save(text, path="table.csv"):
    pathlib.Path(path).write_bytes(text.encode())
