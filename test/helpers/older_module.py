"""Imports legacy/derivation_table.py, for the scripts that load tables without the program."""
import pathlib
import sys

sys.path.insert(0, str(pathlib.Path(__file__).resolve().parents[2] / "legacy"))
import derivation_table
