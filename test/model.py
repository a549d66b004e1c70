#!/usr/bin/env python3
"""Compares the built program with the model in helpers/model.py, on small tables that are drawn at random.

The proofs assume that the module answers with the file's rows and periods, and leave out the text of each line.
This covers both, with the real module.
"""
from helpers.model import check, check_many, draw_table

check_many(lambda rng, start: check(draw_table(rng), start))
