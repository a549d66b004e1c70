# files: legacy/derivation_table.py
