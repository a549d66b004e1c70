"""For canonical.stet: prints whether the older module loads each text that's in texts.json."""
import csv
import json
import tempfile

from derivation_table import HEADER, DerivationTable, TableError


def sources_loaded(file, section, source):
    """Returns the sources that the module finds for the section, in a table of just that row."""
    file.seek(0)
    csv.writer(file).writerows([HEADER, [section, source, "1950-01-01", "An Act"]])
    file.truncate()
    try:
        return [step.source for step in DerivationTable(file.name).steps_back(section)]
    except TableError:
        return []


def verdict(file, text):
    return {
        "as_section": sources_loaded(file, text, "") == [None],
        "as_source": sources_loaded(file, "1 § 1", text) == [text],
    }


with open("texts.json", encoding="utf-8") as texts:
    with tempfile.NamedTemporaryFile("w", encoding="utf-8", newline="") as table:
        print(json.dumps([verdict(table, text) for text in json.load(texts)]))
