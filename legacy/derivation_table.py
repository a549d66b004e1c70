"""Loads a derivation table from its file, and answers one step back at a time.

The file is CSV in UTF-8, under the header section,source,date,act. Each row says that an act, on a
date, made the section from the source. A row with no source is an original enactment.
"""

import bisect
import collections
import csv
import datetime
import hashlib
import io
import re
import sys

HEADER = ["section", "source", "date", "act"]

# Sections are looked up by their text, so a row with any other spelling would never be found. This
# is the form that src/citation.stet prints, and test/canonical.stet checks that the two agree.
_NUMBER = r"[0-9](?:[0-9A-Za-z.-]*[0-9A-Za-z])?"
_CITATION = re.compile(r"%s § %s(?:\([0-9A-Za-z][0-9A-Za-z.-]*\))*" % (_NUMBER, _NUMBER))
_DATE = re.compile(r"[0-9]{4}-[0-9]{2}-[0-9]{2}")

Step = collections.namedtuple("Step", ["source", "date", "act"])

# A provision inside another, that has rows of its own. Positions are in the order of first rows, and
# the dates are those of its oldest and newest steps.
Part = collections.namedtuple("Part", ["section", "position", "oldest", "newest"])


class TableError(Exception):
    """A line of the file isn't as it should be."""

    def __init__(self, line, reason):
        super().__init__("line %d: %s" % (line, reason))
        self.line = line
        self.reason = reason


class DerivationTable:
    """A whole table, in memory. Its digest identifies the bytes that it was loaded from.

    Rows dated after `as_of` are checked, and then left out.
    """

    def __init__(self, path, as_of=None):
        with open(path, "rb") as file:
            contents = file.read()
        self.digest = hashlib.sha256(contents).hexdigest()
        self._steps = {}
        for line, fields in _read_rows(contents):
            try:
                section, step = _parse_row(fields)
            except ValueError as error:
                raise TableError(line, str(error)) from None
            if as_of is None or step.date <= as_of:
                self._steps.setdefault(section, []).append(step)

        # In the order of their text, the subsections inside any one provision are side by side.
        self._subsections = [section for section in self._steps if section.endswith(")")]
        self._by_text = sorted(range(len(self._subsections)), key=self._subsections.__getitem__)
        self._oldest_in_parts = {}

    def steps_back(self, section):
        """Returns the steps that made a section, newest first, and otherwise in the file's order.

        A repeated row counts once. A section that isn't in the table has no steps.
        """
        steps = dict.fromkeys(self._steps.get(section, []))
        return sorted(steps, key=lambda step: step.date, reverse=True)

    def parts(self, provision):
        """Returns the parts of a provision at any depth, oldest first, and otherwise in the file's order."""
        parts = []
        for position in self._positions_inside(provision):
            section = self._subsections[position]
            dates = [step.date for step in self._steps[section]]
            parts.append(Part(section, position, min(dates), max(dates)))
        return sorted(parts, key=lambda part: (part.oldest, part.position))

    def oldest_in_parts(self, provision):
        """Returns the date of the oldest step in any of a provision's parts, or None if it has no parts."""
        # A provision is asked about again for each of its subsections that has no rows.
        if provision not in self._oldest_in_parts and (positions := self._positions_inside(provision)):
            self._oldest_in_parts[provision] = min(
                step.date for position in positions for step in self._steps[self._subsections[position]])
        return self._oldest_in_parts.get(provision)

    def _positions_inside(self, provision):
        # They begin with the provision and "(", and the character after "(" is ")".
        first = bisect.bisect_left(self._by_text, provision + "(", key=self._subsections.__getitem__)
        end = bisect.bisect_left(self._by_text, provision + ")", first, key=self._subsections.__getitem__)
        return self._by_text[first:end]


def _read_rows(contents):
    """Yields the line number and the fields of each row below the header that isn't blank."""
    try:
        contents.decode("utf-8")
    except UnicodeDecodeError as error:
        raise TableError(len(contents[:error.end].splitlines()), "the text isn't UTF-8") from None

    lines = io.TextIOWrapper(io.BytesIO(contents), encoding="utf-8-sig", newline="")
    reader = csv.reader(lines, strict=True)
    line = 1
    try:
        if [name.strip() for name in next(reader, [])] != HEADER:
            raise TableError(line, "expected the header " + ",".join(HEADER))
        line = reader.line_num + 1
        for row in reader:
            fields = [field.strip() for field in row]
            # A stray quote would otherwise swallow the rows up to the next one.
            if reader.line_num != line:
                raise TableError(line, "a quoted field isn't closed on its line")
            if any(fields):
                yield line, fields
            line += 1
    except csv.Error as error:
        raise TableError(line, "the row isn't valid CSV: %s" % error) from None


def _parse_row(fields):
    if len(fields) != len(HEADER):
        raise ValueError("expected %d fields, but found %d" % (len(HEADER), len(fields)))
    section, source, date, act = fields
    if not _CITATION.fullmatch(section):
        raise ValueError("the section isn't in the form 42 § 1983(a)")
    if source and not _CITATION.fullmatch(source):
        raise ValueError("the source isn't in the form 42 § 1983(a)")
    if not act:
        raise ValueError("the act is missing")
    # One act is behind many rows, so they share its name.
    return section, Step(source or None, _parse_date(date), sys.intern(act))


def _parse_date(text):
    if not _DATE.fullmatch(text):
        raise ValueError("the date isn't in the form 1948-06-25")
    try:
        return datetime.date.fromisoformat(text)
    except ValueError:
        raise ValueError("there's no such date as " + text) from None
