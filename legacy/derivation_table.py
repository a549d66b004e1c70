"""Loads a derivation table from its file, and answers one step back at a time.

The file is CSV in UTF-8, under the header section,source,date,act. Each row says that an act, on a
date, made the section from the source. A row with no source is an original enactment.

A row whose source is "vacated" isn't a step. It ends one period of the section, and of everything
inside it, and begins the next.
"""

import bisect
import collections
import contextlib
import csv
import datetime
import functools
import hashlib
import io
import itertools
import operator
import os
import re
import sys
import time

HEADER = ["section", "source", "date", "act"]
VACATED = "vacated"

# Sections are looked up by their text, so a row with any other spelling would never be found. This
# is the form that src/citation.stet prints, and test/canonical.stet checks that the two agree.
_NUMBER = r"[0-9](?:[0-9A-Za-z.-]*[0-9A-Za-z])?"
_CITATION = re.compile(r"%s § %s(?:\([0-9A-Za-z][0-9A-Za-z.-]*\))*" % (_NUMBER, _NUMBER))
_DATE = re.compile(r"[0-9]{4}-[0-9]{2}-[0-9]{2}")

# A comma and the field after it. The group leaves out the padding, and has any quoted text that the
# field begins with, and then any other text. The csv module judges whether that's a valid field.
_FIELD = re.compile(r',[ \t]*((?:"[^"]*")*(?:[^,]*[^ \t,\n]|))')

Step = collections.namedtuple("Step", ["source", "date", "act"])
_Row = collections.namedtuple("_Row", ["section", *Step._fields, "line"])
_date_of = operator.attrgetter("date")
_line_of = operator.attrgetter("line")

# The days from one vacating up to the next, whose own day is left out. An end is None if there's no
# vacating on that side.
Span = collections.namedtuple("Span", ["began", "until"])
ALL_TIME = Span(None, None)

Vacating = collections.namedtuple("Vacating", ["section", "date", "act"])

# A period of a provision inside another, that has steps of its own. Its position is the line of their
# first row, and the dates are those of the oldest and newest.
Part = collections.namedtuple("Part", ["section", "span", "position", "oldest", "newest"])


class TableError(Exception):
    """A line of the file isn't as it should be."""

    def __init__(self, line, reason):
        super().__init__("line %d: %s" % (line, reason))
        self.line = line
        self.reason = reason


class FileChanged(Exception):
    """The file was written to while it was being loaded, so what was read may not be a whole version."""


class DerivationTable:
    """A whole table, in memory. Its digest identifies the bytes that it was loaded from.

    Rows dated after `as_of` are checked, and then left out. Of the rest, `newest` is the first with the
    latest date, whether it's a step or a vacating. It's None if there are no rows.
    """

    def __init__(self, path, as_of=None):
        with _one_version(path) as (contents, digest):
            self.digest = digest
            self._steps, self._vacatings, self.newest = _group_rows(contents, as_of)
            # In the order of their text, the subsections inside any one provision are side by side.
            self._subsections = sorted(section for section in self._steps if section.endswith(")"))
            self._rows_in_parts = {}

    def steps_back(self, section, span=ALL_TIME):
        """Returns a section's steps within a span, newest first, and otherwise in the file's order.

        A repeated row counts once. A section that isn't in the table has no steps.
        """
        rows = _within(span, self._steps.get(section, []))
        steps = dict.fromkeys(Step(row.source, row.date, row.act) for row in rows)
        return sorted(steps, key=_date_of, reverse=True)

    def span_before(self, section, date):
        """Returns the span of the period that a section was in on the day before the date."""
        return self._span(section, date, bisect.bisect_left)

    def span_on(self, section, date):
        """Returns the span of the period that a section was in on the date."""
        return self._span(section, date, bisect.bisect_right)

    def vacating_on(self, section, date):
        """Returns the widest of a section's vacatings on the date, or None if it has none."""
        for provision, rows in self._vacatings_around(section):
            at = bisect.bisect_left(rows, date, key=_date_of)
            if at < len(rows) and rows[at].date == date:
                return Vacating(provision, date, rows[at].act)
        return None

    def parts(self, provision, span=ALL_TIME):
        """Returns a provision's parts in one of its periods, oldest first, and otherwise in the file's order."""
        parts = []
        for section in {row.section for row in _within(span, self._rows_inside(provision))}:
            rows, done = _within(span, self._steps[section]), 0
            while done < len(rows):
                own_span = self.span_on(section, rows[done].date)
                own = _within(own_span, rows)
                parts.append(Part(section, own_span, min(map(_line_of, own)), own[0].date, own[-1].date))
                done += len(own)
        return sorted(parts, key=lambda part: (part.oldest, part.position))

    def oldest_in_parts(self, provision, span=ALL_TIME):
        """Returns the date of the oldest step within a span in any of a provision's parts, or None."""
        rows = self._rows_inside(provision)
        first, end = _bounds(span, rows)
        return rows[first].date if first < end else None

    def _span(self, section, date, count_earlier):
        if not self._vacatings:
            return ALL_TIME
        began = until = None
        for _, rows in self._vacatings_around(section):
            at = count_earlier(rows, date, key=_date_of)
            if at > 0 and (began is None or began < rows[at - 1].date):
                began = rows[at - 1].date
            if at < len(rows) and (until is None or rows[at].date < until):
                until = rows[at].date
        return Span(began, until)

    def _vacatings_around(self, section):
        """Yields each vacated provision that is the section or encloses it, and its rows, widest first."""
        for provision in itertools.accumulate(section.split("("), "{}({}".format):
            if provision in self._vacatings:
                yield provision, self._vacatings[provision]

    def _rows_inside(self, provision):
        """Returns the rows of the steps of every provision inside this one, oldest first."""
        # A provision is asked about again for each of its periods, and each subsection that has no rows.
        if provision not in self._rows_in_parts:
            # They begin with the provision and "(", and the character after "(" is ")".
            first = bisect.bisect_left(self._subsections, provision + "(")
            end = bisect.bisect_left(self._subsections, provision + ")", first)
            if first == end:
                return []
            rows = itertools.chain.from_iterable(map(self._steps.get, self._subsections[first:end]))
            self._rows_in_parts[provision] = sorted(rows, key=_date_of)
        return self._rows_in_parts[provision]


def _within(span, rows):
    """Returns the rows that are dated within the span. They have to be oldest first."""
    first, end = _bounds(span, rows)
    return rows[first:end]


def _bounds(span, rows):
    first = bisect.bisect_left(rows, span.began, key=_date_of) if span.began else 0
    end = bisect.bisect_left(rows, span.until, key=_date_of) if span.until else len(rows)
    return first, end


# How long a save gets to go on, before a file that ends partway through a row is called malformed.
_SAVE_PAUSE_SECONDS = 0.25


@contextlib.contextmanager
def _one_version(path):
    """Gives a block the file's bytes and their digest. Raises FileChanged if it's saved before the block ends.

    That takes the place of any TableError from the block, since a half-saved file may look malformed.
    """
    with open(path, "rb") as file:
        before = os.fstat(file.fileno())
        contents = file.read()
        digest = hashlib.sha256(contents).hexdigest()
        try:
            yield contents, digest
        except TableError:
            # A copy begins by emptying the file, which is refused too quickly to see the rest come.
            if not contents.endswith((b"\n", b"\r")):
                time.sleep(_SAVE_PAUSE_SECONDS)
            _check_unchanged(file, before, digest)
            raise
        _check_unchanged(file, before, digest)


def _check_unchanged(file, before, digest):
    """Raises FileChanged if an open file has been written to since it had this status and digest."""
    # Times can miss a write that was under way, or went through a memory map. The bytes can miss one
    # that was undone.
    file.seek(0)
    has_same_bytes = hashlib.file_digest(file, "sha256").hexdigest() == digest
    after = os.fstat(file.fileno())

    # A writer can put the modified time back, but not the change time. That also moves when the file
    # loses its name to one that's renamed into place, which does the load no harm.
    has_same_times = after.st_mtime_ns == before.st_mtime_ns and (
        after.st_ctime_ns == before.st_ctime_ns or _links_and_access(after) != _links_and_access(before))
    if not (has_same_bytes and has_same_times):
        raise FileChanged


def _links_and_access(status):
    return status.st_nlink, status.st_mode, status.st_uid, status.st_gid


def _group_rows(contents, as_of):
    """Returns each section's steps, each section's vacatings, and the newest row, all up to the as-of date."""
    steps, vacatings, newest = {}, {}, None
    for line, fields in _read_rows(contents):
        try:
            row = _parse_row(line, fields)
        except ValueError as error:
            raise TableError(line, str(error)) from None
        if as_of is None or row.date <= as_of:
            rows = vacatings if row.source == VACATED else steps
            rows.setdefault(row.section, []).append(row)
            if newest is None or row.date > newest.date:
                newest = row

    # In the order of their dates, the rows of any one period are side by side.
    for rows in itertools.chain(steps.values(), vacatings.values()):
        if len(rows) > 1:
            rows.sort(key=_date_of)
    return steps, vacatings, newest


def _read_rows(contents):
    """Yields the line number and the fields of each row below the header that isn't blank."""
    try:
        contents.decode("utf-8")
    except UnicodeDecodeError as error:
        raise TableError(len(contents[:error.end].splitlines()), "the text isn't UTF-8") from None

    lines = io.TextIOWrapper(io.BytesIO(contents), encoding="utf-8-sig")
    reader = csv.reader(_without_padding(lines), strict=True, skipinitialspace=True)
    line = 1
    try:
        if [name.strip() for name in next(reader, [])] != HEADER:
            raise TableError(line, "expected the header " + ",".join(HEADER))
        line = reader.line_num + 1
        for row in reader:
            fields = [field.strip() for field in row]
            # A stray quote would otherwise swallow the rows up to the next one.
            if reader.line_num != line:
                raise TableError(line, "a quoted field isn't closed on its line")
            if any(fields):
                yield line, fields
            line += 1
    except csv.Error as error:
        raise TableError(line, "the row isn't valid CSV: %s" % error) from None


def _without_padding(lines):
    """Yields each line, without any padding that would change how the csv module reads it.

    That skips the spaces before a field. But any other padding hides a quote from it, and counts toward
    its limit on a field's size. Lines with no such padding are left alone, for speed.
    """
    size_limit = csv.field_size_limit()
    for line in lines:
        if ('"' in line and ('" ' in line or "\t" in line)) or len(line) > size_limit:
            line = ",".join(_FIELD.findall("," + line)) + "\n"
        yield line


def _parse_row(line, fields):
    if len(fields) != len(HEADER):
        raise ValueError("expected %d fields, but found %d" % (len(HEADER), len(fields)))
    section, source, date, act = fields
    if not _CITATION.fullmatch(section):
        raise ValueError("the section isn't in the form 42 § 1983(a)")
    if source and source != VACATED and not _CITATION.fullmatch(source):
        raise ValueError("the source isn't in the form 42 § 1983(a)")
    if not act:
        raise ValueError("the act is missing")
    # One act is behind many rows, so they share its name.
    return _Row(section, source or None, _parse_date(date), sys.intern(act), line)


@functools.cache  # Many rows share each date.
def _parse_date(text):
    if not _DATE.fullmatch(text):
        raise ValueError("the date isn't in the form 1948-06-25")
    try:
        return datetime.date.fromisoformat(text)
    except ValueError:
        raise ValueError("there's no such date as " + text) from None
