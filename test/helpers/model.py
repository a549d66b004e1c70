"""A plain model of a lookup, which shares no code with the program, and a check that the two agree."""
import collections
import datetime
import random
import re

from helpers.command import run
from helpers.tables import write_table

TABLES = 200
STARTS = ["1 § 1(a)", "1 § 1"]
SUBSECTIONS = ["", "", "(a)", "(a)(1)", "(b)"]
Row = collections.namedtuple("Row", ["section", "source", "date", "act"])
FIRST_DAY, LAST_DAY = "0000-00-00", "9999-99-99"  # These stand for no date.


class Period(collections.namedtuple("Period", ["citation", "began", "until"])):
    def __str__(self):
        return self.citation if self.until == LAST_DAY else f"{self.citation} [until {self.until}]"


def draw_table(rng):
    """Most rows lead to a higher and older section, or nearly every table would be rejected."""
    rows = []
    for _ in range(rng.randrange(4, 20)):
        number = rng.choice([1, 1, 2, 3, 4, 5])
        source = rng.randint(1, 5) if rng.random() < 0.05 else rng.randint(number + 1, 7)
        rows.append(Row(
            f"1 § {number}{rng.choice(SUBSECTIONS)}",
            f"1 § {source}{rng.choice(SUBSECTIONS)}" if source <= 5 else "",
            f"{1990 if rng.random() < 0.05 else 1960 - number + rng.randrange(2)}-01-01",
            rng.choice(["An Act", 'Laws, "ch. 1"']),
        ))
    rows += rng.choices(rows, k=2)
    rng.shuffle(rows)
    return rows


def is_within(section, provision):
    return f"{section}(".startswith(f"{provision}(")


def vacatings(rows, citation):
    return [row for row in rows if row.source == "vacated" and is_within(citation, row.section)]


def period_on(rows, citation, day):
    cuts = [row.date for row in vacatings(rows, citation)]
    return Period(citation,
                  max((cut for cut in cuts if cut <= day), default=FIRST_DAY),
                  min((cut for cut in cuts if cut > day), default=LAST_DAY))


def day_before(date):
    return str(datetime.date.fromisoformat(date) - datetime.timedelta(1))


def source_of(rows, step):
    return step.source and period_on(rows, step.source, day_before(step.date))


def steps(rows, period):
    """Returns the period's steps, or else those of the nearest enclosing provision that it may follow."""
    usable = [row for row in dict.fromkeys(rows)
              if row.source != "vacated"
              and is_within(period.citation, row.section)
              and period.began <= row.date < period.until
              and not period_on(rows, row.section, row.date).began < period.began]
    nearest = max((row.section for row in usable), key=len, default=None)
    return sorted((row for row in usable if row.section == nearest), key=lambda row: row.date, reverse=True)


def parts_on(rows, provision, day):
    """Returns the periods that the provision's parts were in on the day, and had a step in by then."""
    own = [(period_on(rows, row.section, row.date), row.date) for row in rows
           if row.source != "vacated" and row.section.startswith(f"{provision}(")]
    older = {part for part, date in own if date <= day and part == period_on(rows, part.citation, day)}
    return [part for part in dict.fromkeys(part for part, _ in own) if part in older]


def brought_in(rows, step):
    return parts_on(rows, step.source, day_before(step.date)) if step.source else []


def printed_steps(rows, section, traced):
    for step in steps(rows, section):
        yield step
        if (source := source_of(rows, step)) and source not in traced:
            traced.add(source)
            yield from printed_steps(rows, source, traced)


def headings(rows, start):
    found = [start, *parts_on(rows, start.citation, LAST_DAY)]
    for heading in found:
        for step in printed_steps(rows, heading, set()):
            found += [part for part in brought_in(rows, step) if part not in found]
    return found


def faults(rows, route):
    """Yields the message for each cycle and each date out of order, on any way back from the route."""
    for step in steps(rows, route[-1]):
        source = source_of(rows, step)
        if source in route:
            cycle = route[route.index(source):] + [source]
            yield "the chain has a cycle: " + ", from ".join(name(rows, section) for section in cycle)
        elif source:
            for older in [source, *brought_in(rows, step)]:
                for later in steps(rows, older):
                    if later.date > step.date:
                        yield (f"the dates are out of order: {name(rows, route[-1])} came from {source} "
                               f"on {step.date}, but {name(rows, older)} has a later step, on {later.date}")
            yield from faults(rows, route + [source])


def name(rows, section, marks=""):
    own = steps(rows, section)
    if not own:
        return f"{section}{marks} [not in the table]"
    return f"{section}{marks}" + ("" if own[0].section == section.citation else f" [part of {own[0].section}]")


def with_parts(text, parts):
    return text.replace(" [not in the table]", "") + " [see its subsections]" if parts else text


def tree(rows, section, indent, traced):
    own = steps(rows, section)
    for step in own:
        mark, below = ("", "") if len(own) == 1 else ("└─ ", "   ") if step == own[-1] else ("├─ ", "│  ")
        source = source_of(rows, step)
        origin = f"from {name(rows, source)}" if source else "enacted"
        if source in traced and steps(rows, source):
            origin += " [traced above]"
        origin = with_parts(origin, brought_in(rows, step))
        yield f"{indent}{mark}{step.date}  {origin} by {step.act}\n"
        if source and source not in traced:
            traced.add(source)
            yield from tree(rows, source, indent + below, traced)


def vacating_notes(rows, period):
    """Returns what may follow a missing period's name."""
    return [f" (earlier use ended {row.date} by {row.act})"
            for row in vacatings(rows, period.citation) if row.date == period.began] or [""]


def can_find_rows(rows, message):
    """Whether a reader who searches the file finds a row for each step that the refusal names."""
    message = re.sub(r" \[until .+?\]", "", message)
    names = re.findall(r"(1 § [^ ,]+)(?: \[part of (.+?)\])?", message)
    cited = [section for section, _ in names]
    listed = [enclosing or section for section, enclosing in names]
    if "cycle" in message:
        return set(zip(listed, cited[1:])) <= {(row.section, row.source) for row in rows}

    date, later = re.findall(r"\d{4}-01-0\d", message)
    return (any(row[:3] == (listed[0], cited[1], date) for row in rows)
            and any((row.section, row.date) == (listed[2], later) for row in rows))


def with_currency(rows, result, as_of_mark):
    """Returns what a lookup's result becomes with --currency."""
    exit_code, output, errors = result
    if not rows:
        return result
    latest = max(row.date for row in rows)
    act = next(row.act for row in rows if row.date == latest)
    line = f"Table current through {act} ({latest}){as_of_mark}\n"
    if output:
        return exit_code, f"{output}\n{line}", errors
    return exit_code, output, errors + line if "isn't in the table" in errors else errors


def check(all_rows, citation, as_of=None):
    """Returns the kind of outcome that the lookup has."""
    arguments = ["table.csv", citation, *(["--as-of", as_of] if as_of else [])]
    write_table(all_rows, line_ending="\r\n")
    result, currency = run(*arguments), run(*arguments, "--currency")
    outcome = result[:2]
    message = result[2].removeprefix("derivation: ").removesuffix("\n")
    case = all_rows, citation, as_of, result

    rows = [row for row in all_rows if row.date <= (as_of or LAST_DAY)]
    if rows != all_rows:
        # The model allows a choice of messages, but later rows mustn't even change that.
        write_table(rows, line_ending="\r\n")
        assert run(*arguments) == result, case
    as_of_mark = f" [as of {as_of}]" if as_of else ""
    assert currency == with_currency(rows, result, as_of_mark), case

    start = period_on(rows, citation, LAST_DAY)
    own_parts = parts_on(rows, citation, LAST_DAY)
    if not steps(rows, start) and not own_parts:
        assert outcome == (1, ""), case
        notes = vacating_notes(rows, start)
        assert message in [f"{start} isn't in the table{note}{as_of_mark}" for note in notes], case
        return "not in the table"

    chains = headings(rows, start)
    if found := [fault for heading in chains for fault in faults(rows, [heading])]:
        cycles = [fault for fault in found if "cycle" in fault]
        assert outcome == (1, "") and message in (cycles or found), case
        assert can_find_rows(rows, message), case
        if cycles:
            return "cycle"
        return "part out of order" if re.search(r"from (1 § \S+) .* but \1\(", message) else "out of order"

    marks = as_of_mark + (f" [earlier use ended {start.began}]" if start.began != FIRST_DAY else "")
    titles = [with_parts(name(rows, start, marks), own_parts), *chains[1:]]
    output = "\n".join(f"{title}\n" + "".join(tree(rows, heading, "", set()))
                       for title, heading in zip(titles, chains))
    missing = {source for heading in chains for step in printed_steps(rows, heading, set())
               if (source := source_of(rows, step)) and not steps(rows, source) and not brought_in(rows, step)}
    if not missing:
        assert outcome == (0, output) and message == "", case
        return "whole" if len(chains) == 1 else "whole, with parts"

    lacked = message.removeprefix("the chain stops short of an enactment, as the table lacks ").split(", ")
    assert outcome == (1, output) and len(lacked) == len(missing), case
    for period in missing:
        assert any(f"{period}{note}" in lacked for note in vacating_notes(rows, period)), case
    return "gap"


def check_many(check_one):
    outcomes = collections.Counter(
        check_one(random.Random(seed), start) for seed in range(TABLES) for start in STARTS)
    assert len(outcomes) == 7 and min(outcomes.values()) >= 5, outcomes
