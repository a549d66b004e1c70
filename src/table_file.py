"""The Python side of table_file.stet."""
from __future__ import annotations

import datetime
import gc
import os
import threading

from stet import (
    FileChanged, Listing, LoadError, NewestRow, PartListing, PartsReply, Row, Span, SpanReply, StepsReply, Vacating)


class TableFile:
    def __init__(self, path: str, as_of: datetime.date | None):
        self._path = path
        self._as_of = as_of
        self._table = None
        self._lock = threading.Lock()

    @staticmethod
    def open(file: str, as_of: datetime.date | None) -> TableFile:
        return TableFile(file, as_of)

    def last_span(self, citation: str) -> SpanReply:
        table = self._loaded()
        newest = table.newest and NewestRow(table.newest.date, table.newest.act)
        return SpanReply(table.digest, Span(*table.span_on(citation, datetime.date.max)), newest)

    def step_back(self, citation: str, span: Span) -> StepsReply:
        table = self._loaded()
        rows = [_row(table, step) for step in table.steps_back(citation, span)]
        listing = Listing(rows[0].date, rows) if rows else None
        oldest = table.oldest_in_parts(citation, span)
        return StepsReply(table.digest, listing, oldest, _vacating(table, citation, span))

    def parts(self, citation: str, span: Span) -> PartsReply:
        table = self._loaded()
        parts = [PartListing(inner, Span(*own_span), position, oldest, newest)
                 for inner, own_span, position, oldest, newest in table.parts(citation, span)]
        return PartsReply(table.digest, parts)

    def _loaded(self):
        with self._lock:
            if self._table is None:
                # This file is imported before main starts, when nothing can recover from a crash.
                # So none of the older module's code runs until it's asked a question.
                import derivation_table

                # Neither the table nor its answers have reference cycles, and looking for them among
                # a million rows takes a fifth of the time.
                gc.disable()
                try:
                    self._table = derivation_table.DerivationTable(self._path, self._as_of)
                except OSError as error:
                    # The sandbox only allows the file that was at the path when this process began.
                    if isinstance(error, PermissionError) and os.access(self._path, os.R_OK):
                        raise FileChanged() from None
                    raise LoadError.unreadable(error.strerror) from None
                except derivation_table.FileChanged:
                    raise FileChanged() from None
                except derivation_table.TableError as error:
                    raise LoadError.damaged(error.line, error.reason) from None
            return self._table


def _row(table, step) -> Row:
    began, until = table.span_before(step.source, step.date) if step.source else (None, None)
    return Row(step.source, step.date, step.act, Span(began, until))


def _vacating(table, citation: str, span: Span) -> Vacating | None:
    widest = span.began and table.vacating_on(citation, span.began)
    return widest and Vacating(widest.date, widest.act, widest.section != citation)
