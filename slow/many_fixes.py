#!/usr/bin/env python3
"""Checks what README.md says of how many fixes fit in a report, with ids of 40 digits.

This needs what a script in test/ is given: PROGRAM, PORT and an empty DATABASE_URL.
"""
import pathlib
import sys

sys.path.append(str(pathlib.Path(__file__).parent.parent / "test"))
from service import call, load_entries, missing_repairs, running, sql, timed

FIXES = 350_000

# Each odd patch fixes the one before, and the branch has only the even ones.
RECORDS = f"""
insert into patch (id, subject, base, is_reversal, recorded_by)
  select id, 'subsystem: a subject of the usual length, for patch ' || n, id, false, 1
  from generate_series(0, {2 * FIXES - 1}) n, lpad(md5(n::text), 40, '0') id;
insert into link
  select lpad(md5(n::text), 40, '0'), 'fixes', lpad(md5((n - 1)::text), 40, '0'), 1
  from generate_series(1, {2 * FIXES}, 2) n;
insert into branch (name, keeper) values ('old', 1);
"""
HISTORY = f"select 1, n, lpad(md5((2 * n)::text), 40, '0') from generate_series(0, {FIXES - 1}) n"


def urgency_of_repairs():
    return [(repair["patch"], repair["urgent"]) for repair in missing_repairs("old", timeout=130)]


with running():
    with timed("load the records"):
        sql(RECORDS)
        load_entries(HISTORY)
    with timed("report all of the repairs"):
        usual = urgency_of_repairs()
        assert len(usual) == FIXES
    with timed("count them on a page"):
        assert call("GET", "/branches", timeout=130)["items"][0]["missing_count"] == FIXES

    sql(f"insert into mark select patch, 1 from link where patch <> '{usual[0][0]}'")
    with timed("report them with all but the first urgent"):
        assert urgency_of_repairs() == [(patch, True) for patch, _ in usual[1:]] + usual[:1]
