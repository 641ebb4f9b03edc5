#!/usr/bin/env python3
"""Times the reports on branches that list every patch since the kernel's first.

A branch inherits nothing from the release that it forked from, so its keeper may well list them.
This needs what a script in test/ is given: PROGRAM, PORT and an empty DATABASE_URL.
"""
import pathlib
import sys

sys.path.append(str(pathlib.Path(__file__).parent.parent / "test"))
from service import call, running, sql, timed

# Of a million patches, every tenth fixes the one 30,005 before. Branch b has all but the last
# 1,000 * b, so it lacks 100 * b repairs.
RECORDS = """
insert into patch (id, subject, base, is_reversal, recorded_by)
  select md5(n::text), 'subsystem: the subject of patch ' || n, md5(n::text), false, 1
  from generate_series(1, 1000000) n;
insert into link select md5(n::text), 'fixes', md5((n - 30005)::text), 1
  from generate_series(30010, 1000000, 10) n;
insert into branch (name, keeper, next_position)
  select 'b' || b, 1, 2000000 from generate_series(0, 9) b;
analyze patch, link, branch;
insert into applied (branch, position, patch)
  select b + 1, n, md5(n::text)
  from generate_series(0, 9) b, generate_series(1, 1000000 - 1000 * b) n;
analyze applied;
"""

with running():
    with timed("load ten histories of a million patches"):
        sql(RECORDS)
    with timed("report on one of them"):
        assert len(call("GET", "/branches/b9/missing")["missing"]) == 900
    with timed("list them all on a page"):
        counts = [branch["missing_count"] for branch in call("GET", "/branches")["items"]]
        assert counts == [100 * b for b in range(10)]
