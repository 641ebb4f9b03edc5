#!/usr/bin/env python3
"""A report's work has to grow with the number of links, and not with the ways through them."""
from service import call, running, sql, timed

WIDTH = 10_000

# One repair fixes all of the bugs, and each follow-up fixes that repair.
RECORDS = f"""
insert into patch (id, subject, base, is_reversal, recorded_by)
  select id, 'S', id, false, 1 from (
    select 'repair' union all
    select kind || n from unnest(array['bug', 'next']) kind, generate_series(1, {WIDTH}) n) t (id);
insert into link select 'repair', 'fixes', 'bug' || n, 1 from generate_series(1, {WIDTH}) n;
insert into link select 'next' || n, 'fixes', 'repair', 1 from generate_series(1, {WIDTH}) n;
insert into branch (name, keeper, next_position) values ('old', 1, {WIDTH} + 1);
insert into applied (branch, position, patch)
  select 1, n, 'bug' || n from generate_series(1, {WIDTH}) n;
analyze patch, link, branch, applied;
"""

with running():
    sql(RECORDS)
    with timed("report on a repair with many reasons and many follow-ups"):
        missing = call("GET", "/branches/old/missing")["missing"]
        assert len(missing) == WIDTH + 1 and len(missing[0]["reasons"]) == WIDTH
