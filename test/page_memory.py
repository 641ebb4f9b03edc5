#!/usr/bin/env python3
"""A page of branches has to fit in not much more memory than one branch's report needs."""
import os

from service import call, running, sql, timed

# Each branch has 30,000 patches that no other has, with the longest ids, and lacks a fix for one.
RECORDS = """
create temporary view numbered as select n, lpad(n::text, 100, '0') as id
  from generate_series(0, 300009) n;
insert into patch (id, subject, base, is_reversal, recorded_by)
  select id, 'S', id, false, 1 from numbered;
insert into link select id, 'fixes', lpad((n - 10)::text, 100, '0'), 1
  from numbered where n >= 300000;
insert into branch (name, keeper, next_position)
  select 'b' || b, 1, 300000 from generate_series(0, 9) b;
analyze patch, link, branch;
insert into applied (branch, position, patch)
  select n % 10 + 1, n, id from numbered where n < 300000;
analyze applied;
"""

# One history takes about 20 MB.
os.environ["STET_MEMORY"] = "128M"

with running():
    with timed("load ten histories"):
        sql(RECORDS)
    with timed("report on each"):
        counts = [len(call("GET", f"/branches/b{b}/missing")["missing"]) for b in range(10)]
        assert counts == [1] * 10
    with timed("list them all on a page"):
        assert [branch["missing_count"] for branch in call("GET", "/branches")["items"]] == counts
