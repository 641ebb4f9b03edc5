#!/usr/bin/env python3
"""Times the reports on ten full histories, with no repeats and the longest ids.

This needs what a script in test/ is given: PROGRAM, PORT and an empty DATABASE_URL.
"""
import pathlib
import sys

sys.path.append(str(pathlib.Path(__file__).parent.parent / "test"))
from service import call, load_entries, missing, running, sql, timed

# Every tenth patch fixes the one 30,005 before. Branch b has 2,000,000 of them, after the first
# 1,000 * b, so it lacks 1,000 - 100 * b repairs.
RECORDS = """
insert into patch (id, subject, base, is_reversal, recorded_by)
  select id, 'subsystem: the subject of patch ' || n, id, false, 1
  from generate_series(1, 2010000) n, lpad(md5(n::text), 100, '0') id;
insert into link
  select lpad(md5(n::text), 100, '0'), 'fixes', lpad(md5((n - 30005)::text), 100, '0'), 1
  from generate_series(30010, 2010000, 10) n;
insert into branch (name, keeper) select 'b' || b, 1 from generate_series(0, 9) b;
"""
HISTORIES = """
select b + 1, n, lpad(md5((n + 1000 * b)::text), 100, '0')
from generate_series(0, 9) b, generate_series(1, 2000000) n order by b, n
"""

with running():
    with timed("load ten full histories"):
        sql(RECORDS)
        load_entries(HISTORIES)
    with timed("report on one of them"):
        assert len(missing("b0")) == 1000
    with timed("list them all on a page"):
        page = call("GET", "/branches", timeout=130)
        assert [branch["missing_count"] for branch in page["items"]] == list(range(1000, 0, -100))
    with timed("load another, which Postgres's statistics know nothing of"):
        sql("""
            alter table applied set (autovacuum_enabled = off);
            insert into branch (name, keeper, next_position) values ('new', 1, 2000001);
            insert into applied (branch, position, patch) select 11, position, patch from applied where branch = 1;
            """)
    with timed("report on that"):
        assert len(missing("new")) == 1000
