#!/usr/bin/env python3
"""A report's memory mustn't grow with the length of a history, nor a page's with its branches."""
import os

from service import call, load_entries, missing, running, sql, timed

# Each branch has 30,000 patches that no other has, with the longest ids, and lacks a fix for one.
RECORDS = """
create temporary view numbered as select n, lpad(n::text, 100, '0') as id
  from generate_series(0, 300009) n;
insert into patch (id, subject, base, is_reversal, recorded_by)
  select id, 'S', id, false, 1 from numbered;
insert into link select id, 'fixes', lpad((n - 10)::text, 100, '0'), 1
  from numbered where n >= 300000;
insert into branch (name, keeper, next_position)
  select 'b' || b, 1, 300000 from generate_series(0, 9) b;
analyze patch, link, branch;
insert into applied (branch, position, patch)
  select n % 10 + 1, n, id from numbered where n < 300000;
analyze applied;
"""

# Each of these has 300,000 entries: all different, or one patch with no fix, or one that has a fix.
LONG = {"different": "n", "repeats": "0", "repeats-with-fix": "299990"}

# A whole history of 30,000 would take about 20 MB.
os.environ["STET_MEMORY"] = "128M"

with running():
    with timed("load ten histories"):
        sql(RECORDS)
    with timed("report on each"):
        counts = [len(missing(f"b{b}")) for b in range(10)]
        assert counts == [1] * 10
    with timed("list them all on a page"):
        assert [branch["missing_count"] for branch in call("GET", "/branches")["items"]] == counts

    for name, number in LONG.items():
        with timed(f"load a long history: {name}"):
            branch = call("POST", "/branches", {"name": f"a-{name}"}, 201)["id"]
            patch = f"lpad(({number})::text, 100, '0')"
            load_entries(f"select {branch}, n, {patch} from generate_series(0, 299999) n")
    with timed("report on each long history, and list them on a page"):
        counts = [len(missing(f"a-{name}")) for name in LONG]
        assert counts == [10, 0, 1]
        page = call("GET", "/branches")["items"]
        assert [branch["missing_count"] for branch in page] == counts + [1] * 7
        affected = call("GET", f"/patches/{299990:0100}/affected")["branches"]
        names = [branch["branch"] for branch in affected]
        assert names == ["a-different", "a-repeats-with-fix", "b0"]
