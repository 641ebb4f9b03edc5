#!/usr/bin/env python3
"""Times the reports on about as many records as the kernel has, which it loads with psql.

It needs what a script in test/ is given: PROGRAM, PORT and an empty DATABASE_URL.
"""
import hashlib
import pathlib
import sys

sys.path.append(str(pathlib.Path(__file__).parent.parent / "test"))
from service import call, missing, running, sql, timed

# Of 700,000 originals, those from 30,001 to 150,000 each fix the one 30,000 before. Ten branches
# have each applied their own copies of the first 30,000, so each lacks 120,000 repairs. The
# eleventh has applied nearly all of those repairs too, and the twelfth is a more usual branch.
RECORDS = """
insert into patch (id, subject, base, is_reversal, recorded_by)
  select md5(n::text), 'subsystem: the subject of patch ' || n, md5(n::text), false, 1
  from generate_series(1, 700000) n;
insert into link
  select md5(n::text), 'fixes', md5((n - 30000)::text), 1 from generate_series(30001, 150000) n;
insert into branch (name, keeper, next_position)
  select 'b' || b, 1, 200000 from generate_series(1, 12) b;
create temporary view backport as
  select b, n, md5(b || '/' || n) as id, md5(n::text) as source
  from generate_series(1, 10) b, generate_series(1, 30000) n;
insert into patch (id, subject, base, is_reversal, recorded_by)
  select id, 'a backport', source, false, 1 from backport;
insert into link select id, 'copies', source, 1 from backport;
insert into applied (branch, position, patch) select b, n, id from backport;
insert into applied (branch, position, patch)
  select 11, n, md5(n::text) from generate_series(1, 149900) n;
insert into applied (branch, position, patch)
  select 12, n, md5(n::text) from generate_series(119001, 149000) n;
analyze patch, link, branch, applied;
"""

# This reverts 10,000 of the first repairs, each by a patch that's recorded as fixing it.
REVERTS = """
create temporary view revert as
  select 'r' || n as id, md5(n::text) as source from generate_series(30001, 40000) n;
insert into patch (id, subject, base, is_reversal, recorded_by)
  select id, 'a revert', source, true, 1 from revert;
insert into link select id, kind, source, 1 from revert, unnest(array['undoes', 'fixes']) kind;
analyze patch, link;
"""


def original(number):
    return hashlib.md5(str(number).encode()).hexdigest()


with running() as server:
    with timed("load a million patches"):
        sql(RECORDS)
    with timed("record a patch"):
        call("POST", "/patches", {"id": "new", "subject": "New", "copies": original(1)}, 201)
    with timed("insert an entry at the start of 30,000"):
        first = call("GET", "/branches/b1/applied?limit=1")["items"][0]["id"]
        call("POST", "/branches/b1/applied", {"patches": ["new"], "before": first}, 201)
    with timed("find the branches that one patch affects"):
        assert len(call("GET", f"/patches/{original(1)}/affected")["branches"]) == 10
    with timed("report 1,000 repairs, for a branch of 30,000 patches"):
        assert missing("b12") == [original(n) for n in range(149001, 150001)]
    with timed("report 100 repairs, for a branch of 149,900 patches"):
        assert missing("b11") == [original(n) for n in range(149901, 150001)]
    with timed("report 120,000 repairs, for a branch of 30,000 patches"):
        assert missing("b1") == [original(n) for n in range(30001, 150001)]
    with timed("list a page of branches"):
        counts = [branch["missing_count"] for branch in call("GET", "/branches")["items"]]
        assert counts == [120000, 120000, 100, 1000] + [120000] * 6

    sql(REVERTS)
    with timed("find the branches that one reverted repair's cause affects"):
        affected = call("GET", f"/patches/{original(1)}/affected")["branches"]
        assert [branch["branch"] for branch in affected] == ["b11"]
    with timed("report 80,000 repairs and 10,000 withdrawn, for a branch of 30,000 patches"):
        report = call("GET", "/branches/b1/missing")
        assert len(report["missing"]) == 80000
        withdrawn = [repair["patch"] for repair in report["withdrawn"]]
        assert withdrawn == [original(n) for n in range(30001, 40001)]
    with timed("list a page of branches, with 10,000 repairs withdrawn"):
        counts = [branch["missing_count"] for branch in call("GET", "/branches")["items"]]
        assert counts == [80000, 80000, 10100, 1000] + [80000] * 6

    # A copy of one repair fixes its own follow-up, so most lists are put in order a second time.
    circle = {"copies": original(40001), "fixes": [original(70001)]}
    call("POST", "/patches", {"id": "circle", "subject": "A circle", **circle}, 201)
    with timed("list a page of branches, with a circle of fixes"):
        assert [branch["missing_count"] for branch in call("GET", "/branches")["items"]] == counts
