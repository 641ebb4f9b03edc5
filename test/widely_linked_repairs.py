#!/usr/bin/env python3
"""A report's work has to grow with the number of links, and not with the ways through them.

Each shape has a hundred million such ways, so a search that tried them all would time out.
"""
import itertools

from service import call, running, sql, timed

WIDTH = 10_000

# A branch has only `root`, which each `early` patch fixes. One repair fixes all of those, and each
# `late` patch fixes the repair. Either kind of link may name the repair, or another `copy` each time.
RECORDS = """
create temporary view numbers as select generate_series(1, {width}) n;
insert into patch (id, subject, base, is_reversal, recorded_by)
  select '{shape}.' || id, 'S', '{shape}.' || base, false, 1 from (
    values ('root', 'root'), ('repair', 'repair')
    union all select 'early' || n, 'early' || n from numbers
    union all select 'late' || n, 'late' || n from numbers
    union all select 'copy' || n, 'repair' from numbers) patches (id, base);
insert into link select '{shape}.' || patch, kind, '{shape}.' || target, 1 from numbers, lateral (
  values ('copy' || n, 'copies', 'repair'), ('early' || n, 'fixes', 'root'),
    ({fixer}, 'fixes', 'early' || n), ('late' || n, 'fixes', {fixed})) links (patch, kind, target);
analyze patch, link;
"""
NAMES = ["'repair'", "'copy' || n"]

with running():
    for shape, (fixer, fixed) in enumerate(itertools.product(NAMES, NAMES)):
        sql(RECORDS.format(width=WIDTH, shape=shape, fixer=fixer, fixed=fixed))
        call("POST", "/branches", {"name": "old"}, 201)
        call("POST", "/branches/old/applied", {"patches": [f"{shape}.root"]}, 201)
        with timed(f"report where {fixer} fixes many patches, and many fix {fixed}"):
            report = call("GET", "/branches/old/missing")
            missing = report["missing"]
            assert len(missing) == 2 * WIDTH + 1 and len(missing[WIDTH]["reasons"]) == WIDTH
            assert call("GET", f"/patches/{shape}.root/affected")["branches"] == [report]
            assert call("GET", "/branches")["items"][0]["missing_count"] == len(missing)
        with timed("report with the last repair urgent, which needs half of the others"):
            call("PUT", f"/patches/{missing[-1]['patch']}/urgent", expect=204)
            report = call("GET", "/branches/old/missing")
            urgent = {**missing[-1], "urgent": True}
            assert report["missing"] == missing[:WIDTH + 1] + [urgent] + missing[WIDTH + 1:-1]
            assert call("GET", f"/patches/{shape}.root/affected")["branches"] == [report]
        call("DELETE", "/branches/old", expect=204)
