#!/usr/bin/env python3
"""An import that adds or moves entries in hundreds of places takes seconds, however crowded they are."""
import random

from service import call, commit, commit_id, load_entries, running, send_commits, sql, timed

# The first 250,000 entries are in 50 parts, which are each due to be split.
RECORDS = """
insert into patch (id, subject, base, is_reversal, recorded_by)
  select id, 'S', id, false, 1 from generate_series(0, 299999) n, lpad(n::text, 40, '0') id;
"""
HISTORY = """
select 1, case when n < 250000 then n / 5000 else n end, n % 5000 * 1024, lpad(n::text, 40, '0')
from generate_series(0, 299999) n
"""


def import_ids(ids):
    """Returns how many entries it added."""
    return send_commits([commit(id) for id in ids], branch="long")["applied"]


def order_of(ids):
    listed = f"patch = any('{{{','.join(ids)}}}')"
    return sql(f"select patch from applied where {listed} order by position, part, place").split()


def entries_last_written():
    return int(sql("select count(*) from applied, branch where applied.xmin = branch.xmin"))


def interleave(name, listed):
    log = [id for at, old in enumerate(listed) for id in [commit_id(name, at), old]]
    assert import_ids(log) == len(listed) and order_of(log) == log


with running():
    call("POST", "/branches", {"name": "long"}, 201)
    with timed("load a history of 300,000 entries"):
        sql(RECORDS)
        load_entries(HISTORY, "branch, position, place, patch")

    with timed("add to 500 places all along it, until they've run out of room"):
        for round in range(12):
            interleave(round, [f"{n:040}" for n in range(300, 300_000, 600)])
            assert entries_last_written() < 10_000

    with timed("add to 500 places side by side, until they've run out of room"):
        for round in range(12):
            interleave(f"near {round}", [f"{n:040}" for n in range(5000, 5500)])
            assert entries_last_written() < 10_000

    with timed("move 1,000 entries from all along it"):
        log = [f"{n:040}" for n in random.Random(1).sample(range(300_000), 1000)]
        for order in [log, log[::-1], sorted(log)]:
            assert import_ids(order) == 0 and order_of(log) == order
