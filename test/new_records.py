#!/usr/bin/env python3
"""No report is slow just because Postgres's statistics know nothing of its records yet."""
import hashlib

from service import call, commit, running, send_commits, sql, timed

TABLES = ["patch", "link", "tag", "unlinked", "branch", "applied", "mark"]


def sha1(number):
    return hashlib.sha1(str(number).encode()).hexdigest()


def report(path):
    return call("GET", path, timeout=10)


def empty_tables():
    sql(f"truncate {', '.join(TABLES)} restart identity")


with running():
    # Otherwise the test would depend on when Postgres happens to look at the tables.
    sql("".join(f"alter table {table} set (autovacuum_enabled = off);" for table in TABLES))

    for count in [50_000, 100_000]:
        empty_tables()
        with timed(f"send a first log of {count:,} commits"):
            call("POST", "/branches", {"name": "x"}, 201)
            log = [commit(sha1(n), [f"Fixes: {sha1(n - 5)[:12]}"] if n % 10 == 9 else []) for n in range(count)]
            for start in range(0, count, 1000):
                send_commits(log[start:start + 1000], branch="x")
        with timed("report on it at once"):
            assert report("/branches/x/missing")["missing"] == []
            assert [branch["missing_count"] for branch in report("/branches")["items"]] == [0]
            assert report(f"/patches/{sha1(4)}/affected")["branches"] == []
