#!/usr/bin/env python3
"""The reports are quick straight after a first import."""
import hashlib

from service import call, commit, empty_tables, report, running, send_log, timed


def sha1(number):
    return hashlib.sha1(str(number).encode()).hexdigest()


with running():
    for count in [50_000, 100_000]:
        empty_tables()
        with timed(f"send a first log of {count:,} commits"):
            call("POST", "/branches", {"name": "x"}, 201)
            log = [commit(sha1(n), [f"Fixes: {sha1(n - 5)[:12]}"] if n % 10 == 9 else []) for n in range(count)]
            send_log(log, branch="x")
        with timed("report on it at once"):
            assert report("/branches/x/missing")["missing"] == []
            assert [branch["missing_count"] for branch in report("/branches")["items"]] == [0]
            assert report(f"/patches/{sha1(4)}/affected")["branches"] == []
