#!/usr/bin/env python3
"""Two servers each import a log for 90 seconds, while someone records about four patches a second.

This needs what a script in test/ is given: PROGRAM, PORT and an empty DATABASE_URL.
"""
import collections
import itertools
import pathlib
import random
import sys
import time
from concurrent.futures import ThreadPoolExecutor

sys.path.append(str(pathlib.Path(__file__).parent.parent / "test"))
from service import call, commit, commit_id, running, send, send_commits, timed

mainline = [commit_id("main", n) for n in range(100_000)]


def import_call(server, number):
    draw = random.Random(f"{server} {number}")
    tags = lambda: map(str.format, ["commit {} upstream.", "Fixes: {}"], draw.sample(mainline, 2))
    commits = [commit(commit_id(f"{server} {number}", n), tags()) for n in range(1000)]
    return send("POST", "/commits", {"commits": commits, "branch": f"b{server}"}, server=server)[0]


def patch_call(number):
    patch = {"id": commit_id("by hand", number), "subject": "S", "fixes": [random.Random(number).choice(mainline)]}
    status, _ = send("POST", "/patches", patch)
    time.sleep(0.2)
    return status


def statuses(make_call):
    end = time.monotonic() + 90
    return collections.Counter(map(make_call, itertools.takewhile(lambda _: time.monotonic() < end, itertools.count())))


with running(), running(1), ThreadPoolExecutor(3) as pool:
    with timed("import 100,000 commits"):
        for start in range(0, len(mainline), 1000):
            send_commits([commit(id) for id in mainline[start:start + 1000]])
    for server in range(2):
        call("POST", "/branches", {"name": f"b{server}"}, 201)

    counts = list(pool.map(statuses, [lambda n: import_call(0, n), lambda n: import_call(1, n), patch_call]))
    print(*counts)
    assert [list(count) for count in counts] == [[200], [200], [201]]
