#!/usr/bin/env python3
"""Imports through several servers all succeed, and so does every kind of write that's made meanwhile."""
import itertools
import random
from concurrent.futures import ThreadPoolExecutor

from service import call, commit, commit_id, running, send_commits, sql, timed

SERVERS = 3
mainline = [commit_id("main", n) for n in range(20_000)]
numbers = itertools.count()


def send_log(server, name):
    draw = random.Random(f"{name} {server}")
    tags = lambda: map(str.format, ["commit {} upstream.", "Fixes: {}"], draw.sample(mainline, 2))
    for part in range(2):
        commits = [commit(commit_id(f"{name} {server} {part}", n), tags()) for n in range(1000)]
        reply = call("POST", "/commits", {"commits": commits, "branch": f"b{server}"}, server=server)
        assert reply == {"recorded": 1000, "applied": 1000, "unlinked": []}


def record_a_patch(draw):
    patch = {"id": commit_id("by hand", next(numbers)), "subject": "S", "fixes": [draw.choice(mainline)]}
    call("POST", "/patches", patch, 201)


def link_and_retract(draw):
    path = f"/patches/spare/copies/{draw.choice(mainline)}"
    call("PUT", path, expect=204)
    call("DELETE", path, expect=204)


def mark_and_unmark(draw):
    path = f"/patches/{draw.choice(mainline)}/urgent"
    call("PUT", path, expect=204)
    call("DELETE", path, expect=204)


def add_and_remove_an_entry(draw):
    path = f"/branches/b{draw.randrange(SERVERS)}/applied"
    [entry] = call("POST", path, {"patches": [draw.choice(mainline)]}, 201)["entries"]
    call("DELETE", f"{path}/{entry}", expect=204)


def change_branches(draw):
    call("POST", "/branches", {"name": "spare"}, 201)
    call("PUT", f"/branches/b{draw.randrange(SERVERS)}/keeper", {"account": 1}, 204)
    call("DELETE", "/branches/spare", expect=204)


WRITES = [record_a_patch, link_and_retract, mark_and_unmark, add_and_remove_an_entry, change_branches]

with running(), running(1), running(2), ThreadPoolExecutor(SERVERS) as pool:
    for start in range(0, len(mainline), 1000):
        send_commits([commit(id) for id in mainline[start:start + 1000]])
    call("POST", "/patches", {"id": "spare", "subject": "S"}, 201)
    for server in range(SERVERS):
        call("POST", "/branches", {"name": f"b{server}"}, 201)

    for write in WRITES:
        with timed(f"import through each server, and {write.__name__.replace('_', ' ')} without a pause"):
            imports = [pool.submit(send_log, server, write.__name__) for server in range(SERVERS)]
            draw = random.Random(1)
            while not all(one.done() for one in imports):
                write(draw)
            for one in imports:
                one.result()
    assert int(sql("select count(*) from applied")) == len(WRITES) * SERVERS * 2000
