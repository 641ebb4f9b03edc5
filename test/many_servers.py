#!/usr/bin/env python3
"""Imports through several servers all succeed, and so does every kind of write that's made meanwhile."""
import itertools
import random
from concurrent.futures import ThreadPoolExecutor

from mainline import Mainline
from service import call, running, sql, timed

SERVERS = 3
mainline = Mainline(20_000)
numbers = itertools.count()


def import_twice(server, name):
    for part in range(2):
        mainline.import_backports(server, f"{name} {part}")


def record_a_patch(draw):
    mainline.record_fix(next(numbers))


def link_and_retract(draw):
    path = f"/patches/spare/copies/{draw.choice(mainline.ids)}"
    call("PUT", path, expect=204)
    call("DELETE", path, expect=204)


def mark_and_unmark(draw):
    path = f"/patches/{draw.choice(mainline.ids)}/urgent"
    call("PUT", path, expect=204)
    call("DELETE", path, expect=204)


def add_and_remove_an_entry(draw):
    path = f"/branches/b{draw.randrange(SERVERS)}/applied"
    [entry] = call("POST", path, {"patches": [draw.choice(mainline.ids)]}, 201)["entries"]
    call("DELETE", f"{path}/{entry}", expect=204)


def change_branches(draw):
    call("POST", "/branches", {"name": "spare"}, 201)
    call("PUT", f"/branches/b{draw.randrange(SERVERS)}/keeper", {"account": 1}, 204)
    call("DELETE", "/branches/spare", expect=204)


WRITES = [record_a_patch, link_and_retract, mark_and_unmark, add_and_remove_an_entry, change_branches]

with running(), running(1), running(2), ThreadPoolExecutor(SERVERS) as pool:
    mainline.record(SERVERS)
    call("POST", "/patches", {"id": "spare", "subject": "S"}, 201)

    for write in WRITES:
        with timed(f"import through each server, and {write.__name__.replace('_', ' ')} without a pause"):
            imports = [pool.submit(import_twice, server, write.__name__) for server in range(SERVERS)]
            draw = random.Random(1)
            while not all(one.done() for one in imports):
                write(draw)
            for one in imports:
                one.result()
    assert int(sql("select count(*) from applied")) == len(WRITES) * SERVERS * 2000
