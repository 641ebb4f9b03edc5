#!/usr/bin/env python3
"""Sends a log of a million commits, and then times the largest calls on those records.

This needs what a script in test/ is given: PROGRAM, PORT and an empty DATABASE_URL.
"""
import pathlib
import random
import sys

sys.path.append(str(pathlib.Path(__file__).parent.parent / "test"))
from service import call, commit, commit_id, running, send_log, sql, timed

COUNT = 1_000_000
draw = random.Random(1)


def fixes(name, number):
    return f"Fixes: {commit_id(name, number)[:16]}"


def send_and_time(commits, **fields):
    print(f"{send_log(commits, **fields):7.2f} s  the slowest call", flush=True)


with running():
    call("POST", "/branches", {"name": "main"}, 201)
    with timed("send a million commits, of which every fifth is in one chain of fixes"):
        tags = lambda n: [fixes("main", n - 5)] if n % 5 == 0 and n > 0 else []
        send_and_time([commit(commit_id("main", n), tags(n)) for n in range(COUNT)], branch="main")

    with timed("send 1,000 backports with 5,000 tags"):
        send_and_time([
            commit(commit_id("stable", n), [f"commit {commit_id('main', COUNT - 1 - n)} upstream."]
                   + [fixes("main", old) for old in draw.sample(range(COUNT - 1000), 4)])
            for n in range(1000)], branch="main")
        assert call("GET", "/unlinked")["items"] == []

    with timed("send recorded commits again, with 5,000 new tags that join the chain"):
        send_and_time([
            commit(commit_id("main", n), [fixes("main", old) for old in draw.sample(range(n), 5)])
            for n in draw.sample(range(100, COUNT - 1000), 1000)])
        assert call("GET", "/unlinked")["items"] == []

    with timed("send 5,000 tags that would each close a circle of 200,000"):
        send_and_time([
            commit(commit_id("main", 5 * n), [fixes("main", COUNT - 5 * k) for k in range(1, 6)])
            for n in range(1000)])
        assert sql("select count(*) from unlinked where why = 'circular'").strip() == "5000"

    with timed("leave 200,000 tags waiting for one patch"):
        kinds = ["Fixes: {}", "commit {} upstream."]
        send_and_time([commit(commit_id("early", n), [kinds[n % 2].format("f" * 16)]) for n in range(200_000)])
    with timed("record that patch"):
        call("POST", "/patches", {"id": "f" * 40, "subject": "S"}, 201, timeout=600)
        assert sql("select count(*) from unlinked").strip() == "5000"
