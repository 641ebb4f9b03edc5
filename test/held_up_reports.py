#!/usr/bin/env python3
"""Holds reports up, as a busy server does, and sees that they and other requests still succeed."""
import contextlib
import os
import signal
import subprocess
import time
from concurrent.futures import ThreadPoolExecutor

from service import call, running, sql, timed

REPORTS = ["/branches/old/missing", "/branches", "/patches/a/affected"]


@contextlib.contextmanager
def histories_locked():
    """Every report reads a history, so each waits here with its snapshot open."""
    command = ["psql", "-qAt", os.environ["DATABASE_URL"]]
    with subprocess.Popen(command, stdin=subprocess.PIPE, stdout=subprocess.PIPE, text=True) as psql:
        print("begin; lock table applied; select 'locked';", file=psql.stdin, flush=True)
        assert psql.stdout.readline() == "locked\n"
        yield


def wait_until_held(count):
    waiting = "select count(*) from pg_locks where relation = 'applied'::regclass and not granted"
    deadline = time.monotonic() + 60
    while int(sql(waiting)) < count:
        assert time.monotonic() < deadline, "the reports didn't start"
        time.sleep(0.1)


def get(path):
    return call("GET", path)


with running() as server, ThreadPoolExecutor(60) as pool:
    call("POST", "/patches", {"id": "a", "subject": "A"}, 201)
    call("POST", "/patches", {"id": "b", "subject": "B", "fixes": ["a"]}, 201)
    call("POST", "/branches", {"name": "old"}, 201)
    call("POST", "/branches/old/applied", {"patches": ["a"]}, 201)
    expected = [get(path) for path in REPORTS]

    # A transaction is usually ended once it has been idle for three seconds.
    with timed("finish each report, after four seconds between two of its reads"):
        with histories_locked():
            replies = pool.map(get, REPORTS)
            wait_until_held(len(REPORTS))
            server.send_signal(signal.SIGSTOP)
        time.sleep(4)
        server.send_signal(signal.SIGCONT)
        assert list(replies) == expected

    # The server has 16 connections, which any one kind of these reports would fill.
    with timed("record a patch, and read it back, beside 60 slow reports"):
        with histories_locked():
            replies = pool.map(get, REPORTS * 20)
            wait_until_held(1)
            time.sleep(1)  # for the rest to take what connections they can
            call("POST", "/patches", {"id": "c", "subject": "C"}, 201)
            call("PUT", "/patches/c/undoes/a", expect=204)
            assert get("/patches/c")["undoes"] == ["a"]
            assert get("/branches/old")["name"] == "old"
        assert list(replies) == expected * 20

    call("POST", "/accounts", {"name": "ann", "role": "member"}, 201)
    ann = call("POST", "/accounts/2/token", expect=201)["token"]
    with timed("answer one account, beside 60 of another's slow reports"):
        with histories_locked():
            replies = pool.map(get, REPORTS * 20)
            wait_until_held(1)
            time.sleep(1)
            # This report needs a turn as any does, but ends before it would read a history.
            call("GET", "/branches/typo/missing", expect=404, token=ann)
        assert list(replies) == expected * 20
