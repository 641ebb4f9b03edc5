#!/usr/bin/env python3
"""Fills a history to its limit without ever adding at the end, and times the slowest call.

This needs what a script in test/ is given: PROGRAM, PORT and an empty DATABASE_URL.
"""
import pathlib
import sys
import time

sys.path.append(str(pathlib.Path(__file__).parent.parent / "test"))
from service import call, history, running

ENTRIES = "/branches/long/applied"
PATCH = "p" * 100

# Each picks the entry to add before next, from the last one and the batch that went before it.
HABITS = {
    "the same entry": lambda target, added: target,
    "the newest entry": lambda target, added: added[0],
    "the middle of the last batch": lambda target, added: added[len(added) // 2],
}

with running():
    call("POST", "/patches", {"id": PATCH, "subject": "S"}, 201)
    call("POST", "/branches", {"name": "long"}, 201)
    expected = call("POST", ENTRIES, {"patches": [PATCH] * 2}, 201)["entries"]
    target = expected[1]
    for name, habit in HABITS.items():
        times = []
        for size in [1000] * 666 + [1] * 666:
            start = time.monotonic()
            added = call("POST", ENTRIES, {"patches": [PATCH] * size, "before": target}, 201)["entries"]
            times.append(time.monotonic() - start)
            at = expected.index(target)
            expected[at:at] = added
            target = habit(target, added)
        print(f"{max(times):7.2f} s  at most, and {sum(times):.0f} s in all, before {name}", flush=True)
        assert max(times) < 10
    call("POST", ENTRIES, {"patches": [PATCH], "before": target}, 409)

    assert [entry["id"] for entry in history("long")] == expected
