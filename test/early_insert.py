#!/usr/bin/env python3
"""Adds a forgotten patch at the start of a long history, which has to be quick."""
import time

from service import call, load_entries, missing, running, timed

ENTRIES = "/branches/long/applied"
HISTORY = "select 1, n, case n when 0 then 'kr' else 'other' end from generate_series(0, 1499999) n"


def add(patches, before):
    start = time.monotonic()
    added = call("POST", ENTRIES, {"patches": patches, "before": before}, 201)["entries"]
    assert time.monotonic() - start < 10, "it should take a few seconds at most"
    return added


def first_entries(count):
    return [(entry["id"], entry["patch"]) for entry in call("GET", f"{ENTRIES}?limit={count}")["items"]]


with running():
    for id, links in [("k", {}), ("kr", {"undoes": "k"}), ("kf", {"fixes": ["k"]}), ("other", {})]:
        call("POST", "/patches", {"id": id, "subject": "S", **links}, 201)
    call("POST", "/branches", {"name": "long"}, 201)
    with timed("load a history of 1,500,000 entries"):
        load_entries(HISTORY)

    (reversal, _), (second, _) = first_entries(2)
    with timed("add a patch before the first entry"):
        [first] = add(["k"], reversal)
    assert first_entries(3) == [(first, "k"), (reversal, "kr"), (second, "other")]
    assert missing("long") == []

    with timed("add it again, before the third"):
        [third] = add(["k"], second)
    assert first_entries(4) == [(first, "k"), (reversal, "kr"), (third, "k"), (second, "other")]
    assert missing("long") == ["kf"]
