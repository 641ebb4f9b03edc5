#!/usr/bin/env python3
"""Sends the built program its largest requests, long chains of links, and many writes at once."""
from concurrent.futures import ThreadPoolExecutor

from service import call, missing, running, timed

COUNT = 1000
REVERSALS = 201
ids = [f"{number:0100}" for number in range(COUNT)]
copy_ids = [f"c{number:099}" for number in range(COUNT)]


def add_patch(id, **links):
    call("POST", "/patches", {"id": id, "subject": "\N{PENGUIN}" * 1000, **links}, 201)


with running(), ThreadPoolExecutor(8) as pool:
    with timed("record the patches and their copies, eight at a time"):
        list(pool.map(add_patch, reversed(ids)))
        list(pool.map(lambda id, source: add_patch(id, copies=source), copy_ids, ids))
    with timed("link them into one chain"):
        for earlier, later in zip(copy_ids, ids[1:]):
            call("PUT", f"/patches/{later}/fixes/{earlier}", expect=204)
    with timed("record a patch with the most fixes"):
        add_patch("last", fixes=ids[-100:])

    for branch in ["behind", "current"]:
        call("POST", "/branches", {"name": branch}, 201)
    call("POST", "/branches/behind/applied", {"patches": copy_ids[:1]}, 201)
    with timed("apply eight full batches at once"):
        batch = {"patches": copy_ids}
        list(pool.map(lambda _: call("POST", "/branches/current/applied", batch, 201), range(8)))
    call("POST", "/branches/current/applied", {"patches": copy_ids + ["last"]}, 400)
    page = call("GET", "/branches/current/applied")
    assert [entry["patch"] for entry in page["items"]] == copy_ids

    with timed("report"):
        assert list(pool.map(missing, ["behind"] * 8)) == [ids[1:] + ["last"]] * 8
        assert missing("current") == ["last"]
        assert [b["missing_count"] for b in call("GET", "/branches")["items"]] == [COUNT, 1]
        affected = call("GET", f"/patches/{ids[0]}/affected")["branches"]
        assert [len(branch["missing"]) for branch in affected] == [COUNT, 1]

    # The second patch is undone and restored, over and over. The rest of the chain hangs on it.
    words = [ids[1]] + [f"r{number:099}" for number in range(REVERSALS)]
    with timed("undo one repair by a long chain of reversals"):
        for earlier, later in zip(words, words[1:]):
            add_patch(later, undoes=earlier)
        call("PUT", f"/patches/{words[1]}/fixes/{ids[1]}", expect=204)
    with timed("report what's withdrawn"):
        report = call("GET", "/branches/behind/missing")
        assert report["missing"] == []
        assert [repair["undone_by"] for repair in report["withdrawn"]] == [words[1::2]]
        add_patch("restored", undoes=words[-1])
        assert missing("behind") == ids[1:] + ["last"]
