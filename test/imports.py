#!/usr/bin/env python3
"""The largest imports take a few seconds, whatever their links are and however many come at once."""
import json
import random
from concurrent.futures import ThreadPoolExecutor

from service import all_pages, call, commit, commit_id, missing, running, send_commits, send_log, sql, timed


def unlinked():
    return all_pages("/unlinked")


def link_count(commits):
    ids = ",".join(one["id"] for one in commits)
    return int(sql(f"select count(*) from link where patch = any('{{{ids}}}')"))


def chain(name, size):
    """Each commit copies the one two before it, and fixes four that don't make its change."""
    def tags(n):
        links = [("commit {} upstream.", 2)] + [("Fixes: {}", back) for back in (1, 3, 5, 7)]
        return [form.format(commit_id(name, n - back)[:12]) for form, back in links if n >= back]
    return [commit(commit_id(name, n), tags(n)) for n in range(size)]


with running(), ThreadPoolExecutor(20) as pool:
    for name in ["old", "wide"]:
        call("POST", "/branches", {"name": name}, 201)

    # Postgres now takes the tables for empty, and may plan for that while they grow.
    sql("analyze patch, link, tag, unlinked, branch, applied")

    with timed("link 2,000 tags that waited for one commit"):
        fixes = [commit(commit_id("fix", n), ["Fixes: " + "f" * 12]) for n in range(2000)]
        for batch in [fixes[:1000], fixes[1000:]]:
            assert len(send_commits(batch)["unlinked"]) == 1000
        assert [tag["patch"] for tag in unlinked()] == [fix["id"] for fix in fixes]
        send_commits([commit("f" * 40)], branch="old")
        assert unlinked() == [] and len(missing("old")) == 2000

    with timed("send 8 MiB, of commits and then of lines"):
        log = chain("large", 1000)
        for one in log:
            one["message"] = "\N{PENGUIN}" * 660 + one["message"]
        room = (8 << 20) - len(json.dumps({"commits": log, "branch": "wide"}))
        log[0]["message"] += "x" * room
        assert send_commits(log, branch="wide") == {"recorded": 1000, "applied": 1000, "unlinked": []}
        assert link_count(log) == 4982
        send_commits([commit("1" * 40, [""] * 4_190_000)])
        send_commits([commit("2" * 40, ["Fixes: fffffff"] * 524_000)])
        many = commit("3" * 40, [f"Fixes: {n:07}" for n in range(524_000)])
        call("POST", "/commits", {"commits": [many]}, 400)

    with timed("send 8 MiB of lines below a revert, which don't count as tags"):
        revert = f"This reverts commit {log[0]['id']} which is"
        for id, lines in [
            ("5" * 40, [f"commit {n:07} upstream" for n in range(335_000)]),
            ("6" * 40, ["x"] * 2_790_000),
            ("7" * 40, [" " * 8_380_000 + "x", "commit fffffff upstream"]),
        ]:
            one = commit(id, [revert] + lines)
            assert send_commits([one])["unlinked"] == [] and link_count([one]) == 1

    with timed("send one commit with 5,000 tags, of which 3,000 have a patch"):
        named = [one["id"] for one in fixes + log] + [commit_id("later", n) for n in range(2000)]
        reply = send_commits([commit("4" * 40, [f"Fixes: {id}" for id in named])])
        assert [tag["hash"] for tag in reply["unlinked"]] == named[3000:]
        send_log([commit(id) for id in named[3000:]])
        assert unlinked() == []

    with timed("send a chain of 3,000, newest first"):
        log = chain("backward", 3000)[::-1]
        send_log(log)
        assert link_count(log) == 14982 and unlinked() == []

    with timed("race a shuffled chain in twenty calls"):
        log = chain("raced", 8000)
        random.Random(1).shuffle(log)
        calls = [{"commits": log[start:start + 400]} for start in range(0, 8000, 400)]
        list(pool.map(lambda body: call("POST", "/commits", body, timeout=120), calls))
        assert link_count(log) == 39982 and unlinked() == []

    with timed("send 5,000 tags that would each close a circle"):
        ahead = [[f"Fixes: {commit_id('raced', 7999 - n - k)}" for k in range(5)] for n in range(1000)]
        reply = send_commits([commit(commit_id("raced", n), ahead[n]) for n in range(1000)])
        assert [tag["why"] for tag in reply["unlinked"]] == ["circular"] * 5000

    with timed("link 12,000 tags that waited for a patch that's recorded by hand"):
        copies = [commit(commit_id("copy", n), ["commit eeeeeee upstream"]) for n in range(12000)]
        send_log(copies)

        # Meanwhile, other writes keep coming.
        waking = pool.submit(call, "POST", "/patches", {"id": "e" * 40, "subject": "S"}, 201)
        latest = "f" * 40
        while not waking.done():
            patch = {"id": commit_id("after", latest), "subject": "S", "fixes": [latest]}
            latest = call("POST", "/patches", patch, 201)["id"]
        waking.result()
        assert len(call("GET", "/patches/" + "e" * 40)["copied_by"]) == 12000
        assert len(unlinked()) == 5000
