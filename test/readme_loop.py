#!/usr/bin/env python3
"""Runs README.md's loop for sending a log, just as it's printed, on real repositories."""
import hashlib
import json
import pathlib
import random
import subprocess
import tempfile
import zlib

import readme
from service import call, history, missing, running, send_log, sql, timed

SEND_LOG = readme.function("api") + readme.function("send_log") + "send_log linux-6.1.y 6.1.y"
BRANCH = "/branches/6.1.y"


class Repository:
    def __init__(self, name):
        self.folder = tempfile.TemporaryDirectory()
        self.name, self.log, self.messages = name, [], {}
        self.git("init", "--quiet")
        self.tree = self.git("write-tree")

    def git(self, *args):
        return subprocess.check_output(["git", *args], cwd=self.folder.name, text=True).strip()

    def commit(self, message):
        """Keeps the message as it is, which `git commit` wouldn't."""
        parent = f"parent {self.log[-1]}\n" if self.log else ""
        who = f"{self.name} <> 1 +0000"
        text = f"tree {self.tree}\n{parent}author {who}\ncommitter {who}\n\n{message}".encode()
        stored = b"commit %d\0%b" % (len(text), text)
        id = hashlib.sha1(stored).hexdigest()
        path = pathlib.Path(self.folder.name, ".git", "objects", id[:2], id[2:])
        path.parent.mkdir(exist_ok=True)
        path.write_bytes(zlib.compress(stored))
        self.log.append(id)
        self.messages[id] = message
        return id

    def send_directly(self, ids):
        send_log([{"id": id, "message": self.messages[id]} for id in ids], branch="6.1.y")

    def run_loop(self):
        """Returns each reply's counts of what was recorded and applied."""
        self.git("update-ref", "refs/heads/linux-6.1.y", self.log[-1])
        replies = map(json.loads, readme.run(SEND_LOG, self.folder.name).splitlines())
        return [(reply["recorded"], reply["applied"]) for reply in replies]


def start_afresh(name):
    call("DELETE", BRANCH, expect=204)
    call("POST", "/branches", {"name": "6.1.y"}, 201)
    return Repository(name)


def draw_commit(draw, repository):
    """Returns the subject and the links that the commit should be recorded with."""
    subject = draw.choice(["", "S", "\N{PENGUIN} \"quoted\" \\ %H", "x" * draw.randrange(1, 1000)])
    fixed = repository.log[-1:] if draw.randrange(2) else []
    lines = [subject] + ["y" * draw.randrange(4000, 4200)] * draw.randrange(2) + [f"Fixes: {id}" for id in fixed]
    id = repository.commit("\n".join(lines) + draw.choice(["", "", "\n", "\r\n", "\n\n"]))
    return f"{id}|{subject or id}|{''.join(fixed)}"


def recorded(ids):
    return sql(f"""
        select id, subject, target from patch left join link on link.patch = id
        where id = any('{{{",".join(ids)}}}')
        """).splitlines()


with running():
    call("POST", "/branches", {"name": "6.1.y"}, 201)

    with timed("send a fix whose message ends at its tag"):
        repository = start_afresh("two")
        a = repository.commit("A\n")
        b = repository.commit(f"B\n\nFixes: {a}")
        assert repository.run_loop() == [(2, 2)]
        assert call("GET", f"/patches/{b}")["fixes"] == [a]

    with timed("send a log of one commit"):
        for message in ["A\n", "A"]:
            repository = start_afresh("one")
            repository.commit(message)
            assert repository.run_loop() == [(1, 1)]

    with timed("send the last 1,500 commits, and then all 3,500"):
        repository = start_afresh("long")
        a = repository.commit("A\n")
        b = repository.commit(f"B\n\nFixes: {a}\n")
        for number in range(3, 3500):
            repository.commit(f"Commit {number}" + ("" if number in (1000, 1999, 2000) else "\n"))
        repository.commit(f"R\n\nThis reverts commit {b}")
        repository.send_directly(repository.log[-1500:])
        repository.run_loop()
        entries = history("6.1.y")
        assert [entry["patch"] for entry in entries] == repository.log
        assert missing("6.1.y") == [b]
        assert set(repository.run_loop()) == {(0, 0)} and history("6.1.y") == entries

    with timed("send drawn logs, of the sizes around a call's, after drawn parts of them"):
        for seed, size in enumerate([1, 2, 3, 5, 8] * 4 + [998, 999, 1000, 1001, 1999, 2000]):
            draw, repository = random.Random(seed), start_afresh(f"drawn {seed}")
            expected = [draw_commit(draw, repository) for _ in range(size)]
            for _ in range(seed % 3):
                repository.send_directly(draw.sample(repository.log, draw.randrange(size)))
            repository.run_loop()
            assert [entry["patch"] for entry in history("6.1.y")] == repository.log, seed
            assert sorted(recorded(repository.log)) == sorted(expected), seed
