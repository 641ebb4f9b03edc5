#!/usr/bin/env python3
"""README.md's example prints what README.md says that it does."""
import tempfile

import readme
from service import running

# Its first step starts the server, which `running` does here.
_, *steps, shown = readme.blocks("Finding what a branch lacks")
COMMITS = {"aaaaaaa": "master~2", "bbbbbbb": "master~1", "ccccccc": "master", "1111111": "linux-6.1.y"}

with running(), tempfile.TemporaryDirectory() as folder:
    lines = readme.run("".join(steps) + "git rev-parse " + " ".join(COMMITS.values()), folder).splitlines()
    printed = "\n".join(lines[:-len(COMMITS)]) + "\n"
    for short, id in zip(COMMITS, lines[-len(COMMITS):]):
        printed = printed.replace(id, short)

    assert printed == (
        '{"id":1,"name":"6.1.y","keeper":2}\n'
        '{"recorded":4,"applied":0,"unlinked":[]}\n'
        '{"recorded":1,"applied":2,"unlinked":[]}\n' + shown), printed
