#!/usr/bin/env python3
"""Two servers each import a log for 90 seconds, while someone records about four patches a second.

This needs what a script in test/ is given: PROGRAM, PORT and an empty DATABASE_URL.
"""
import pathlib
import sys
import time
from concurrent.futures import ThreadPoolExecutor

sys.path.append(str(pathlib.Path(__file__).parent.parent / "test"))
from mainline import Mainline
from service import running, timed

mainline = Mainline(100_000)


def record_and_pause(number):
    mainline.record_fix(number)
    time.sleep(0.2)


def keep_calling(make_call):
    """Returns how many calls it made. Each of them has to succeed."""
    count, end = 0, time.monotonic() + 90
    while time.monotonic() < end:
        make_call(count)
        count += 1
    return count


with running(), running(1), ThreadPoolExecutor(3) as pool:
    with timed("import 100,000 commits"):
        mainline.record(servers=2)

    calls = [lambda n: mainline.import_backports(0, n), lambda n: mainline.import_backports(1, n), record_and_pause]
    print("{} and {} imports, beside {} patches".format(*pool.map(keep_calling, calls)))
