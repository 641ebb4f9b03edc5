#!/usr/bin/env python3
"""A history takes entries up to its limit and no further, and a full one still gets its reports."""
import random
from concurrent.futures import ThreadPoolExecutor

from service import call, load_entries, running, send, sql, timed

LIMIT = 2_000_000
ENTRIES = "/branches/nightly/applied"
ids = [f"{number:0100}" for number in range(1001)]

# A script has sent the same thousand patches every night. The next patch fixes the first of them.
RECORDS = """
insert into patch (id, subject, base, is_reversal, recorded_by)
  select id, 'S', id, false, 1 from generate_series(0, 1000) n, lpad(n::text, 100, '0') id;
insert into link values (lpad('1000', 100, '0'), 'fixes', lpad('0', 100, '0'), 1);
insert into branch (name, keeper) values ('nightly', 1), ('other', 1);
"""
NIGHTS = "select 1, n, lpad((n % 1000)::text, 100, '0') from generate_series(0, 1998999) n"


def length():
    return int(sql("select count(*) from applied where branch = 1"))


def add(count, **where):
    status, reply = send("POST", ENTRIES, {"patches": ids[:count], **where})
    return f"{status} {reply['code']}" if status == 409 else str(status)


def add_commits(digits):
    commits = [{"id": digit * 40, "message": "S"} for digit in digits]
    status, reply = send("POST", "/commits", {"commits": commits, "branch": "nightly"})
    return status, reply["applied" if status == 200 else "code"]


def last_two():
    return sql("select left(patch, 1) from applied where branch = 1 order by position desc limit 2").split()[::-1]


def first_entry():
    return call("GET", f"{ENTRIES}?limit=1")["items"][0]["id"]


def remove_one():
    call("DELETE", f"{ENTRIES}/{first_entry()}", expect=204)


with running(), ThreadPoolExecutor(8) as pool:
    with timed("load a history of 1,999,000 entries"):
        sql(RECORDS)
        load_entries(NIGHTS)

    with timed("race two batches for the last 1,000 places"):
        assert sorted(pool.map(add, [1000, 1000])) == ["201", "409 history_full"]
        assert length() == LIMIT

    with timed("fill the last place"):
        remove_one()
        assert add(2) == "409 history_full" and length() == LIMIT - 1
        assert add(1) == "201"
        assert add(1) == add(1, before=first_entry()) == "409 history_full"
        remove_one()
        assert add(1) == "201" and length() == LIMIT
        call("POST", "/branches/other/applied", {"patches": ids[1:]}, 201)

    with timed("send commits for the last place"):
        remove_one()
        assert add_commits("89") == (409, "history_full") and length() == LIMIT - 1
        for digit in "89":
            call("GET", f"/patches/{digit * 40}", expect=404)
        assert add_commits("88") == (200, 1) and length() == LIMIT
        assert add_commits("8") == (200, 0)

    with timed("move entries in the full history"):
        remove_one()
        assert add_commits("9") == (200, 1) and last_two() == ["8", "9"]
        assert add_commits("987") == (409, "history_full") and last_two() == ["8", "9"]
        assert add_commits("98") == (200, 0) and last_two() == ["9", "8"]

    with timed("report on the full history"):
        report = call("GET", "/branches/nightly/missing")
        assert [repair["patch"] for repair in report["missing"]] == ids[1000:]
        assert [branch["missing_count"] for branch in call("GET", "/branches")["items"]] == [1, 0]
        assert call("GET", f"/patches/{ids[0]}/affected")["branches"] == [report]

    # In any order of the calls, those that are refused wouldn't fit beside those that are accepted.
    with timed("race drawn batches for the room that removals leave"):
        draw, room = random.Random(1), 0
        for _ in range(12):
            for _ in range(draw.randrange(9)):
                remove_one()
                room += 1
            last = sql("select max(id) from applied where branch = 1")
            places = [{}, {"before": first_entry()}, {"before": int(last)}]
            batches = [(draw.randint(1, 4), draw.choice(places)) for _ in range(draw.randint(1, 4))]
            answers = list(pool.map(lambda batch: add(batch[0], **batch[1]), batches))
            room -= sum(size for (size, _), answer in zip(batches, answers) if answer == "201")
            assert room >= 0 and length() == LIMIT - room
            for (size, _), answer in zip(batches, answers):
                assert answer == "201" or (answer == "409 history_full" and size > room)
        assert room == 0 or add(room) == "201"

    with timed("keep a history that an earlier build let grow past the limit"):
        sql(f"""
            insert into applied (branch, position, patch)
              select 1, next_position + n, '{ids[1]}' from branch, generate_series(0, 1) n where id = 1;
            update branch set next_position = next_position + 2 where id = 1;
            """)
        for _ in range(3):
            assert add(1) == "409 history_full"
            assert add_commits("89") == add_commits("98") == (200, 0)
            remove_one()
        assert add(1) == "201" and length() == LIMIT
        call("DELETE", "/branches/nightly", expect=204)
