"""Runs the built program for a script, which is given PROGRAM, PORT and an empty DATABASE_URL."""
import contextlib
import hashlib
import http.client
import json
import os
import secrets
import subprocess
import time

TOKEN = secrets.token_hex(16)
TABLES = ["patch", "link", "tag", "unlinked", "branch", "applied", "mark"]


def port_of(server):
    return int(os.environ["PORT"]) + server


def send(method, path, body=None, token=TOKEN, timeout=60, server=0):
    connection = http.client.HTTPConnection("127.0.0.1", port_of(server), timeout=timeout)
    with contextlib.closing(connection):
        headers = {"Authorization": f"Bearer {token}", "Content-Type": "application/json"}
        connection.request(method, path, None if body is None else json.dumps(body), headers)
        reply = connection.getresponse()
        text = reply.read()
    return reply.status, json.loads(text) if text.startswith(b"{") else None


def call(method, path, body=None, expect=200, **options):
    status, reply = send(method, path, body, **options)
    assert status == expect, (method, path[:80], status, str(reply)[:200])
    return reply


def commit_id(name, number):
    return hashlib.sha1(f"{name} {number}".encode()).hexdigest()


def commit(id, lines=()):
    return {"id": id, "message": "subsystem: the subject of a commit\n\n" + "\n".join(lines)}


def send_commits(commits, **fields):
    """It should take a few seconds. This leaves room for a busy machine."""
    return call("POST", "/commits", {"commits": commits, **fields}, timeout=20)


def send_log(commits, **fields):
    """Sends any number, a thousand to a call. Returns how many seconds the slowest call took."""
    slowest = 0
    for first in range(0, len(commits), 1000):
        start = time.monotonic()
        send_commits(commits[first:first + 1000], **fields)
        slowest = max(slowest, time.monotonic() - start)
    return slowest


def report(path):
    """It should take about a second. This leaves room for a busy machine."""
    return call("GET", path, timeout=10)


def missing_repairs(branch, **options):
    return call("GET", f"/branches/{branch}/missing", **options)["missing"]


def missing(branch):
    return [repair["patch"] for repair in missing_repairs(branch)]


def all_pages(path):
    page = call("GET", path)
    items = page["items"]
    while "next" in page:
        page = call("GET", f"{path}?after={page['next']}")
        items += page["items"]
    return items


def history(branch):
    return all_pages(f"/branches/{branch}/applied")


def sql(statements):
    psql = ["psql", "-qAt", "-v", "ON_ERROR_STOP=1", os.environ["DATABASE_URL"]]
    done = subprocess.run(psql, input=statements, stdout=subprocess.PIPE, text=True, check=True)
    return done.stdout


def empty_tables():
    """Also keeps Postgres from gathering statistics by itself, which it might do at any moment."""
    sql(f"truncate {', '.join(TABLES)} restart identity")
    sql("".join(f"alter table {table} set (autovacuum_enabled = off);" for table in TABLES))


def load_entries(select, columns="branch, position, patch"):
    """Adds rows to the histories. Their keys are checked all at once, which is faster."""
    sql(f"""
        alter table applied drop constraint applied_branch_fkey, drop constraint applied_patch_fkey;
        insert into applied ({columns}) {select};
        analyze patch, link, branch, applied;
        alter table applied add foreign key (branch) references branch on delete cascade,
          add foreign key (patch) references patch;
        update branch set next_position = next + 1
          from (select branch, max(position) as next from applied group by branch) last
          where last.branch = branch.id and next >= next_position;
        """)


@contextlib.contextmanager
def running(number=0):
    """Servers with different numbers share the database."""
    settings = {"ADMIN_TOKEN": TOKEN, "PORT": str(port_of(number))}
    server = subprocess.Popen([os.environ["PROGRAM"]], env={**os.environ, **settings})
    try:
        deadline = time.monotonic() + 60
        while True:
            try:
                call("GET", "/healthz", server=number)
                break
            except ConnectionError:
                assert server.poll() is None and time.monotonic() < deadline, "it didn't start"
                time.sleep(0.1)
        yield server
    finally:
        server.terminate()
        server.wait()


@contextlib.contextmanager
def timed(what):
    start = time.monotonic()
    yield
    print(f"{time.monotonic() - start:7.2f} s  {what}", flush=True)
