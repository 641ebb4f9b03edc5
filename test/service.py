"""Runs the built program for a script, which is given PROGRAM, PORT and an empty DATABASE_URL."""
import contextlib
import http.client
import json
import os
import secrets
import subprocess
import time

TOKEN = secrets.token_hex(16)


def call(method, path, body=None, expect=200, token=TOKEN):
    connection = http.client.HTTPConnection("127.0.0.1", int(os.environ["PORT"]), timeout=60)
    with contextlib.closing(connection):
        headers = {"Authorization": f"Bearer {token}", "Content-Type": "application/json"}
        connection.request(method, path, None if body is None else json.dumps(body), headers)
        reply = connection.getresponse()
        text = reply.read()
    assert reply.status == expect, (method, path[:80], reply.status, text[:200])
    return json.loads(text) if text.startswith(b"{") else None


def sql(statements):
    psql = ["psql", "-qAt", "-v", "ON_ERROR_STOP=1", os.environ["DATABASE_URL"]]
    done = subprocess.run(psql, input=statements, stdout=subprocess.PIPE, text=True, check=True)
    return done.stdout


@contextlib.contextmanager
def running():
    server = subprocess.Popen([os.environ["PROGRAM"]], env={**os.environ, "ADMIN_TOKEN": TOKEN})
    try:
        deadline = time.monotonic() + 60
        while True:
            try:
                call("GET", "/healthz")
                break
            except ConnectionError:
                assert server.poll() is None and time.monotonic() < deadline, "it didn't start"
                time.sleep(0.1)
        yield server
    finally:
        server.terminate()
        server.wait()


@contextlib.contextmanager
def timed(what):
    start = time.monotonic()
    yield
    print(f"{time.monotonic() - start:7.2f} s  {what}", flush=True)
