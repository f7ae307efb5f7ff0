#!/usr/bin/env python3
"""Ranks and compares a million files through the built server, in a crowd and during large analyses."""
import collections
import json
import os
import subprocess
import tempfile
import time
import urllib.error
import urllib.request
from concurrent.futures import ThreadPoolExecutor

URL = f"http://127.0.0.1:{os.environ['PORT']}"
client = urllib.request.build_opener(urllib.request.ProxyHandler({}))


def call(path, body=None):
    request = urllib.request.Request(URL + path, body, {"content-type": "text/plain"})
    with client.open(request, timeout=300) as reply:
        return reply.read().decode()


def upload(folder, files):
    trace = "".join(f"1 /{folder}/f{i} window 0 {i * 7919 % 9973 + 1}\n" for i in range(files))
    return json.loads(call("/api/runs?name=run", trace.encode()))["id"]


def is_waiting(id, deadline):
    assert time.monotonic() < deadline, f"run {id} is still waiting"
    return json.loads(call(f"/api/runs/{id}"))["status"] == "waiting"


def keep_asking(path, right_answer, last_run, deadline):
    """Returns the statuses. After a 503 it asks again, as README.md says to."""
    statuses = []
    while statuses[-1:] != [200] or is_waiting(last_run, deadline):
        assert time.monotonic() < deadline, statuses
        try:
            assert call(path) == right_answer
            statuses.append(200)
        except urllib.error.HTTPError as refusal:
            assert refusal.code == 503, (path, refusal.code, refusal.read())
            statuses.append(503)
    return statuses


def expect_answers_for_a_crowd(paths):
    """Each list gets the answer that it gets alone, though a dozen callers ask for each at once."""
    alone = [call(path) for path in paths]
    with ThreadPoolExecutor(12 * len(paths)) as pool:
        assert list(pool.map(call, paths * 12)) == alone * 12


def check():
    deadline = time.monotonic() + 900
    a, b, c = upload("a", 1_000_000), upload("b", 500_000), upload("c", 500_000)
    while any(is_waiting(id, deadline) for id in [a, b, c]):
        time.sleep(0.2)

    paths = [f"/api/runs/{a}/files?sort=wasted", f"/runs/{a}?sort=wasted",
             f"/api/compare?run={b}&run={c}", f"/compare?run={b}&run={c}"]
    expect_answers_for_a_crowd(paths)

    answers = {path: call(path) for path in paths}
    last_run = [upload("large", 1_500_000) for _ in range(6)][-1]
    with ThreadPoolExecutor(8) as pool:
        callers = pool.map(lambda path: keep_asking(path, answers[path], last_run, deadline), paths * 2)
        counts = collections.Counter(status for statuses in callers for status in statuses)
    print(dict(counts))
    assert counts[503] < counts[200] / 20, "a 503 has to be rare"


with tempfile.TemporaryDirectory() as data:
    server = subprocess.Popen([os.environ["PROGRAM"]], env={**os.environ, "DATA": data},
                              stdout=subprocess.PIPE, stderr=subprocess.DEVNULL)
    try:
        assert server.stdout.readline().startswith(b"ready")
        check()
    finally:
        server.kill()
        server.wait()
