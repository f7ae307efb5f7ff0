#!/usr/bin/env python3
"""Ranks and compares a million files through the built server, in a crowd and during large analyses."""
import collections
import pathlib
import sys
import time
from concurrent.futures import ThreadPoolExecutor

sys.path.append(str(pathlib.Path(__file__).resolve().parent.parent / "test"))
from harness import Server


def trace_of(folder, files):
    return "".join(f"1 /{folder}/f{i} window 0 {i * 7919 % 9973 + 1}\n" for i in range(files)).encode()


def keep_asking(server, path, right_answer, last_run, deadline):
    """Returns the statuses. After a 503 it asks again, as README.md says to."""
    statuses = []
    while statuses[-1:] != [200] or server.run(last_run)["status"] == "waiting":
        assert time.monotonic() < deadline, statuses
        reply = server.call(path)
        assert reply == right_answer or reply.status == 503, (path, reply.status, reply.body[:200])
        statuses.append(reply.status)
    return statuses


def expect_answers_for_a_crowd(server, paths):
    """Each list gets the answer that it gets alone, though a dozen callers ask for each at once."""
    alone = [server.get(path) for path in paths]
    with ThreadPoolExecutor(12 * len(paths)) as pool:
        assert list(pool.map(server.get, paths * 12)) == alone * 12


def expect_answers_during_analyses(server, paths, deadline):
    answers = {path: server.get(path) for path in paths}
    last_run = [server.upload(trace_of("large", 1_500_000)) for _ in range(6)][-1]
    with ThreadPoolExecutor(8) as pool:
        callers = pool.map(lambda path: keep_asking(server, path, answers[path], last_run, deadline),
                           paths * 2)
        counts = collections.Counter(status for statuses in callers for status in statuses)
    print(dict(counts))
    assert counts[503] < counts[200] / 20, "a 503 has to be rare"


with Server(reply_seconds=300) as server:
    deadline = time.monotonic() + 900
    a, b, c = [server.upload(trace_of(folder, files))
               for folder, files in [("a", 1_000_000), ("b", 500_000), ("c", 500_000)]]
    for id in [a, b, c]:
        server.finished(id)

    paths = [f"/api/runs/{a}/files?sort=wasted", f"/runs/{a}?sort=wasted",
             f"/api/compare?run={b}&run={c}", f"/compare?run={b}&run={c}"]
    expect_answers_for_a_crowd(server, paths)
    expect_answers_during_analyses(server, paths, deadline)
