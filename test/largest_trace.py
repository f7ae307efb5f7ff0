#!/usr/bin/env python3
"""Sends the largest allowed trace through the built server, and kills it during the analysis."""
import json
import os
import subprocess
import time
import urllib.error
import urllib.request

MAX_BYTES = 64 << 20
FILES = 50
URL = os.environ["URL"]
client = urllib.request.build_opener(urllib.request.ProxyHandler({}))


def make_trace():
    """Returns a trace of exactly MAX_BYTES, and its totals, which are known from how it's made.

    Each round has a huge window, and then a later one over its first 8 pages. So every huge window
    overlaps all the others in its file. The rounds are written last to first.
    """
    rounds = []
    size = 0
    while size < MAX_BYTES - 1000:
        n = len(rounds)
        file = f"/var/lib/database/table_{n % FILES:03}.ibd"
        page = 100 * (n + 1)
        events = [
            f"window {page} {1 << 32}",
            f"window {page} 8",
            f"fault {page}",
            f"fault {page}",
            f"fault {page + 7}",
            f"fault {page + 8}",
            "fault 0",
        ]
        rounds.append("".join(f"{n}.{i:06} {file} {event}\n" for i, event in enumerate(events)))
        size += len(rounds[-1])

    n = len(rounds)
    totals = dict(files=FILES, faults=5 * n, credited=4 * n, uncredited=n, windows=2 * n,
                  unused_windows=0, used=3 * n, wasted=n * ((1 << 32) + 8 - 3))
    return "".join(reversed(rounds)).encode().ljust(MAX_BYTES, b"#"), totals


def call(path, body=None, content_type="text/plain"):
    request = urllib.request.Request(URL + path, body, {"content-type": content_type})
    with client.open(request, timeout=120) as reply:
        return reply.read()


def post_form(trace):
    head = b'--edge\r\ncontent-disposition: form-data; name="trace"; filename="form"\r\n\r\n'
    return call("/runs", head + trace + b"\r\n--edge--\r\n", "multipart/form-data; boundary=edge")


def run(id):
    return json.loads(call(f"/api/runs/{id}"))


def finished(id):
    deadline = time.monotonic() + 240
    while run(id)["status"] == "waiting":
        assert time.monotonic() < deadline, f"run {id} is still waiting"
        time.sleep(0.05)
    return run(id)


def start():
    server = subprocess.Popen([os.environ["PROGRAM"]], env={**os.environ, "DATA": "data"},
                              stdout=subprocess.PIPE)
    assert server.stdout.readline().startswith(b"ready")
    return server


trace, totals = make_trace()
server = start()
try:
    call("/api/runs?name=body", trace)
    post_form(trace)

    # A small trace doesn't wait for the large ones.
    call("/api/runs?name=small", b"1 a fault 0")
    assert finished(3)["totals"]["uncredited"] == 1
    assert run(2)["status"] == "waiting"

    time.sleep(2)
    server.kill()
    server.wait()
    server = start()
    for id in [1, 2]:
        found = finished(id)["totals"]
        assert {name: found[name] for name in totals} == totals, found
        assert call(f"/runs/{id}/trace") == trace

    assert b"80.00%" in call("/compare?run=1&run=2")
    for page in ["", "/files/50", "/files/50?from=5000", "/files/1/windows/5000", "/files/1/uncredited"]:
        assert b"<td>" in call("/runs/1" + page)

    try:
        post_form(trace + b"#")
        raise AssertionError("a trace that's one byte too large was accepted")
    except urllib.error.HTTPError as refusal:
        assert refusal.code == 413, refusal

    assert b"/runs/1'" not in call("/runs/1/delete", b"")
finally:
    server.kill()
    server.wait()
