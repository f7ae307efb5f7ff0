#!/usr/bin/env python3
"""Sends the largest allowed trace through the built server, and kills it during the analysis."""
import time

from harness import Server

MAX_BYTES = 64 << 20
FILES = 50


def make_trace():
    """Returns a trace of exactly MAX_BYTES, and its totals, which are known from how it's made.

    Each round has a huge window, and then a later one over its first 8 pages. So every huge window
    overlaps all the others in its file. The rounds are written last to first.
    """
    rounds = []
    size = 0
    while size < MAX_BYTES - 1000:
        n = len(rounds)
        file = f"/var/lib/database/table_{n % FILES:03}.ibd"
        page = 100 * (n + 1)
        events = [
            f"window {page} {1 << 32}",
            f"window {page} 8",
            f"fault {page}",
            f"fault {page}",
            f"fault {page + 7}",
            f"fault {page + 8}",
            "fault 0",
        ]
        rounds.append("".join(f"{n}.{i:06} {file} {event}\n" for i, event in enumerate(events)))
        size += len(rounds[-1])

    n = len(rounds)
    totals = dict(files=FILES, faults=5 * n, credited=4 * n, uncredited=n, windows=2 * n,
                  unused_windows=0, used=3 * n, wasted=n * ((1 << 32) + 8 - 3))
    return "".join(reversed(rounds)).encode().ljust(MAX_BYTES, b"#"), totals


def post_form(server, trace):
    head = b'--edge\r\ncontent-disposition: form-data; name="trace"; filename="form"\r\n\r\n'
    return server.call("/runs", head + trace + b"\r\n--edge--\r\n", "multipart/form-data; boundary=edge")


trace, totals = make_trace()
with Server() as server:
    server.upload(trace, "body")
    assert post_form(server, trace).status == 200

    # A small trace doesn't wait for the large ones.
    server.upload(b"1 a fault 0", "small")
    assert server.finished(3)["totals"]["uncredited"] == 1
    assert server.run(2)["status"] == "waiting"

    time.sleep(2)
    server.kill_and_restart()
    for id in [1, 2]:
        found = server.finished(id)["totals"]
        assert {name: found[name] for name in totals} == totals, found
        assert server.get(f"/runs/{id}/trace").body == trace

    assert "80.00%" in server.get("/compare?run=1&run=2").text()
    for page in ["", "/files/50", "/files/50?from=5000", "/files/1/windows/5000", "/files/1/uncredited"]:
        assert "<td>" in server.get("/runs/1" + page).text()

    assert post_form(server, trace + b"#").status == 413, "it's one byte too large"

    runs_left = server.call("/runs/1/delete", b"")
    assert runs_left.status == 200 and "/runs/1'" not in runs_left.text()
