#!/usr/bin/env python3
"""Gives the built server a trace that it lacks the memory for, and follows the run to `stopped`."""
from harness import Server

# It's 14 MB, but its analysis takes about twice the server's limit.
TRACE = "".join(f"0 {i:x} fault 0\n" for i in range(900_000)).encode()
MEMORY = "200M"

with Server(MEMORY) as server:
    server.upload(TRACE, "greedy")
    assert server.finished(1) == {"id": 1, "name": "greedy", "status": "stopped"}

    # The server still analyzes what fits.
    server.upload(b"1 a fault 0", "small")
    assert server.finished(2)["totals"]["uncredited"] == 1

    # The run stays stopped after a restart, and shows no results.
    server.kill_and_restart()
    assert server.run(1)["status"] == "stopped"
    assert "t be analyzed" in server.get("/").text()
    assert "for lack of memory" in server.get("/runs/1").text()
    assert server.call("/runs/1/files/1").status == 404
    assert server.call("/compare?run=1&run=2").status == 409
    assert server.get("/runs/1/trace").body == TRACE

    assert server.call("/runs/1/delete", b"").status == 200
    assert server.call("/api/runs/1").status == 404
    assert server.log().count("the analysis of run 1 was stopped") == 5
