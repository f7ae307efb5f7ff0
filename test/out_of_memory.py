#!/usr/bin/env python3
"""Gives the built server a trace that it lacks the memory for, and follows the run to `stopped`."""
import json
import os
import subprocess
import time
import urllib.error
import urllib.request

URL = os.environ["URL"]
client = urllib.request.build_opener(urllib.request.ProxyHandler({}))

# It's 14 MB, but its analysis takes about twice the server's limit.
TRACE = "".join(f"0 {i:x} fault 0\n" for i in range(900_000)).encode()
MEMORY = "200M"


def call(path, body=None):
    request = urllib.request.Request(URL + path, body, {"content-type": "text/plain"})
    with client.open(request, timeout=120) as reply:
        return reply.read()


def refusal(path):
    try:
        call(path)
    except urllib.error.HTTPError as error:
        return error.code


def finished(id):
    deadline = time.monotonic() + 240
    while (run := json.loads(call(f"/api/runs/{id}")))["status"] == "waiting":
        assert time.monotonic() < deadline, f"run {id} is still waiting"
        time.sleep(0.2)
    return run


def start(log):
    env = {**os.environ, "DATA": "data", "STET_MEMORY": MEMORY}
    server = subprocess.Popen([os.environ["PROGRAM"]], env=env, stdout=subprocess.PIPE, stderr=log)
    assert server.stdout.readline().startswith(b"ready")
    return server


with open("log", "w") as log:
    server = start(log)
    try:
        call("/api/runs?name=greedy", TRACE)
        assert finished(1) == {"id": 1, "name": "greedy", "status": "stopped"}

        # The server still analyzes what fits.
        call("/api/runs?name=small", b"1 a fault 0")
        assert finished(2)["totals"]["uncredited"] == 1

        # The run stays stopped after a restart, and shows no results.
        server.kill()
        server.wait()
        server = start(log)
        assert json.loads(call("/api/runs/1"))["status"] == "stopped"
        assert b"t be analyzed" in call("/") and b"for lack of memory" in call("/runs/1")
        assert refusal("/runs/1/files/1") == 404 and refusal("/compare?run=1&run=2") == 409
        assert call("/runs/1/trace") == TRACE

        call("/runs/1/delete", b"")
        assert refusal("/api/runs/1") == 404
    finally:
        server.kill()
        server.wait()

with open("log") as log:
    assert log.read().count("the analysis of run 1 was stopped") == 5
