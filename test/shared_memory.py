#!/usr/bin/env python3
"""Gives the built server several traces at once, with the memory to analyze only one at a time."""
import json
import os
import random
import subprocess
import time
import urllib.request

URL = os.environ["URL"]
client = urllib.request.build_opener(urllib.request.ProxyHandler({}))

# Each of these can be analyzed under a limit of 190M. They take most of that at different stages.
MEMORY = "215M"
LARGE = [
    "".join(f"0 {i:x} fault 0\n" for i in range(280_000)),
    "".join(f"0 {i:x} window 0 1\n" for i in range(280_000)),
    "0 a window 0 1\n" + "1 a fault 0\n" * 700_000,
    "".join(f"{i} a window {i} 1\n{i}.5 a fault {i}\n" for i in range(280_000)),
]

# Each shape comes twice, in a drawn order, and has small traces beside it.
TRACES = LARGE * 2 + ["1 a fault 0\n" * 10_000] * 4
random.Random(1).shuffle(TRACES)


def call(path, body=None):
    request = urllib.request.Request(URL + path, body, {"content-type": "text/plain"})
    with client.open(request, timeout=120) as reply:
        return json.loads(reply.read())


def finished(id):
    deadline = time.monotonic() + 240
    while (run := call(f"/api/runs/{id}"))["status"] == "waiting":
        assert time.monotonic() < deadline, f"run {id} is still waiting"
        time.sleep(0.2)
    return run


def start(memory, log):
    env = {**os.environ, "DATA": "data", "STET_MEMORY": memory}
    server = subprocess.Popen([os.environ["PROGRAM"]], env=env, stdout=subprocess.PIPE, stderr=log)
    assert server.stdout.readline().startswith(b"ready")
    return server


with open("log", "w") as log:
    # Uploads take memory too, so they're made before the limit is lowered.
    server = start("4G", log)
    try:
        ids = [call("/api/runs?name=run", trace.encode())["id"] for trace in TRACES]
        server.kill()
        server.wait()

        server = start(MEMORY, log)
        for id, trace in zip(ids, TRACES):
            run = finished(id)
            assert run["status"] == "analyzed", run
            totals = run["totals"]
            assert totals["faults"] + totals["windows"] == trace.count("\n"), totals
    finally:
        server.kill()
        server.wait()

# A run is given up after five of these, so one that fits mustn't get any.
with open("log") as log:
    stops = [line for line in log if "the analysis of run" in line]
    assert not stops, stops
