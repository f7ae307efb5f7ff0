#!/usr/bin/env python3
"""Gives the built server several traces at once, with the memory to analyze only one at a time."""
import random

from harness import Server

# Each of these can be analyzed under a limit of 190M. They take most of that at different stages.
MEMORY = "215M"
LARGE = [
    "".join(f"0 {i:x} fault 0\n" for i in range(280_000)),
    "".join(f"0 {i:x} window 0 1\n" for i in range(280_000)),
    "0 a window 0 1\n" + "1 a fault 0\n" * 700_000,
    "".join(f"{i} a window {i} 1\n{i}.5 a fault {i}\n" for i in range(280_000)),
]

# Each shape comes twice, in a drawn order, and has small traces beside it.
TRACES = LARGE * 2 + ["1 a fault 0\n" * 10_000] * 4
random.Random(1).shuffle(TRACES)

# Uploads take memory too, so they're made before the limit is lowered.
with Server("4G") as server:
    ids = [server.upload(trace.encode()) for trace in TRACES]
    server.kill_and_restart(MEMORY)
    for id, trace in zip(ids, TRACES):
        run = server.finished(id)
        assert run["status"] == "analyzed", run
        totals = run["totals"]
        assert totals["faults"] + totals["windows"] == trace.count("\n"), totals

    # A run is given up after five of these, so one that fits mustn't get any.
    stops = [line for line in server.log().splitlines() if "the analysis of run" in line]
    assert not stops, stops
