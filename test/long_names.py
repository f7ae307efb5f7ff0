#!/usr/bin/env python3
"""Compares runs whose files have very long names, through the built server."""
import json
import os
import subprocess
import time
import urllib.error
import urllib.request

URL = os.environ["URL"]
client = urllib.request.build_opener(urllib.request.ProxyHandler({}))


def call(path, body=None):
    request = urllib.request.Request(URL + path, body, {"content-type": "text/plain"})
    with client.open(request, timeout=120) as reply:
        return reply.read().decode()


def add_run(wasted):
    """Takes each file's wasted pages by its name, and returns the run's id once it's analyzed."""
    trace = "".join(f"1 {name} window 0 {pages}\n" for name, pages in wasted.items())
    id = json.loads(call("/api/runs?name=run", trace.encode()))["id"]
    deadline = time.monotonic() + 240
    while (status := json.loads(call(f"/api/runs/{id}"))["status"]) == "waiting":
        assert time.monotonic() < deadline, f"run {id} is still waiting"
        time.sleep(0.005)
    assert status == "analyzed", status
    return id


def choosing(ids):
    return "&".join(f"run={id}" for id in ids)


def check_large_runs():
    """The names alone take over 300 MB."""
    ids = [add_run({f"{i:05}{run}".rjust(4_096, "x"): 1 + i for i in range(16_000)}) for run in range(5)]
    for pair in ["", "&pair=base"]:
        found = json.loads(call(f"/api/compare?{choosing(ids)}{pair}"))
        assert found["matched"] == 80_000 and found["files"][0]["name"].endswith("x159994")


def check_many_runs():
    """One reply has 160 MB of full names."""
    folders = [f"/{run}/{'d' * 4_000}" for run in range(400)]
    ids = [add_run({f"{folder}/f{i}": 1 for i in range(100)}) for folder in folders]
    found = json.loads(call(f"/api/compare?{choosing(ids)}&pair=base"))
    assert [file["name"] for file in found["files"]] == sorted(f"f{i}" for i in range(100))
    for file in found["files"]:
        assert file["paths"] == [f"{folder}/{file['name']}" for folder in folders]


def check_the_limit():
    """A quote counts as six bytes, so these two runs have 401,276,960. They're refused with a third."""
    ids = [add_run({f"{i:04}" + '"' * 4_036: 8 for i in range(8_284)}) for _ in range(2)]
    assert json.loads(call(f"/api/compare?{choosing(ids)}&pair=base"))["matched"] == 8_284

    ids.append(add_run({}))
    assert json.loads(call(f"/api/compare?{choosing(ids)}"))["matched"] == 8_284
    try:
        call(f"/api/compare?{choosing(ids)}&pair=base&match=none")
        assert False, "it wasn't refused"
    except urllib.error.HTTPError as refusal:
        assert refusal.code == 422 and json.load(refusal)["error"] == "names_too_long"
    page = call(f"/compare?{choosing(ids)}&pair=base")
    assert "more than 400,000,000 bytes" in page and "66,272" in page and "Subtotal" not in page


server = subprocess.Popen([os.environ["PROGRAM"]], env={**os.environ, "DATA": "data"},
                          stdout=subprocess.PIPE)
try:
    assert server.stdout.readline().startswith(b"ready")
    check_large_runs()
    check_many_runs()
    check_the_limit()
finally:
    server.kill()
    server.wait()
