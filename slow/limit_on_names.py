#!/usr/bin/env python3
"""Compares runs at README.md's limit on names, and past it, on a server with 4 GB of memory."""
import hashlib
import json
import os
import subprocess
import tempfile
import time
import urllib.error
import urllib.request
from concurrent.futures import ThreadPoolExecutor

MAX_NAME_BYTES = 400_000_000
URL = f"http://127.0.0.1:{os.environ['PORT']}"
client = urllib.request.build_opener(urllib.request.ProxyHandler({}))


def call(path, body=None):
    request = urllib.request.Request(URL + path, body, {"content-type": "text/plain"})
    try:
        with client.open(request, timeout=300) as reply:
            return reply.status, reply.read()
    except urllib.error.HTTPError as refusal:
        return refusal.code, refusal.read()


def add_run(names):
    """Each file wastes 8 pages. Returns the run's id once it's analyzed."""
    trace = "".join(f"1 {name} window 0 8\n" for name in names)
    id = json.loads(call("/api/runs?name=run", trace.encode())[1])["id"]
    deadline = time.monotonic() + 240
    while (status := json.loads(call(f"/api/runs/{id}")[1])["status"]) == "waiting":
        assert time.monotonic() < deadline, f"run {id} is still waiting"
        time.sleep(0.005)
    assert status == "analyzed", status
    return id


def choosing(ids):
    return "&".join(f"run={id}" for id in ids)


def expect_list(query, matched):
    """Returns the seconds that its JSON took."""
    started = time.monotonic()
    status, reply = call(f"/api/compare?{query}")
    seconds = time.monotonic() - started
    assert status == 200, (status, reply)
    assert json.loads(reply)["matched"] == matched
    status, page = call(f"/compare?{query}")
    assert status == 200 and f"Subtotal of {matched:,} matching".encode() in page, status
    print(f"{matched:,} rows: {len(reply):,} bytes of JSON in {seconds:.1f} s, {len(page):,} of HTML")
    return seconds


def expect_just_totals(query):
    status, reply = call(f"/api/compare?{query}")
    assert status == 422 and json.loads(reply)["error"] == "names_too_long", (status, reply[:200])
    status, page = call(f"/compare?{query}")
    assert status == 200 and b"Wasted pages" in page and b"only their totals" in page
    assert b"Subtotal" not in page


def check_sixty_large_runs():
    """They have 900,000 files, whose names take 3.6 GB."""
    bases = [hashlib.sha256(str(i).encode()).hexdigest() + ".parquet" for i in range(15_000)]
    ids = [add_run(f"/tmp/{run}/{'d' * 3_900}/{base}" for base in bases) for run in range(60)]
    for _ in range(5):
        expect_just_totals(f"{choosing(ids)}&pair=base")
        expect_list(f"{choosing(ids)}&match=a", 900_000)
    expect_list(f"{choosing(ids[:6])}&pair=base", 15_000)


def counted(name):
    return sum(6 if c < " " or c in "\"&'<>\\" else 1 for c in name)


def expect_exact_limit(ids, name_bytes, matched):
    """Adds a run that fills the limit with one more row for each name, or passes it by a byte."""
    whole, rest = divmod(MAX_NAME_BYTES - name_bytes - 1, 4_000)
    names = [str(i).rjust(4_000, "z") for i in range(whole)]
    at_limit, over = add_run(names + ["y" * (rest + 1)]), add_run(names + ["y" * (rest + 2)])
    expect_list(f"{choosing(ids + [at_limit])}&pair=base&sort=name", matched + whole + 1)
    expect_just_totals(f"{choosing(ids + [over])}&pair=base&sort=name")
    assert call(f"/api/compare?{choosing(ids + [over])}")[0] == 200


def check_largest_reply(filler):
    """The first 100 rows have nearly all of the names. They share a base name, so a page shows them."""
    names = [f"/{i:02}/{filler * 4_088}/log" for i in range(100)]
    run_bytes = sum(counted(name) for name in names)
    ids = [add_run(names) for _ in range(MAX_NAME_BYTES // run_bytes)]
    expect_exact_limit(ids, run_bytes * len(ids), 100)

    # Eight of them don't fit at once, which makes the server busy, and not the list too large.
    for path in ["/api/compare", "/compare"]:
        with ThreadPoolExecutor(8) as pool:
            statuses = set(pool.map(lambda _: call(f"{path}?{choosing(ids)}&pair=base")[0], range(8)))
        assert 200 in statuses and statuses <= {200, 503}, statuses


def check_most_files():
    """Nearly a million files come in twos, which differ only in the first of 190 folders."""
    names = [f"{i % 2}/{'a/' * 190}{i // 2:018}" for i in range(99_990)]
    ids = [add_run(names) for _ in range(10)]
    expect_exact_limit(ids, 10 * sum(len(name) for name in names), 99_990)


def check_most_runs():
    ids = [add_run(f"/{run}/{'d' * 1_000}/f{i}" for i in range(100)) for run in range(3_000)]
    expect_list(f"{choosing(ids)}&pair=base", 100)
    expect_list(choosing(ids), 300_000)


def check_two_runs():
    """They're never refused for their names, though these count as nearly twice the limit."""
    quotes = '"' * 4_080
    ids = [add_run(f"/{run}/{i:05}/{quotes}/log" for i in range(16_000)) for run in range(2)]
    expect_list(f"{choosing(ids)}&pair=base", 16_000)


def check_two_runs_of_deep_names():
    """Each name has 300 endings that all the others have too."""
    ids = [add_run(f"/{run}/{i * 7919 % 100_000}/{'a/' * 300}log" for i in range(100_000)) for run in range(2)]
    assert expect_list(f"{choosing(ids)}&pair=base", 100_000) < 2


for check in [
    check_sixty_large_runs,
    lambda: check_largest_reply("d"),
    lambda: check_largest_reply("\x01"),
    lambda: check_largest_reply('"'),
    check_most_files,
    check_most_runs,
    check_two_runs,
    check_two_runs_of_deep_names,
]:
    with tempfile.TemporaryDirectory() as data:
        env = {**os.environ, "DATA": data, "STET_MEMORY": "4G"}
        server = subprocess.Popen([os.environ["PROGRAM"]], env=env, stdout=subprocess.PIPE,
                                  stderr=subprocess.DEVNULL)
        try:
            assert server.stdout.readline().startswith(b"ready")
            check()
        finally:
            server.kill()
            server.wait()
