#!/usr/bin/env python3
"""Ranks and compares files through the built server, at the sizes that README.md gives."""
import json
import os
import subprocess
import time
import urllib.error
import urllib.request
from concurrent.futures import ThreadPoolExecutor

MAX_FILES = 1_000_000
URL = os.environ["URL"]
client = urllib.request.build_opener(urllib.request.ProxyHandler({}))


def call(path, body=None):
    request = urllib.request.Request(URL + path, body, {"content-type": "text/plain"})
    with client.open(request, timeout=120) as reply:
        return reply.read().decode()


def get_json(path):
    return json.loads(call(path))


def status_of(path):
    try:
        call(path)
        return 200
    except urllib.error.HTTPError as refusal:
        return refusal.code


def add_run(wasted):
    """Takes each file's wasted pages by its name, and returns the run's id once it's analyzed."""
    trace = "".join(f"1 {name} window 0 {pages}\n" for name, pages in wasted.items())
    id = json.loads(call("/api/runs?name=run", trace.encode()))["id"]
    deadline = time.monotonic() + 240
    while (status := get_json(f"/api/runs/{id}")["status"]) == "waiting":
        assert time.monotonic() < deadline, f"run {id} is still waiting"
        time.sleep(0.05)
    assert status == "analyzed", status
    return id


def within_two_seconds(path, body=None):
    started = time.monotonic()
    reply = call(path, body)
    assert time.monotonic() - started < 2, f"{path} was too slow"
    return reply


def names(listing):
    return [file["name"] for file in listing["files"]]


def expect_uploads_beside(path):
    """Uploads get through while requests for this page keep every core busy."""
    with ThreadPoolExecutor(8) as pool:
        pages = [pool.submit(call, path) for _ in range(48)]
        while not all(page.done() for page in pages):
            within_two_seconds("/api/runs?name=small", b"1 a fault 0")
        assert len({page.result() for page in pages}) == 1


def check_two_large_runs():
    old = {f"/var/lib/database/table_{i}.ibd": 1 + i * 7 % 5_000 for i in range(100_000)}
    new = {f"/var/lib/database/table_{i}.ibd": 1 + i * 11 % 5_000 for i in range(20_000, 120_000)}
    a, b = add_run(old), add_run(new)
    ranked = sorted(old.keys() | new.keys(), key=lambda it: (old.get(it, 0) - new.get(it, 0), it))
    for first in [1, 60_001, 119_901]:
        found = json.loads(within_two_seconds(f"/api/compare?run={a}&run={b}&from={first}"))
        assert names(found) == ranked[first - 1:first + 99] and found["matched"] == 120_000

    for path in [f"/runs/{a}?", f"/api/runs/{a}/files?", f"/compare?run={a}&run={b}&"]:
        assert "table_" in within_two_seconds(f"{path}match=table&sort=use_rate&from=99901")

    expect_uploads_beside(f"/compare?run={a}&run={b}&match=table")


def check_two_large_runs_in_different_folders():
    """The files are far from the order of their base names, and 1,000 of those come twice."""
    pages = {(i % 997, f"table_{i % 99_000}.ibd"): 1 + i * 7 % 5_000 for i in range(100_000)}
    a = add_run({f"/tmp/bench.Xk3/{folder}/{base}": n for (folder, base), n in pages.items()})
    b = add_run({f"/tmp/bench.9qA/{folder}/{base}": 2 * n for (folder, base), n in pages.items()})
    ranked = sorted(pages, key=lambda it: (-pages[it], it[1], f"{it[0]}/"))
    for first in [1, 99_901]:
        query = f"run={a}&run={b}&pair=base&from={first}"
        found = json.loads(within_two_seconds(f"/api/compare?{query}"))
        assert found["matched"] == 100_000 and [file["paths"] for file in found["files"]] == [
            [f"/tmp/bench.Xk3/{folder}/{base}", f"/tmp/bench.9qA/{folder}/{base}"]
            for folder, base in ranked[first - 1:first + 99]]
        assert "table_" in within_two_seconds(f"/compare?{query}&match=table&sort=use_rate")

    expect_uploads_beside(f"/compare?run={a}&run={b}&match=table&pair=base")


def check_two_large_runs_with_one_base_name():
    """The second run lacks the first file."""
    a = add_run({f"/t1/{i}/log": 8 for i in range(1, 100_001)})
    b = add_run({f"/t2/{i}/log": 8 for i in range(2, 100_001)})
    compared = f"/api/compare?run={a}&run={b}&pair=base"
    found = json.loads(within_two_seconds(f"{compared}&order=asc"))
    assert found["matched"] == 100_000 and set(names(found)) == {"log"}
    assert [(file["paths"], file["change"]) for file in found["files"][:2]] == [
        (["/t1/1/log", None], -8), (["/t1/10/log", "/t2/10/log"], 0)]

    # The second row has the least of the other changes, and this one has the greatest.
    assert get_json(f"{compared}&order=desc")["files"][0]["change"] == 0


def check_the_limit():
    files = {f"f{i:07}": 1 + i % 1_000 for i in range(MAX_FILES)}
    full, empty, single = add_run(files), add_run({}), add_run({"f": 1})
    most_wasteful = [f"f{i:07}" for i in range(999, 100_000, 1_000)]
    compared = f"/api/compare?run={full}&run={empty}&order=asc"
    for path in [f"/api/runs/{full}/files?sort=wasted", compared, f"{compared}&pair=base"]:
        found = get_json(f"{path}&match=f")
        assert found["matched"] == MAX_FILES and names(found) == most_wasteful

    for pair in ["", "&pair=base"]:
        assert status_of(f"/api/compare?run={full}&run={single}{pair}") == 422
        page = call(f"/compare?run={full}&run={single}{pair}")
        assert "too many" in page and "500,500,000" in page and "Subtotal" not in page

    over = add_run({**files, "g": 1})
    for query in ["sort=wasted", "match=g"]:
        assert status_of(f"/api/runs/{over}/files?{query}") == 422
        page = call(f"/runs/{over}?{query}&from=101")
        assert "too many" in page and "Subtotal" not in page
        assert ">f0000100<" in page and "101 to 200 of 1,000,001" in page
        assert f"?from=201&amp;{query}" in page

    # A list by name needs no ranking.
    found = get_json(f"/api/runs/{over}/files?order=desc")
    assert found["matched"] == MAX_FILES + 1 and names(found)[:2] == ["g", "f0999999"]
    assert "too many" not in call(f"/runs/{over}")


server = subprocess.Popen([os.environ["PROGRAM"]], env={**os.environ, "DATA": "data"},
                          stdout=subprocess.PIPE)
try:
    assert server.stdout.readline().startswith(b"ready")
    check_two_large_runs()
    check_two_large_runs_in_different_folders()
    check_two_large_runs_with_one_base_name()
    check_the_limit()
finally:
    server.kill()
    server.wait()
