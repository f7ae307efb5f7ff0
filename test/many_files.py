#!/usr/bin/env python3
"""Ranks and compares files through the built server, at the sizes that README.md gives."""
import time
from concurrent.futures import ThreadPoolExecutor

from harness import Server

MAX_FILES = 1_000_000


def within_two_seconds(action, argument):
    started = time.monotonic()
    result = action(argument)
    assert time.monotonic() - started < 2, f"{argument} was too slow"
    return result


def names(listing):
    return [file["name"] for file in listing["files"]]


def expect_uploads_beside(server, path):
    """Uploads get through while requests for this page keep every core busy."""
    with ThreadPoolExecutor(8) as pool:
        pages = [pool.submit(server.get, path) for _ in range(48)]
        while not all(page.done() for page in pages):
            within_two_seconds(server.upload, b"1 a fault 0")
        assert len({page.result() for page in pages}) == 1


def check_two_large_runs(server):
    old = {f"/var/lib/database/table_{i}.ibd": 1 + i * 7 % 5_000 for i in range(100_000)}
    new = {f"/var/lib/database/table_{i}.ibd": 1 + i * 11 % 5_000 for i in range(20_000, 120_000)}
    a, b = server.add_run(old), server.add_run(new)
    ranked = sorted(old.keys() | new.keys(), key=lambda it: (old.get(it, 0) - new.get(it, 0), it))
    for first in [1, 60_001, 119_901]:
        found = within_two_seconds(server.get, f"/api/compare?run={a}&run={b}&from={first}").json()
        assert names(found) == ranked[first - 1:first + 99] and found["matched"] == 120_000

    for path in [f"/runs/{a}?", f"/api/runs/{a}/files?", f"/compare?run={a}&run={b}&"]:
        last_page = within_two_seconds(server.get, f"{path}match=table&sort=use_rate&from=99901")
        assert "table_" in last_page.text()

    expect_uploads_beside(server, f"/compare?run={a}&run={b}&match=table")


def check_two_large_runs_in_different_folders(server):
    """The files are far from the order of their base names, and 1,000 of those come twice."""
    pages = {(i % 997, f"table_{i % 99_000}.ibd"): 1 + i * 7 % 5_000 for i in range(100_000)}
    a = server.add_run({f"/tmp/bench.Xk3/{folder}/{base}": n for (folder, base), n in pages.items()})
    b = server.add_run({f"/tmp/bench.9qA/{folder}/{base}": 2 * n for (folder, base), n in pages.items()})
    ranked = sorted(pages, key=lambda it: (-pages[it], it[1], f"{it[0]}/"))
    for first in [1, 99_901]:
        query = f"run={a}&run={b}&pair=base&from={first}"
        found = within_two_seconds(server.get, f"/api/compare?{query}").json()
        assert found["matched"] == 100_000 and [file["paths"] for file in found["files"]] == [
            [f"/tmp/bench.Xk3/{folder}/{base}", f"/tmp/bench.9qA/{folder}/{base}"]
            for folder, base in ranked[first - 1:first + 99]]
        page = within_two_seconds(server.get, f"/compare?{query}&match=table&sort=use_rate")
        assert "table_" in page.text()

    expect_uploads_beside(server, f"/compare?run={a}&run={b}&match=table&pair=base")


def check_two_large_runs_with_one_base_name(server):
    """The second run lacks the first file."""
    a = server.add_run({f"/t1/{i}/log": 8 for i in range(1, 100_001)})
    b = server.add_run({f"/t2/{i}/log": 8 for i in range(2, 100_001)})
    compared = f"/api/compare?run={a}&run={b}&pair=base"
    found = within_two_seconds(server.get, f"{compared}&order=asc").json()
    assert found["matched"] == 100_000 and set(names(found)) == {"log"}
    assert [(file["paths"], file["change"]) for file in found["files"][:2]] == [
        (["/t1/1/log", None], -8), (["/t1/10/log", "/t2/10/log"], 0)]

    # The second row has the least of the other changes, and this one has the greatest.
    assert server.get(f"{compared}&order=desc").json()["files"][0]["change"] == 0


def check_limit_on_files(server):
    files = {f"f{i:07}": 1 + i % 1_000 for i in range(MAX_FILES)}
    full, empty, single = server.add_run(files), server.add_run({}), server.add_run({"f": 1})
    most_wasteful = [f"f{i:07}" for i in range(999, 100_000, 1_000)]
    compared = f"/api/compare?run={full}&run={empty}&order=asc"
    for path in [f"/api/runs/{full}/files?sort=wasted", compared, f"{compared}&pair=base"]:
        found = server.get(f"{path}&match=f").json()
        assert found["matched"] == MAX_FILES and names(found) == most_wasteful

    for pair in ["", "&pair=base"]:
        assert server.call(f"/api/compare?run={full}&run={single}{pair}").status == 422
        page = server.get(f"/compare?run={full}&run={single}{pair}").text()
        assert "too many" in page and "500,500,000" in page and "Subtotal" not in page

    over = server.add_run({**files, "g": 1})
    for query in ["sort=wasted", "match=g"]:
        assert server.call(f"/api/runs/{over}/files?{query}").status == 422
        page = server.get(f"/runs/{over}?{query}&from=101").text()
        assert "too many" in page and "Subtotal" not in page
        assert ">f0000100<" in page and "101 to 200 of 1,000,001" in page
        assert f"?from=201&amp;{query}" in page

    # A list by name needs no ranking.
    found = server.get(f"/api/runs/{over}/files?order=desc").json()
    assert found["matched"] == MAX_FILES + 1 and names(found)[:2] == ["g", "f0999999"]
    assert "too many" not in server.get(f"/runs/{over}").text()


with Server() as server:
    check_two_large_runs(server)
    check_two_large_runs_in_different_folders(server)
    check_two_large_runs_with_one_base_name(server)
    check_limit_on_files(server)
