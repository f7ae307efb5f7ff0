#!/usr/bin/env python3
"""Compares runs at README.md's limit on names, and past it, on a server with 4 GB of memory."""
import hashlib
import pathlib
import sys
import time
from concurrent.futures import ThreadPoolExecutor

sys.path.append(str(pathlib.Path(__file__).resolve().parent.parent / "test"))
from harness import Server, choosing

MAX_NAME_BYTES = 400_000_000


def add_files(server, names):
    """Adds a run in which each of these files wastes 8 pages."""
    return server.add_run(dict.fromkeys(names, 8))


def expect_list(server, query, matched):
    """Returns the seconds that its JSON took."""
    started = time.monotonic()
    reply = server.get(f"/api/compare?{query}")
    seconds = time.monotonic() - started
    assert reply.json()["matched"] == matched
    page = server.get(f"/compare?{query}").body
    assert f"Subtotal of {matched:,} matching".encode() in page
    print(f"{matched:,} rows: {len(reply.body):,} bytes of JSON in {seconds:.1f} s, {len(page):,} of HTML")
    return seconds


def expect_just_totals(server, query):
    refusal = server.call(f"/api/compare?{query}")
    assert refusal.status == 422 and refusal.json()["error"] == "names_too_long", refusal.body[:200]
    page = server.get(f"/compare?{query}").text()
    assert "Wasted pages" in page and "only their totals" in page and "Subtotal" not in page


def check_sixty_large_runs(server):
    """They have 900,000 files, whose names take 3.6 GB."""
    bases = [hashlib.sha256(str(i).encode()).hexdigest() + ".parquet" for i in range(15_000)]
    ids = [add_files(server, [f"/tmp/{run}/{'d' * 3_900}/{base}" for base in bases])
           for run in range(60)]
    for _ in range(5):
        expect_just_totals(server, f"{choosing(ids)}&pair=base")
        expect_list(server, f"{choosing(ids)}&match=a", 900_000)
    expect_list(server, f"{choosing(ids[:6])}&pair=base", 15_000)


def counted(name):
    return sum(6 if c < " " or c in "\"&'<>\\" else 1 for c in name)


def expect_exact_limit(server, ids, name_bytes, matched):
    """Adds a run that fills the limit with one more row for each name, or passes it by a byte."""
    whole, rest = divmod(MAX_NAME_BYTES - name_bytes - 1, 4_000)
    names = [str(i).rjust(4_000, "z") for i in range(whole)]
    at_limit = add_files(server, names + ["y" * (rest + 1)])
    over = add_files(server, names + ["y" * (rest + 2)])
    expect_list(server, f"{choosing(ids + [at_limit])}&pair=base&sort=name", matched + whole + 1)
    expect_just_totals(server, f"{choosing(ids + [over])}&pair=base&sort=name")
    assert server.call(f"/api/compare?{choosing(ids + [over])}").status == 200


def check_largest_reply(server, filler):
    """The first 100 rows have nearly all of the names. They share a base name, so a page shows them."""
    names = [f"/{i:02}/{filler * 4_088}/log" for i in range(100)]
    run_bytes = sum(counted(name) for name in names)
    ids = [add_files(server, names) for _ in range(MAX_NAME_BYTES // run_bytes)]
    expect_exact_limit(server, ids, run_bytes * len(ids), 100)

    # Eight of them don't fit at once, which makes the server busy, and not the list too large.
    for path in ["/api/compare", "/compare"]:
        address = f"{path}?{choosing(ids)}&pair=base"
        with ThreadPoolExecutor(8) as pool:
            statuses = set(pool.map(lambda _: server.call(address).status, range(8)))
        assert 200 in statuses and statuses <= {200, 503}, statuses


def check_most_files(server):
    """Nearly a million files come in twos, which differ only in the first of 190 folders."""
    names = [f"{i % 2}/{'a/' * 190}{i // 2:018}" for i in range(99_990)]
    ids = [add_files(server, names) for _ in range(10)]
    expect_exact_limit(server, ids, 10 * sum(len(name) for name in names), 99_990)


def check_most_runs(server):
    ids = [add_files(server, [f"/{run}/{'d' * 1_000}/f{i}" for i in range(100)])
           for run in range(3_000)]
    expect_list(server, f"{choosing(ids)}&pair=base", 100)
    expect_list(server, choosing(ids), 300_000)


def check_two_runs(server):
    """They're never refused for their names, though these count as nearly twice the limit."""
    quotes = '"' * 4_080
    ids = [add_files(server, [f"/{run}/{i:05}/{quotes}/log" for i in range(16_000)])
           for run in range(2)]
    expect_list(server, f"{choosing(ids)}&pair=base", 16_000)


def check_two_runs_of_deep_names(server):
    """Each name has 300 endings that all the others have too."""
    ids = [add_files(server, [f"/{run}/{i * 7919 % 100_000}/{'a/' * 300}log" for i in range(100_000)])
           for run in range(2)]
    assert expect_list(server, f"{choosing(ids)}&pair=base", 100_000) < 2


for check in [
    check_sixty_large_runs,
    lambda server: check_largest_reply(server, "d"),
    lambda server: check_largest_reply(server, "\x01"),
    lambda server: check_largest_reply(server, '"'),
    check_most_files,
    check_most_runs,
    check_two_runs,
    check_two_runs_of_deep_names,
]:
    with Server("4G", reply_seconds=300) as server:
        check(server)
