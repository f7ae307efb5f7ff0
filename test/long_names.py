#!/usr/bin/env python3
"""Compares runs whose files have very long names, through the built server."""
from harness import Server, choosing


def check_large_runs(server):
    """The names alone take over 300 MB."""
    ids = [server.add_run({f"{i:05}{run}".rjust(4_096, "x"): 1 + i for i in range(16_000)})
           for run in range(5)]
    for pair in ["", "&pair=base"]:
        found = server.get(f"/api/compare?{choosing(ids)}{pair}").json()
        assert found["matched"] == 80_000 and found["files"][0]["name"].endswith("x159994")


def check_many_runs(server):
    """One reply has 160 MB of full names."""
    folders = [f"/{run}/{'d' * 4_000}" for run in range(400)]
    ids = [server.add_run({f"{folder}/f{i}": 1 for i in range(100)}) for folder in folders]
    found = server.get(f"/api/compare?{choosing(ids)}&pair=base").json()
    assert [file["name"] for file in found["files"]] == sorted(f"f{i}" for i in range(100))
    for file in found["files"]:
        assert file["paths"] == [f"{folder}/{file['name']}" for folder in folders]


def check_limit_on_names(server):
    """A quote counts as six bytes, so these two runs have 401,276,960. They're refused with a third."""
    ids = [server.add_run({f"{i:04}" + '"' * 4_036: 8 for i in range(8_284)}) for _ in range(2)]
    assert server.get(f"/api/compare?{choosing(ids)}&pair=base").json()["matched"] == 8_284

    ids.append(server.add_run({}))
    assert server.get(f"/api/compare?{choosing(ids)}").json()["matched"] == 8_284
    refusal = server.call(f"/api/compare?{choosing(ids)}&pair=base&match=none")
    assert refusal.status == 422 and refusal.json()["error"] == "names_too_long"
    page = server.get(f"/compare?{choosing(ids)}&pair=base").text()
    assert "more than 400,000,000 bytes" in page and "66,272" in page and "Subtotal" not in page


with Server() as server:
    check_large_runs(server)
    check_many_runs(server)
    check_limit_on_names(server)
