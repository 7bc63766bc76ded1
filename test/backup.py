#!/usr/bin/env python3
"""Checks README.md's way to back the data up and restore it."""
import shutil

from harness import Server, call, set_symbols, stored, upload


def what_the_desk_reads():
    return [call("GET", path) for path in ["/symbols", "/batches", "/watchlist", "/headlines?watchlist=true"]]


with Server() as server:
    set_symbols({"Ford": "F"})
    call("PUT", "/watchlist", {"securities": ["F"]})
    for i in range(30):
        upload(server.key, [f"Ford story {i}"])
    before = what_the_desk_reads()
    assert len(before[-1]["headlines"]) == 30

    server.stop()
    original = server.data
    server.data = shutil.copytree(original, original.with_name("copy"))
    shutil.rmtree(original)
    server.start()

    assert what_the_desk_reads() == before
    assert stored(upload(server.key, ["Ford again"]))[0]["tags"] == [{"start": 0, "end": 4, "security": "F"}]
