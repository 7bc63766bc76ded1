#!/usr/bin/env python3
"""Checks the filters at full size: a million headlines, and the uploads that add most to the index."""
import itertools
import json
import random
import string
import time
from concurrent.futures import ThreadPoolExecutor

from harness import Server, call, desk, send, set_symbols, upload

rng = random.Random(1)


def first_hundred(query):
    """Returns the texts on the first page, which has to come within a quarter of a second."""
    began = time.monotonic()
    body = send(desk, "GET", f"/headlines?{query}").read()
    assert time.monotonic() - began < 0.25, f"{query} was slow"
    return [headline["text"] for headline in json.loads(body)["headlines"]]


def watch(securities):
    assert len(call("PUT", "/watchlist", {"securities": securities})["securities"]) == 200


def a_million_headlines(key):
    """One rare security is in the oldest batch, and 200 are in small batches of their own."""
    common, small = [f"C{i}" for i in range(400)], [f"S{i:03}" for i in range(200)]
    set_symbols({name: name for name in ["RARE", *common, *small]})
    upload(key, ["RARE falls"])

    # Each of these has newer headlines than the one before it, which is the search's worst case.
    for name in small:
        upload(key, [f"{name} story {i}" for i in range(101)])

    stories = [f"{rng.choice(common)} story {i}" for i in range(1_000_000)]
    for at in range(0, len(stories), 10_000):
        upload(key, stories[at : at + 10_000])

    def newest(securities):
        wanted = set(securities)
        return [story for story in reversed(stories) if story.split()[0] in wanted][:100]

    assert first_hundred("") == newest(common)
    assert first_hundred("security=C7") == newest(["C7"])
    assert first_hundred("security=RARE") == ["RARE falls"]
    assert first_hundred("security=UNKNOWN") == []
    for securities, expected in [
        (common[:200], newest(common[:200])),
        (small, [f"S199 story {i}" for i in range(100, 0, -1)]),
        ([f"UNKNOWN{i}" for i in range(199)] + ["RARE"], ["RARE falls"]),
    ]:
        watch(securities)
        assert first_hundred("watchlist=true") == expected


def most_securities(key, length, per_line):
    """Four feeds at once send 2 MB, whose headlines are full of names with different securities."""
    words = itertools.product(string.ascii_letters + string.digits, repeat=length - 1)
    names = ["".join(word) + mark for word in words for mark in "!#%&()*+,./:;<=>?@[]^{|}~"][:50_000]
    securities = {name: f"{length}.{i}".rjust(32, "X") for i, name in enumerate(names)}
    set_symbols(securities)
    lines = [rng.sample(names, per_line) for _ in range(1_997)]
    with ThreadPoolExecutor(4) as feeds:
        list(feeds.map(lambda _: upload(key, ["".join(line) for line in lines]), range(4)))

    watched = set(names[:200])
    watch([securities[name] for name in watched])
    expected = ["".join(line) for line in reversed(lines) if watched.intersection(line)] * 4
    assert first_hundred("watchlist=true") == expected[:100]
    assert [row["text"] for row in call("GET", "/headlines?watchlist=true&limit=1000")["headlines"]] == expected[:1_000]
    for path in ["/?watchlist=true", "/rows?watchlist=true"]:
        assert send(desk, "GET", path).read().count(b"<mark") == 200 * per_line


with Server() as server:
    a_million_headlines(server.key)
    most_securities(server.key, length=2, per_line=500)
    most_securities(server.key, length=4, per_line=250)
