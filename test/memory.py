#!/usr/bin/env python3
"""Checks that the densest files fit in 1 GB, beside the lists that cost most to search.

It runs as run.py does, and uses its helpers.
"""
import itertools
import random
import string

from run import DESK, call, costliest_names, set_symbols, start, stored, upload

rng = random.Random(1)
ONES = list(string.ascii_letters + string.digits)


def set_names(names):
    """Gives each name a security of its own, of 32 bytes, and returns those."""
    securities = {name: str(i).rjust(32, "X") for i, name in enumerate(names)}
    set_symbols(securities)
    return securities


def expect_every_word_tagged(batch_id, headlines, securities):
    rows = stored(batch_id)
    assert [row["text"] for row in rows] == headlines
    for row in rows:
        found = [(row["text"][tag["start"] : tag["end"]], tag["security"]) for tag in row["tags"]]
        assert found == [(word, securities[word]) for word in row["text"].split()]


def most_tags_and_securities(key):
    """About a million tags over 46,362 securities, against a list that has almost every byte value."""
    threes = rng.sample(["".join(word) for word in itertools.product(ONES, repeat=3)], 46_300)
    securities = set_names(ONES + threes + costliest_names()[:3_600])
    headlines = []
    for line in range(2_000):
        words = threes[line::2_000]
        headlines.append(" ".join(words + rng.choices(ONES, k=499 - 2 * len(words))))

    for _ in range(2):
        expect_every_word_tagged(upload(key, headlines), headlines, securities)


server = start()
try:
    call("POST", "/login", DESK)
    key = call("POST", "/feed-keys", {"label": "wire"})["key"]
    most_tags_and_securities(key)
finally:
    server.kill()
