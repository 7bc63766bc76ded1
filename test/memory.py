#!/usr/bin/env python3
"""Checks that the densest files fit in 1 GB, beside the lists that cost most to search.

It runs as run.py does, and uses its helpers.
"""
import itertools
import json
import random
import shutil
import string
import time
import urllib.error
import urllib.request
from collections import Counter
from concurrent.futures import ThreadPoolExecutor

from run import DESK, URL, call, costliest_names, feed, form_for, set_symbols, start, stored, upload

rng = random.Random(1)
ONES = list(string.ascii_letters + string.digits)


def set_names(names):
    """Gives each name a security of its own, of 32 bytes, and returns those."""
    securities = {name: str(i).rjust(32, "X") for i, name in enumerate(names)}
    set_symbols(securities)
    return securities


def expect_every_word_tagged(batch_id, headlines, securities):
    rows = stored(batch_id)
    assert [row["text"] for row in rows] == headlines
    for row in rows:
        found = [(row["text"][tag["start"] : tag["end"]], tag["security"]) for tag in row["tags"]]
        assert found == [(word, securities[word]) for word in row["text"].split()]


def batch_ids():
    return {batch["id"] for batch in call("GET", "/batches?limit=1000")["batches"]}


def burst(forms):
    """Sends the forms at once, and returns their statuses. Each 201 has to add a batch, and nothing else may."""

    def send(form):
        try:
            reply = feed.open(urllib.request.Request(URL + "/batches", *form), timeout=120)
            return reply.status, json.load(reply)["id"]
        except urllib.error.HTTPError as refusal:
            return refusal.status, None

    before, began = batch_ids(), time.monotonic()
    with ThreadPoolExecutor(len(forms)) as feeds:
        statuses, ids = zip(*feeds.map(send, forms))
    print(f"{time.monotonic() - began:5.2f} s  {len(forms)} at once: {dict(Counter(statuses))}")
    assert set(statuses) <= {201, 503}, Counter(statuses)
    assert sorted(batch_ids() - before) == sorted(filter(None, ids))
    return statuses


def densest_file():
    """Sets a list that has almost every byte value, and returns a million tags over 46,362 of its securities."""
    threes = rng.sample(["".join(word) for word in itertools.product(ONES, repeat=3)], 46_300)
    securities = set_names(ONES + threes + costliest_names()[:3_600])
    headlines = []
    for line in range(2_000):
        words = threes[line::2_000]
        headlines.append(" ".join(words + rng.choices(ONES, k=499 - 2 * len(words))))
    return headlines, securities


def most_tags_and_securities(key):
    """The densest file is sent twice in a row, and then by sixteen feeds at once."""
    headlines, securities = densest_file()
    for _ in range(2):
        expect_every_word_tagged(upload(key, headlines), headlines, securities)
    assert burst([form_for(key, headlines)] * 16) == (201,) * 16


def densest_file_in_capitals():
    """Sets a list that costs more still, and returns such a file in capitals.

    The long names' letters grow by a byte in capitals, so those share nothing with the names as listed.
    """
    ones = list(string.ascii_lowercase + string.digits)
    threes = ["".join(word) for word in itertools.product(ones, repeat=3)][:46_000]
    growing = [c for c in map(chr, range(0x80, 0x800)) if len(c.upper()) == 1 and len(c.upper().encode()) == 3]
    longs = ["".join(rng.choices(growing, k=50)) for _ in range(3_610)]
    securities = set_names(ones + threes + longs + ["a" + string.punctuation])
    headlines = []
    for line in range(2_000):
        words = threes[line::2_000]
        headlines.append(" ".join(words + rng.choices(ones, k=499 - 2 * len(words))).upper())

    headlines[0] = " ".join(longs[:6]).upper()
    return headlines, {name.upper(): security for name, security in securities.items()}


def costliest_in_capitals(key):
    """Four feeds at once send that file, just after the list has changed."""
    headlines, securities = densest_file_in_capitals()
    with ThreadPoolExecutor(4) as feeds:
        ids = list(feeds.map(lambda _: upload(key, headlines), range(4)))
    expect_every_word_tagged(ids[0], headlines, securities)


def short_of_memory(key):
    """A file that there's no memory to save gets 503, with nothing stored, and the next upload has its turn."""
    headlines, _ = densest_file()
    assert burst([form_for(key, headlines)]) == (503,)
    assert burst([form_for(key, headlines[:300])]) == (201,)


def with_server(*checks, memory="1G"):
    server = start(memory)
    try:
        call("POST", "/login", DESK)
        key = call("POST", "/feed-keys", {"label": "wire"})["key"]
        for check in checks:
            check(key)
    finally:
        server.kill()
        server.wait()


if __name__ == "__main__":
    with_server(most_tags_and_securities, costliest_in_capitals)
    shutil.rmtree("data")
    with_server(short_of_memory, memory="550M")
