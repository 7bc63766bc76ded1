#!/usr/bin/env python3
"""Checks the built server for what a simulation can't show: real sockets, files, speed and memory."""
import itertools
import random
import string
import urllib.parse
from concurrent.futures import ThreadPoolExecutor

from harness import Server, call, desk, send, set_symbols, stored, upload
from samples import costliest_names, with_own_securities


def wait_for_change(stream):
    assert any(line.strip() == b"event: changed" for line in stream), "the stream ended"


def rows_after(position):
    """Catches up as an open page does, and returns how many rows that adds."""
    count = 0
    while html := send(desk, "GET", f"/rows?after={position}").read().decode():
        count += html.count("<tr ")
        position = html.split('"', 2)[1]
    return count


def longest_list_and_batch(key):
    """Four feeds at once each send 10,000 headlines, against 50,000 names of 500,000 bytes."""
    rng = random.Random(1)
    names = ["".join(rng.choices(string.ascii_letters + string.digits, k=10)) for _ in range(49_000)]

    # Each byte value that a name has makes the search tables wider.
    letters = [c for c in map(chr, range(0xC0, 0x800)) if c.isalpha()]
    names += ["".join(rng.choices(letters, k=5)) for _ in range(1_000)]
    set_symbols(with_own_securities(names))
    assert len(call("GET", "/symbols")["symbols"]) == 50_000

    headlines = [" ".join(rng.choices(names, k=18)) for _ in range(10_000)]
    with send(desk, "GET", "/events") as stream, ThreadPoolExecutor(4) as feeds:
        wait_for_change(stream)
        ids = list(feeds.map(lambda _: upload(key, headlines), range(4)))
        wait_for_change(stream)
    assert rows_after("") == 40_000

    found = stored(ids[0])
    assert [row["text"] for row in found] == headlines
    for row in found:
        assert [row["text"][tag["start"] : tag["end"]] for tag in row["tags"]] == row["text"].split()
    return max(ids)


def most_tags(key, previous_id):
    """A file of 2 MB with a tag in every other byte, and then with 50 names that nest at each."""
    headlines = ["A " * 500] * 1_997
    set_symbols({"A": "X" * 32})
    dense_id = upload(key, headlines)
    assert rows_after(f"{previous_id}-10000") == 1_997
    assert send(desk, "GET", "/").read().count(b"<mark") == 200 * 500

    set_symbols({" ".join("A" * words): "X" for words in range(1, 51)})
    assert [len(row["tags"]) for row in stored(upload(key, headlines))] == [10] * 1_997
    return dense_id


def securities_in(key, headline):
    return [tag["security"] for tag in stored(upload(key, [headline]))[0]["tags"]]


def changing_the_costliest_list(key):
    """However the desk changes the list, four feeds that upload at once all get the new one."""
    names = costliest_names()
    symbol = {"name": names[0], "security": "POSTED", "common_word": False}
    changes = [
        (lambda: set_symbols(dict.fromkeys(names, "FIRST")), ["FIRST"]),
        (lambda: call("POST", "/symbols", symbol), ["POSTED"]),
        (lambda: call("DELETE", "/symbols/" + urllib.parse.quote(names[0], safe="")), []),
        (lambda: set_symbols(dict.fromkeys(names, "PUT")), ["PUT"]),
    ]
    for change, securities in changes:
        change()
        with ThreadPoolExecutor(4) as feeds:
            assert list(feeds.map(lambda _: securities_in(key, names[0]), range(4))) == [securities] * 4


def uploads_share_a_changing_list(key):
    """Feeds that upload together don't each wait for one more compiling of a list that keeps changing."""
    names = costliest_names()
    set_symbols(dict.fromkeys(names, "FIRST"))
    with ThreadPoolExecutor(40) as feeds:
        uploads = [feeds.submit(upload, key, [names[0]]) for _ in range(40)]
        for change in itertools.count():
            call("POST", "/symbols", {"name": names[0], "security": str(change), "common_word": False})
            if all(sent.done() for sent in uploads):
                break

    lists_used = {stored(sent.result())[0]["tags"][0]["security"] for sent in uploads}
    assert len(lists_used) <= 10, f"the list was compiled {len(lists_used)} times"


def most_spellings(key):
    """A file of 2 MB that's full of one name, which the list has in 19,682 other spellings."""
    names = sorted("A" + "".join(marks) for marks in itertools.product("'\u2018\u2019", repeat=9))[1:]
    symbols = [{"name": name, "security": str(i), "common_word": name != names[-1]} for i, name in enumerate(names)]
    call("PUT", "/symbols", {"symbols": symbols})
    unlisted = "A" + "'" * 9
    for row in stored(upload(key, [f"{unlisted}${unlisted}" * 47] * 1_997)):
        assert [tag["security"] for tag in row["tags"]] == ["19681", "0"] * 47


with Server() as server:
    dense_id = most_tags(server.key, longest_list_and_batch(server.key))

    server.kill()
    server.start()
    assert len(call("GET", "/batches")["batches"]) == 6, "a batch is lost"
    assert [len(row["tags"]) for row in stored(dense_id)] == [500] * 1_997
    changing_the_costliest_list(server.key)
    uploads_share_a_changing_list(server.key)
    most_spellings(server.key)
    server.stop()
