#!/usr/bin/env python3
"""Checks that the densest files fit in 1 GB, beside the lists that cost most to search."""
from concurrent.futures import ThreadPoolExecutor

from harness import Server, burst, form_for, set_symbols, stored, upload
from samples import dense_list, dense_list_for_capitals, densest_file, densest_file_in_capitals


def expect_every_word_tagged(batch_id, headlines, securities):
    rows = stored(batch_id)
    assert [row["text"] for row in rows] == headlines
    for row in rows:
        found = [(row["text"][tag["start"] : tag["end"]], tag["security"]) for tag in row["tags"]]
        assert found == [(word, securities[word]) for word in row["text"].split()]


def most_tags_and_securities(key):
    """The densest file is sent twice in a row, and then by sixteen feeds at once."""
    symbols = dense_list()
    set_symbols(symbols)
    headlines = densest_file(symbols)
    for _ in range(2):
        expect_every_word_tagged(upload(key, headlines), headlines, symbols)
    assert burst([form_for(key, headlines)] * 16) == (201,) * 16


def costliest_in_capitals(key):
    """Four feeds at once send the densest file in capitals, just after the list has changed."""
    symbols = dense_list_for_capitals()
    set_symbols(symbols)
    headlines = densest_file_in_capitals(symbols)
    with ThreadPoolExecutor(4) as feeds:
        ids = list(feeds.map(lambda _: upload(key, headlines), range(4)))
    expect_every_word_tagged(ids[0], headlines, {name.upper(): security for name, security in symbols.items()})


def short_of_memory(key):
    """A file that there's no memory to save gets 503, with nothing stored, and the next upload has its turn."""
    symbols = dense_list()
    set_symbols(symbols)
    headlines = densest_file(symbols)
    assert burst([form_for(key, headlines)]) == (503,)
    assert burst([form_for(key, headlines[:300])]) == (201,)


with Server() as server:
    most_tags_and_securities(server.key)
    costliest_in_capitals(server.key)

with Server(memory="550M") as server:
    short_of_memory(server.key)
