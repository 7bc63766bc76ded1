#!/usr/bin/env python3
"""Checks that in 1 GB no burst of up to 100 uploads gets a 500 or a 507, whatever their files are like.

It takes about five minutes, so the gate doesn't run it. Run `stet build`, and then this.
"""
import os
import pathlib
import random
import string
import sys
import tempfile
import time
from concurrent.futures import ThreadPoolExecutor

project = pathlib.Path(__file__).resolve().parent.parent
os.environ.setdefault("PROGRAM", str(project / "tmp/main"))
os.environ.setdefault("URL", f"http://127.0.0.1:{os.environ.setdefault('PORT', '8099')}")
sys.path.append(str(project / "test"))

from harness import Server, burst, desk, form_for, send, set_symbols
from samples import (
    dense_list,
    dense_list_for_capitals,
    densest_file,
    densest_file_in_capitals,
    names_of_length,
    with_own_securities,
)

rng = random.Random(1)


def dense_files(key):
    """Of sixty, at least sixteen are stored. One that was turned away can be sent again."""
    symbols = dense_list()
    set_symbols(symbols)
    body, headers = form_for(key, densest_file(symbols))
    forms = [(body, {**headers, "idempotency-key": f"batch-{i}"}) for i in range(60)]
    statuses = burst(forms)
    assert statuses.count(201) >= 16
    if 503 in statuses:
        assert burst([forms[statuses.index(503)]]) == (201,)


def ordinary_files(key):
    """Each has 10,000 headlines of 179 bytes, with two of the 50,000 names."""
    names = ["".join(rng.choices(string.ascii_letters, k=10)) for _ in range(50_000)]
    set_symbols(with_own_securities(names))
    form = form_for(key, [(" ".join(rng.choices(names, k=2)) + " word" * 40)[:179] for _ in range(10_000)])
    assert burst([form] * 60) == (201,) * 60
    burst([form] * 100)


def expect_others_served_during(key, forms):
    """The burst goes on being stored, while the desk reads large replies."""
    with ThreadPoolExecutor(1) as feeds:
        statuses = feeds.submit(burst, forms)
        while not statuses.done():
            for path in ["/", "/symbols"]:
                send(desk, "GET", path).read()
            time.sleep(2)
    assert statuses.result().count(201) >= 16


def files_of_every_shape(key):
    """Each burst comes just after the costliest list was set, so it has to be compiled too."""
    symbols = dense_list_for_capitals()
    set_symbols(symbols)
    dense = densest_file_in_capitals(symbols)
    words = [name.upper() for name in names_of_length(symbols, 3)]
    wide = [" ".join(words[line::10_000]) for line in range(10_000)]  # the most securities in the fewest bytes
    half = [line[:490].ljust(990, "Q") for line in dense[1:]]  # two of these are stored at a time
    shapes = [dense, half, dense[:201], dense[:199], wide, wide + ["\n" * 1_800_000], words[:10_000]]
    forms = [form_for(key, headlines) for headlines in shapes]

    # A body that's given in pieces is sent without its length.
    forms += [([body], headers) for body, headers in forms]
    for choices in [[forms[3]], [forms[0], forms[3]], [forms[1]], [forms[len(shapes)]], forms]:
        set_symbols(dense_list_for_capitals())
        expect_others_served_during(key, rng.choices(choices, k=100))


os.chdir(tempfile.gettempdir())
for check in [files_of_every_shape, dense_files, ordinary_files]:
    with Server() as server:
        check(server.key)
