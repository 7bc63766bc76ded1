#!/usr/bin/env python3
"""Checks that in 1 GB no burst of up to 100 uploads gets a 500 or a 507, whatever their files are like.

It takes about five minutes, so the gate doesn't run it. Run `stet build`, and then this.
"""
import os
import pathlib
import string
import sys
import tempfile
import time
from concurrent.futures import ThreadPoolExecutor

project = pathlib.Path(__file__).resolve().parent.parent
os.environ.setdefault("PROGRAM", str(project / "tmp/main"))
os.environ.setdefault("URL", f"http://127.0.0.1:{os.environ.setdefault('PORT', '8099')}")
sys.path.append(str(project / "test"))

from memory import burst, densest_file, densest_file_in_capitals, rng, set_names, with_server
from run import desk, form_for, send


def dense_files(key):
    """Of sixty, at least sixteen are stored. One that was turned away can be sent again."""
    body, headers = form_for(key, densest_file()[0])
    forms = [(body, {**headers, "idempotency-key": f"batch-{i}"}) for i in range(60)]
    statuses = burst(forms)
    assert statuses.count(201) >= 16
    if 503 in statuses:
        assert burst([forms[statuses.index(503)]]) == (201,)


def ordinary_files(key):
    """Each has 10,000 headlines of 179 bytes, with two of the 50,000 names."""
    names = ["".join(rng.choices(string.ascii_letters, k=10)) for _ in range(50_000)]
    set_names(names)
    form = form_for(key, [(" ".join(rng.choices(names, k=2)) + " word" * 40)[:179] for _ in range(10_000)])
    assert burst([form] * 60) == (201,) * 60
    burst([form] * 100)


def expect_others_served_during(key, forms):
    """The burst goes on being stored, while the desk reads large replies."""
    with ThreadPoolExecutor(1) as feeds:
        statuses = feeds.submit(burst, forms)
        while not statuses.done():
            for path in ["/", "/symbols"]:
                send(desk, "GET", path).read()
            time.sleep(2)
    assert statuses.result().count(201) >= 16


def files_of_every_shape(key):
    """Each burst comes just after the costliest list was set, so it has to be compiled too."""
    dense, securities = densest_file_in_capitals()
    words = [name for name in securities if len(name) == 3]
    wide = [" ".join(words[line::10_000]) for line in range(10_000)]  # the most securities in the fewest bytes
    half = [line[:490].ljust(990, "Q") for line in dense[1:]]  # two of these are stored at a time
    shapes = [dense, half, dense[:201], dense[:199], wide, wide + ["\n" * 1_800_000], words[:10_000]]
    forms = [form_for(key, headlines) for headlines in shapes]

    # A body that's given in pieces is sent without its length.
    forms += [([body], headers) for body, headers in forms]
    for choices in [[forms[3]], [forms[0], forms[3]], [forms[1]], [forms[len(shapes)]], forms]:
        densest_file_in_capitals()
        expect_others_served_during(key, rng.choices(choices, k=100))


for check in [files_of_every_shape, dense_files, ordinary_files]:
    with tempfile.TemporaryDirectory() as folder:
        os.chdir(folder)
        with_server(check)
