"""The symbol lists and the files that cost most, for the Python scripts. Nothing here calls the server.

A list is a dict from each name to its security, and a file is a list of headlines.
"""
import itertools
import random
import string

rng = random.Random(1)


def with_own_securities(names):
    """Returns a list that gives each name a security of its own, of 32 bytes."""
    return {name: str(i).rjust(32, "X") for i, name in enumerate(names)}


def costliest_names():
    """Returns 500,000 bytes of names that share almost no prefixes, and use almost every byte value."""
    rng = random.Random(1)
    printable = [chr(code) for code in range(0x20, 0x7F)]
    others = [chr(code) for code in [*range(0xA1, 0x800), *range(0x800, 0xD000, 0x400), 0xFF21, 0x20000]]
    middles = ["".join(others[at : at + 24]) for at in range(0, len(others), 24)]
    middles += ["".join(rng.choices(printable, k=98)) for _ in range(5_000 - len(middles))]
    return [f"a{middle}z" for middle in middles]


def dense_list():
    """Returns a list that has almost every byte value, and 46,362 names of one or three characters."""
    ones = list(string.ascii_letters + string.digits)
    threes = rng.sample(["".join(word) for word in itertools.product(ones, repeat=3)], 46_300)
    return with_own_securities(ones + threes + costliest_names()[:3_600])


def dense_list_for_capitals():
    """Returns a list that costs more still. Each call's has other long names.

    Their letters grow by a byte in capitals, so those share nothing with the names as listed.
    """
    ones = list(string.ascii_lowercase + string.digits)
    threes = ["".join(word) for word in itertools.product(ones, repeat=3)][:46_000]
    growing = [c for c in map(chr, range(0x80, 0x800)) if len(c.upper()) == 1 and len(c.upper().encode()) == 3]
    longs = ["".join(rng.choices(growing, k=50)) for _ in range(3_610)]
    return with_own_securities(ones + threes + longs + ["a" + string.punctuation])


def names_of_length(symbols, length):
    return [name for name in symbols if len(name) == length]


def densest_file(symbols):
    """Returns a file with a million tags, over the short names of one of those two lists."""
    ones, threes = names_of_length(symbols, 1), names_of_length(symbols, 3)
    headlines = []
    for line in range(2_000):
        words = threes[line::2_000]
        headlines.append(" ".join(words + rng.choices(ones, k=499 - 2 * len(words))))
    return headlines


def densest_file_in_capitals(symbols):
    """Returns such a file for the second list, in capitals, with some of the long names on its first line."""
    first = " ".join(names_of_length(symbols, 50)[:6])
    return [headline.upper() for headline in [first] + densest_file(symbols)[1:]]
