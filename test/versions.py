#!/usr/bin/env python3
"""Runs the built program, on real threads, on folders whose files change a little each night."""
import functools
import os
import random

from harness import check_estimate, chunks

KIB, MIB = 1 << 10, 1 << 20
NIGHTS = 35  # More than are searched together.
rng = random.Random(1)


@functools.cache
def chunks_in(data):
    with open("scratch", "wb") as file:
        file.write(data)
    return chunks("scratch")


def edited(data, count, removed, added):
    for _ in range(count):
        at = rng.randrange(len(data))
        data = data[:at] + rng.randbytes(added) + data[at + removed:]
    return data


def document():
    return rng.randbytes(rng.choice([0, 1, 3000, 20_000, 256 * KIB, 256 * KIB + 1]))


def change(files):
    files[b"disk.img"] = edited(files[b"disk.img"], 3, 4 * KIB, 4 * KIB)
    files[b"dump.sql"] = edited(edited(files[b"dump.sql"], 2, 0, 90), 2, rng.randrange(200), 1)
    replaced, moved, removed = rng.sample([name for name in files if name.startswith(b"docs")], 3)
    files[replaced] = document()
    files[moved + b"~"] = files.pop(moved)
    del files[removed]


def save(night, files, before):
    """An unchanged file is a copy or a hard link, by chance."""
    for name, data in files.items():
        path = b"%d/%s" % (night, name)
        os.makedirs(os.path.dirname(path), exist_ok=True)
        if before.get(name) == data and rng.random() < 0.5:
            os.link(b"%d/%s" % (night - 1, name), path)
        else:
            with open(path, "wb") as file:
                file.write(data)


def check():
    # The documents' names aren't UTF-8.
    files = {b"docs/%d/\xff%d" % (n % 3, n): document() for n in range(80)}
    files[b"disk.img"] = rng.randbytes(2 * MIB) + bytes(2 * MIB) + rng.randbytes(MIB)
    files[b"dump.sql"] = b"".join(b"INSERT INTO gifts VALUES (%d);\n" % n for n in range(80_000))
    nights, before = [], {}
    for night in range(NIGHTS):
        change(files)
        save(night, files, before)
        before = dict(files)
        sizes = list(map(len, files.values()))
        nights.append((night, sizes, set().union(*map(chunks_in, files.values()))))

    check_estimate(nights, ["", "--jobs 1", "--jobs 3"])


check()
