#!/usr/bin/env python3
"""Runs the built program on a month of backups, and on a file whose offsets need over 32 bits."""
import os
import random

from harness import check_estimate, chunks, cuts, printed

MIB = 1 << 20
rng = random.Random(1)


def write(path, data):
    with open(path, "wb") as file:
        file.write(data)


def check_month():
    """Each night has an archive that never changes, a database that does, and a rotating memo."""
    write("archive", rng.randbytes(150 * MIB))
    archive = chunks("archive")
    database = rng.randbytes(6 * MIB)
    memos = [rng.randbytes(1000) for _ in range(7)]

    nights = []
    for n in range(30):
        name = f"night{n}"
        at = rng.randrange(len(database))
        database = database[:at] + rng.randbytes(rng.randrange(300_000)) + database[at + 100_000:]
        os.mkdir(name)
        os.link("archive", f"{name}/archive")
        write(f"{name}/database", database)
        write(f"{name}/memo", memos[n % 7])
        sizes = [150 * MIB, len(database), 1000]
        nights.append((name, sizes, archive | chunks(f"{name}/database") | {memos[n % 7]}))

    check_estimate(nights, ["--jobs 1", "--jobs 64"])


def check_huge_file():
    """Over 4 GiB of zeros, in a sparse file, are followed by bytes that are also backed up alone."""
    zeros, largest = 4100 * MIB, 256 << 10
    tail = rng.randbytes(3 * MIB)
    write("tail", tail)
    with open("huge", "wb") as file:
        file.seek(zeros)
        file.write(tail)

    in_zeros = [(at, largest) for at in range(0, zeros, largest)]
    assert cuts("huge") == in_zeros + [(zeros + at, size) for at, size in cuts("tail")]

    rows = printed("estimate", "huge", "tail", "--exact").splitlines()[1:3]
    stored = largest + len(tail)
    assert [list(map(int, row.split()[2:])) for row in rows] == [
        [zeros + len(tail), stored, stored, largest],
        [len(tail), 0, stored, stored],
    ], rows


check_month()
check_huge_file()
