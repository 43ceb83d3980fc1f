#!/usr/bin/env python3
"""Runs the built program on a month of backups, and on a file whose offsets need over 32 bits."""
import os
import random
import subprocess

MIB = 1 << 20
rng = random.Random(1)


def run(*arguments):
    return subprocess.check_output([os.environ["PROGRAM"], *arguments], text=True).splitlines()


def write(path, data):
    with open(path, "wb") as file:
        file.write(data)


def cuts(path):
    return [tuple(map(int, line.split())) for line in run("cuts", path)]


def chunks(path):
    """Returns a file's distinct chunks. cuts.py checks where they're cut."""
    with open(path, "rb") as file:
        return {file.read(size) for _, size in cuts(path)}


def size_of(chunk_sets):
    return sum(map(len, set().union(*chunk_sets)))


def check_month():
    """Each night has an archive that never changes, a database that does, and a rotating memo."""
    write("archive", rng.randbytes(150 * MIB))
    archive = chunks("archive")
    database = rng.randbytes(6 * MIB)
    memos = [rng.randbytes(1000) for _ in range(7)]

    names, nights, sizes = [f"night{n}" for n in range(30)], [], []
    for n, name in enumerate(names):
        at = rng.randrange(len(database))
        database = database[:at] + rng.randbytes(rng.randrange(300_000)) + database[at + 100_000:]
        os.mkdir(name)
        os.link("archive", f"{name}/archive")
        write(f"{name}/database", database)
        write(f"{name}/memo", memos[n % 7])
        nights.append(archive | chunks(f"{name}/database") | {memos[n % 7]})
        sizes.append(150 * MIB + len(database) + 1000)

    expected = []
    for n, name in enumerate(names):
        stored = size_of(nights[:n + 1])
        freeable = size_of(nights) - size_of(nights[n + 1:])
        expected.append(f"{name} 3 {sizes[n]} {stored - size_of(nights[:n])} {stored} {freeable}")

    for jobs in ("1", "64"):
        rows = run("estimate", *names, "--exact", "--jobs", jobs)[1:31]
        assert [" ".join(row.split()) for row in rows] == expected, (rows, expected)


def check_huge_file():
    """Over 4 GiB of zeros, in a sparse file, are followed by bytes that are also backed up alone."""
    zeros, largest = 4100 * MIB, 256 << 10
    tail = rng.randbytes(3 * MIB)
    write("tail", tail)
    with open("huge", "wb") as file:
        file.seek(zeros)
        file.write(tail)

    in_zeros = [(at, largest) for at in range(0, zeros, largest)]
    assert cuts("huge") == in_zeros + [(zeros + at, size) for at, size in cuts("tail")]

    rows = run("estimate", "huge", "tail", "--exact")[1:3]
    stored = largest + len(tail)
    assert [list(map(int, row.split()[2:])) for row in rows] == [
        [zeros + len(tail), stored, stored, largest],
        [len(tail), 0, stored, stored],
    ], rows


check_month()
check_huge_file()
