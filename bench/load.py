#!/usr/bin/env python3
"""Makes the loads that the program is tuned on: load.py FOLDER [NIGHTS]

FOLDER/copies and FOLDER/links each get a month of backups, and FOLDER/disk.img is a disk image of
8 GiB. Unchanged documents are copies in the first month, and hard links in the second. The two
share their images and dumps, so all of it takes about 60 GB.
"""
import os
import random
import shutil
import sys

KIB, MIB, GIB = 1 << 10, 1 << 20, 1 << 30
rng = random.Random(1)


def write(path, data):
    with open(path, "wb") as file:
        file.write(data)


def disk_image(size):
    """A third of it is in runs of zeros."""
    image = bytearray()
    while len(image) < size:
        blocks = rng.randrange(256, 4096)
        image += rng.randbytes(2 * blocks * 4 * KIB) + bytes(blocks * 4 * KIB)
    del image[size:]
    return image


def row(number):
    name = "".join(rng.choices("abcdefghijklmnopqrstuvwxyz", k=rng.randrange(5, 20)))
    gift = f"{rng.randrange(5000)}.{rng.randrange(100):02}, '2026-{rng.randrange(1, 13):02}-15'"
    return f"INSERT INTO gifts VALUES ({number}, '{name}', '{name}@example.org', {gift});\n".encode()


def document():
    """Half are under 8 KiB, and a few have several MB."""
    kind = rng.random()
    if kind < 0.5:
        return rng.randbytes(rng.randrange(100, 8 * KIB))
    if kind < 0.999:
        return rng.randbytes(8 * KIB + int(rng.expovariate(1 / 30_000)))
    return rng.randbytes(rng.randrange(2 * MIB, 6 * MIB))


def make_months(top, nights):
    image = disk_image(GIB)
    rows = [row(number) for number in range(1_710_000)]
    names = [f"docs/{n % 400:03}/{n:05}.doc" for n in sorted(range(20_000), key=lambda n: n % 400)]
    for night in range(nights):
        copies, links = (f"{top}/{kind}/{night:02}" for kind in ("copies", "links"))
        for folder in (copies, links):
            for subfolder in range(400):
                os.makedirs(f"{folder}/docs/{subfolder:03}")

        for _ in range(100):
            at = rng.randrange(GIB // (4 * KIB)) * 4 * KIB
            image[at:at + 4 * KIB] = rng.randbytes(4 * KIB)
            at = rng.randrange(len(rows))
            rows[at:at + rng.randrange(2)] = [row(at)]
        for name, data in (("disk.img", image), ("dump.sql", b"".join(rows))):
            write(f"{copies}/{name}", data)
            os.link(f"{copies}/{name}", f"{links}/{name}")

        replaced = set(rng.sample(names, 200) if night else names)
        for name in names:
            if name in replaced:
                write(f"{copies}/{name}", document())
                os.link(f"{copies}/{name}", f"{links}/{name}")
            else:
                shutil.copyfile(f"{top}/copies/{night - 1:02}/{name}", f"{copies}/{name}")
                os.link(f"{top}/links/{night - 1:02}/{name}", f"{links}/{name}")


make_months(sys.argv[1], int(sys.argv[2]) if len(sys.argv) > 2 else 30)
with open(f"{sys.argv[1]}/disk.img", "wb") as file:
    for _ in range(8):
        file.write(disk_image(GIB))
