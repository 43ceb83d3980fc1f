#!/usr/bin/env python3
"""Compares the built program's cuts, on real threads, with a single pass written from README.md."""
import os
import random

from harness import printed, run

MIB = 1 << 20


def single_pass(data, smallest, largest, bits, pattern):
    lines, start, checksum, shift = [], 0, 0, 32 - bits
    for end, byte in enumerate(data, 1):
        checksum = (checksum + byte) * 0x9E3779B2 & 0xFFFFFFFF
        size = end - start
        if size == largest or (checksum >> shift == pattern and size >= smallest):
            lines.append(f"{start} {size}\n")
            start = end
    if start < len(data):
        lines.append(f"{start} {len(data) - start}\n")
    return "".join(lines)


def check(data, flags, rule):
    expected = single_pass(data, *rule)
    for jobs in ("1", "3", "64"):
        assert printed("cuts", "disk.img", "--jobs", jobs, *flags.split()) == expected, (jobs, flags)


# The zeros span many ranges.
noise = random.Random(1).randbytes
image = noise(21 * MIB + 77) + bytes(50 * MIB + 5) + noise(2 * MIB)
with open("disk.img", "wb") as file:
    file.write(image)

check(image, "", (16 << 10, 256 << 10, 16, 1))
check(image, "--min 5000 --max 3MB --bits 20 --pattern 0", (5000, 3_000_000, 20, 0))

# A list of cuts that couldn't all be written mustn't pass for a whole one.
with open("/dev/full", "w") as full:
    lost = run("cuts", "disk.img", stdout=full)
assert lost.returncode == 3 and lost.stderr.startswith(b"backup-chunks: "), lost
