#!/usr/bin/env python3
"""Runs `rotate` on real threads and ten years of nights, and compares it with a plain drive."""
import collections
import os
import random
import resource

from harness import run

NIGHTS, CHUNK = 3650, 4096
NAMES = [f"n{number}" for number in range(1, NIGHTS + 1)]
rng = random.Random(1)


def write(path, chunks):
    """A chunk is known by a number, which its bytes repeat."""
    with open(path, "wb") as file:
        file.write(b"".join(b"%08d" % chunk * (CHUNK // 8) for chunk in chunks))


def make_nights():
    """Returns each night's chunks. A large file is missing at weekends, and a small one by chance."""
    nights, archive, memo = {}, list(range(70)), []
    for number, name in enumerate(NAMES, 1):
        os.mkdir(name)
        nights[number] = {10_000 + number, rng.randrange(1000)}
        write(f"{name}/log{number % 3}", sorted(nights[number]))
        if number % 100 == 1:
            archive[rng.randrange(70)] = rng.randrange(1000)
            version = f"archive{number}"
            write(version, archive)
            memo = [rng.randrange(2000, 2010)]
        if number % 7 < 5:
            os.link(version, f"{name}/archive")
            nights[number].update(archive)
        if rng.random() < 0.3:
            write(f"{name}/memo", memo)
            nights[number].update(memo)
    return nights


def replay(nights, tiers, pins):
    """Returns the table's rows."""
    rows, on_drive, users = [], set(), collections.Counter()
    for number, chunks in nights.items():
        new = sum(chunk not in users for chunk in chunks)
        on_drive.add(number)
        users.update(chunks)
        peak = len(users)
        by_tiers = (range(1, number + 1, step)[-count:] for count, step in tiers)
        drops = sorted(on_drive.difference([number], pins, *by_tiers))
        for dropped in drops:
            on_drive.remove(dropped)
            for chunk in nights[dropped]:
                users[chunk] -= 1
                if users[chunk] == 0:
                    del users[chunk]
        rows.append([f"n{number}", number, new * CHUNK, peak * CHUNK, ",".join(map(str, drops)) or "-",
                     (peak - len(users)) * CHUNK, len(users) * CHUNK, "-"])
    for number in on_drive:
        rows[number - 1][-1] = CHUNK * sum(users[chunk] == 1 for chunk in nights[number])
    return rows


def peaks(rows):
    return [row[3] for row in rows]


def report(command, *flags):
    outcome = run(command, *NAMES, "--exact", "--min", CHUNK, "--max", CHUNK, *flags)
    return outcome.returncode, outcome.stdout.decode().splitlines()


def check_rows(nights):
    rows = replay(nights, [(7, 1), (4, 7), (12, 28), (3, 365)], [3, 40])
    for jobs in (1, 3, 64):
        code, lines = report("rotate", "--keep", "7,4x7,12x28,3x365", "--pin", "40,3", "--jobs", jobs)
        assert code == 0
        for row, line in zip(rows, lines[1:NIGHTS + 1], strict=True):
            assert line.split() == list(map(str, row)), (jobs, line, row)


def check_advice(nights):
    rows, lowered, one_more = (replay(nights, [(c, 1), (12, 365)], []) for c in (3000, 1234, 1235))
    peak, drive = max(peaks(rows)), max(peaks(lowered))
    assert max(peaks(one_more)) > drive
    code, lines = report("rotate", "--keep", "3000,12x365", "--drive", drive)
    assert code == 1 and lines[-6:] == [
        f"Keeping {sum(row[-1] != '-' for row in rows):,} nights takes {rows[-1][-2]:,} bytes.",
        f"The peak is {peak:,} bytes, on night {peaks(rows).index(peak) + 1}.",
        f"That doesn't fit in {drive:,} bytes: it's {peak - drive:,} bytes over.",
        f"The drive first overflows on night {[p > drive for p in peaks(rows)].index(True) + 1}.",
        f"Lowering the first tier to 1234 would make the peak {drive:,} bytes, which fits.",
        "The tiers are still filling, so later nights may need more space.",
    ], lines[-6:]


def processor_time(*arguments):
    before = sum(resource.getrusage(resource.RUSAGE_CHILDREN)[:2])
    report(*arguments, "--jobs", 1)
    return sum(resource.getrusage(resource.RUSAGE_CHILDREN)[:2]) - before


def check_speed():
    """No count fits, so trying each in turn would take thousands of replays."""
    estimate = min(processor_time("estimate") for _ in range(3))
    rotate = min(processor_time("rotate", "--keep", "3650,4x7", "--drive", 1) for _ in range(3))
    assert rotate < 2 * estimate + 0.1, (rotate, estimate)


chunks_by_night = make_nights()
check_rows(chunks_by_night)
check_advice(chunks_by_night)
check_speed()
