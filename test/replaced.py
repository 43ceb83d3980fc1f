#!/usr/bin/env python3
"""Replaces a night while the built program is measuring it."""
import os
import random
import time
from pathlib import Path

from harness import run, start

rng = random.Random(1)


def make_night(night, database):
    os.makedirs(f"{night}/sub")
    for number in range(5000):
        with open(f"{night}/f{number}", "wb") as file:
            file.truncate(200 << 10)
    Path(night, database).write_bytes(rng.randbytes(5_000_000))


def move_link():
    os.symlink("tue" if os.readlink("latest") == "mon" else "mon", "next")
    os.rename("next", "latest")


def rename_folders():
    for old, new in (("mon", "aside"), ("tue", "mon"), ("aside", "tue")):
        os.rename(old, new)


def check(command, replace):
    """Both nights have the same figures."""
    arguments = [*command.split(), "latest", "--drive", "1MB", "--exact"]
    began = time.monotonic()
    whole = run(*arguments)
    duration = time.monotonic() - began
    assert whole.returncode == 1 and b"5,204,800 bytes" in whole.stdout, whole

    with start(*arguments) as process:
        time.sleep(duration / 4)
        replace()
        report, error = process.communicate()
    outcome = (process.returncode, report)
    assert outcome == (1, whole.stdout) or (outcome == (2, b"") and b"latest" in error), (outcome, error)


make_night("mon", "sub/db")
make_night("tue", "db")
os.symlink("mon", "latest")
for arguments in ("estimate -j 1", "estimate", "rotate --keep 1 -j 1"):
    check(arguments, move_link)
    check(arguments, rename_folders)
