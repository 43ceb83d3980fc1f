#!/usr/bin/env python3
"""Runs the built program on files with a wrong or huge size, or no path, as Linux can provide them."""
import os
import subprocess
import sys
import tempfile


def expect_refusal(arguments, message):
    outcome = subprocess.run([os.environ["PROGRAM"], *arguments], capture_output=True, timeout=60)
    assert outcome.returncode == 2 and outcome.stdout == b"" and message in outcome.stderr, outcome


def check_understated_size():
    expect_refusal(["estimate", "/proc/version", "--drive", "0"], b"it has changed")
    expect_refusal(["cuts", "/proc/version"], b"it has changed")


def check_huge_total():
    """The files are sparse, and together have more than 2^63 bytes."""
    with tempfile.TemporaryDirectory(dir="/dev/shm") as night:
        for name in range(300):
            with open(f"{night}/{name}", "wb") as file:
                file.truncate(1 << 55)
        for jobs in ("1", "64"):
            expect_refusal(["estimate", night, "--jobs", jobs], b"too large")
        expect_refusal(["estimate", *[f"{night}/{name}" for name in range(300)]], b"too large")


def check_file_with_no_path():
    with tempfile.TemporaryFile() as night:
        night.truncate(5)
        assert b" 5 B" in subprocess.check_output([os.environ["PROGRAM"], "estimate", "/dev/stdin"], stdin=night)


if sys.platform == "linux":
    check_understated_size()
    check_huge_total()
    check_file_with_no_path()
