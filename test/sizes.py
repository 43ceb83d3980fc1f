#!/usr/bin/env python3
"""Runs the built program on files with a wrong or huge size, as Linux can provide them."""
import os
import sys
import tempfile

from harness import expect_refusal


def check_understated_size():
    expect_refusal(["estimate", "/proc/version", "--drive", "0"], "it has changed")
    expect_refusal(["cuts", "/proc/version"], "it has changed")


def check_huge_total():
    """The files are sparse, and together have more than 2^63 bytes."""
    with tempfile.TemporaryDirectory(dir="/dev/shm") as night:
        for name in range(300):
            with open(f"{night}/{name}", "wb") as file:
                file.truncate(1 << 55)
        for jobs in ("1", "64"):
            expect_refusal(["estimate", night, "--jobs", jobs], "too large")
        expect_refusal(["estimate", *[f"{night}/{name}" for name in range(300)]], "too large")


if sys.platform == "linux":
    check_understated_size()
    check_huge_total()
