#!/usr/bin/env python3
"""Runs the built program on a night that's given twice, and on one that has no path."""
import os
import sys
import tempfile
from pathlib import Path

from harness import expect_refusal, printed


def check_repeat_among_thousands():
    nights = [f"night{n}" for n in range(3650)]
    for night in nights:
        os.mkdir(night)
        Path(night, "db").write_text(night)

    name, earlier = 'café "late"\\st', b"night  files  size"
    os.symlink("night7", name)
    Path("report").write_bytes(earlier)
    expect_refusal(["estimate", *nights, f"././{name}/", "--output", "report"], f'"night7" and "././{name}/"')
    assert Path("report").read_bytes() == earlier


def check_file_with_no_path():
    with tempfile.TemporaryFile() as night:
        night.truncate(5)
        assert " 5 B" in printed("estimate", "/dev/stdin", stdin=night)


check_repeat_among_thousands()
if sys.platform == "linux":
    check_file_with_no_path()
