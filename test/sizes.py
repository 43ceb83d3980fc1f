#!/usr/bin/env python3
"""Runs the built program on a file that holds more bytes than its size says."""
import os
import subprocess

UNDERSTATED = "/proc/version"

if os.path.exists(UNDERSTATED):
    for arguments in (["estimate", UNDERSTATED, "--drive", "0"], ["cuts", UNDERSTATED]):
        outcome = subprocess.run([os.environ["PROGRAM"], *arguments], capture_output=True)
        assert outcome.returncode == 2 and outcome.stdout == b"", outcome
        assert b"it has changed" in outcome.stderr, outcome
