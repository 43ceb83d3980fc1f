#!/usr/bin/env python3
"""Runs the built program with --output, under its real limits and while the report is being read."""
import os
from concurrent.futures import ThreadPoolExecutor
from pathlib import Path

from harness import run

NIGHTS = [f"night{n}" for n in range(3650)]


def check_reader_sees_whole_reports():
    commands = [["estimate", *NIGHTS], ["rotate", *NIGHTS, "--keep", "7,4x7", "--drive", "10"]]
    printed = [run(*command) for command in commands]
    assert [outcome.returncode for outcome in printed] == [0, 1], printed
    reports, earlier = [outcome.stdout for outcome in printed], b"night  files  size"
    report = Path("report")
    report.write_bytes(earlier)

    with ThreadPoolExecutor(2) as pool:
        runs = [pool.submit(run, *command, "--output", report) for command in commands * 3]
        while not all(saving.done() for saving in runs):
            assert report.read_bytes() in [earlier, *reports]

    outcomes = [saving.result() for saving in runs]
    assert [outcome.returncode for outcome in outcomes] == [0, 1] * 3
    assert all(outcome.stdout == outcome.stderr == b"" for outcome in outcomes)
    assert report.read_bytes() in reports
    assert set(os.listdir()) == {"report", *NIGHTS}


def expect_not_saved(file, **options):
    outcome = run("estimate", *NIGHTS[:2], "--output", file, **options)
    assert outcome.returncode == 3 and outcome.stdout == b"", outcome
    assert file.encode() in outcome.stderr, outcome
    assert os.listdir("night1") == ["db"] and Path("night1/db").read_text() == "night1"


def check_refusals():
    os.symlink("night1/report", "link")
    os.mkfifo("pipe")
    for file in ("night1/db", "night1/report", "link", "pipe", "/dev/stdout", "nowhere/report"):
        expect_not_saved(file)
    assert not os.path.exists("nowhere")

    # Writing to a descriptor in place would change the backup, or show a part of the report.
    os.link("night1/db", "twin")
    for name in ("twin", "report"):
        with open(name, "ab") as file:
            expect_not_saved(f"/dev/fd/{file.fileno()}", pass_fds=[file.fileno()])


def check_huge_files():
    """They're sparse, and far too large to read whole."""
    for opening, code in ((b"night shift", 3), (b"night  shift", 0)):
        Path("huge").write_bytes(opening)
        os.truncate("huge", 1 << 40)
        assert run("estimate", "night1", "--output", "huge").returncode == code
        assert (os.path.getsize("huge") == 1 << 40) == (code == 3)


def check_discarding():
    os.symlink("/dev/null", "null")
    for file in ("/dev/null", "null"):
        outcome = run("estimate", "night1", "--output", file)
        assert outcome.returncode == 0 and outcome.stdout == outcome.stderr == b"", outcome


for night in NIGHTS:
    os.mkdir(night)
    Path(night, "db").write_text(night)
check_reader_sees_whole_reports()
check_refusals()
check_huge_files()
check_discarding()
