"""What the scripts share: starting the built program, and checking a table of `estimate`."""
import os
import subprocess


def command(arguments):
    return [os.environ["PROGRAM"], *map(str, arguments)]


def start(*arguments):
    """Returns the running process."""
    return subprocess.Popen(command(arguments), stdout=subprocess.PIPE, stderr=subprocess.PIPE)


def run(*arguments, stdout=subprocess.PIPE, **options):
    """Returns how it ended, with its output as bytes."""
    return subprocess.run(command(arguments), stdout=stdout, stderr=subprocess.PIPE, timeout=60, **options)


def printed(*arguments, **options):
    """Returns the text of a run that has to succeed."""
    outcome = run(*arguments, **options)
    assert outcome.returncode == 0, outcome
    return outcome.stdout.decode()


def expect_refusal(arguments, message):
    outcome = run(*arguments)
    assert outcome.returncode == 2 and outcome.stdout == b"" and message.encode() in outcome.stderr, outcome


def cuts(path):
    """Returns each chunk's offset and size. cuts.py checks that they're right."""
    return [tuple(map(int, line.split())) for line in printed("cuts", path).splitlines()]


def chunks(path):
    """Returns a file's distinct chunks."""
    with open(path, "rb") as file:
        return {file.read(size) for _, size in cuts(path)}


def size_of(chunk_sets):
    return sum(map(len, set().union(*chunk_sets)))


def check_estimate(nights, flag_choices):
    """Each night is its name, its files' sizes and its distinct chunks."""
    names, _, chunk_sets = zip(*nights)
    expected = []
    for n, (name, sizes, _) in enumerate(nights):
        stored = size_of(chunk_sets[:n + 1])
        new = stored - size_of(chunk_sets[:n])
        freeable = size_of(chunk_sets) - size_of(chunk_sets[n + 1:])
        expected.append(f"{name} {len(sizes)} {sum(sizes)} {new} {stored} {freeable}")

    for flags in flag_choices:
        rows = printed("estimate", *names, "--exact", *flags.split()).splitlines()[1:len(nights) + 1]
        assert [" ".join(row.split()) for row in rows] == expected, (flags, rows, expected)
