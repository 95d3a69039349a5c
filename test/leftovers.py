#!/usr/bin/env python3
"""Plots over old pieces with real pipes that are closed or full, which the simulated tests lack.

Runs the program in $PROGRAM, in an empty folder.
"""
import os
import subprocess
from contextlib import suppress
from pathlib import Path

PIECES = [Path(f"walk-{number}.svg") for number in range(1, 5)]
OLD = "an old piece\n"
WARNINGS = [f"snowman: {piece} is left over from an earlier plot\n" for piece in PIECES[2:]]


def closed_pipe():
    reader, writer = os.pipe()
    os.close(reader)
    return writer


def full_pipe():
    _reader, writer = os.pipe()
    os.set_blocking(writer, False)
    with suppress(BlockingIOError):
        while True:
            os.write(writer, b".")
    os.set_blocking(writer, True)
    return writer


def start_plot(stdout, stderr):
    for piece in PIECES:
        piece.write_text(OLD)
    command = [os.environ["PROGRAM"], "--seed=2", "--plot=a3", "--out=walk.svg"]
    return subprocess.Popen(command, stdout=stdout, stderr=stderr, text=True)


def check_pieces():
    assert all(piece.read_text().endswith("</svg>\n") for piece in PIECES[:2])
    assert all(piece.read_text() == OLD for piece in PIECES[2:])


# The warnings come when saving has ended, and without waiting for anyone to read the lines.
for output in [closed_pipe(), full_pipe()]:
    with start_plot(output, subprocess.PIPE) as plot:
        try:
            assert [plot.stderr.readline() for _ in WARNINGS] == WARNINGS
            check_pieces()
        finally:
            plot.kill()

# A warning that can't be written changes nothing.
plot = start_plot(subprocess.PIPE, closed_pipe())
assert len(plot.communicate()[0].splitlines()) == 2 and plot.returncode == 0
check_pieces()
