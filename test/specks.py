#!/usr/bin/env python3
"""Crosses the short strokes off a full sheet's text, and compares the rest with --shortest's sheet.

common.py says how to run it.
"""
import re
from decimal import ROUND_HALF_UP, Decimal

from common import requested_seeds, run, walk


def length(path):
    """Works in decimals, so that a length which is just halfway is known to be."""
    points = [tuple(map(Decimal, pair.split())) for pair in path.split("L")]
    steps = zip(points, points[1:])
    exact = sum(((b[0] - a[0]) ** 2 + (b[1] - a[1]) ** 2).sqrt() for a, b in steps)
    return exact.quantize(Decimal("0.01"), ROUND_HALF_UP)


def measured_rows(sheet):
    """Gives each row of the file, with its length if it's a stroke that may be left out."""
    for row in sheet.splitlines(keepends=True):
        if group := re.match(r'<g id="(.*?)"', row):
            is_spared = re.fullmatch(r"lettering|body-\d+|trail-\d+", group[1])
        path = re.fullmatch(r'<path d="M(.*)"/>\n', row)
        yield row, length(path[1]) if path and not is_spared else None


def main():
    walks = [walk(9, "brisk"), walk(332, "scorching")]  # The second has spirals of 1 mm.
    for options in [*walks, *map(walk, requested_seeds(3))]:
        rows = list(measured_rows(run(*options)))

        # The commonest length is that of some dashes, which then lie right on the limit.
        sizes = [size for _, size in rows if size is not None and size <= 2]
        for shortest in [Decimal(0), Decimal("0.5"), max(set(sizes), key=sizes.count), Decimal(2)]:
            expected = "".join(row for row, size in rows if size is None or size >= shortest)
            command = [*options, f"--shortest={shortest}"]
            assert run(*command) == expected, f"the wrong strokes stay with {' '.join(command)}"


main()
