#!/usr/bin/env python3
"""Puts the pieces of --plot back together, and compares them with the plain sheet.

It tries each seed at every size. common.py says how to run it.
"""
import itertools
import math
import os
import re
import tempfile
from collections import defaultdict, namedtuple
from xml.etree import ElementTree

from common import check_line_is_kept, count_stops, requested_seeds, run, walk

SVG = "{http://www.w3.org/2000/svg}"
INKSCAPE = "{http://www.inkscape.org/namespaces/inkscape}"
NUMBER = r"\d+(?:\.\d+)?"
PENS = {"0.18": "fine", "0.3": "medium", "0.5": "bold"}

# Places are in whole micrometres, so that moving a piece back loses nothing.
MM = 1000
CUTS = {"a2": [], "a3": [(0, 297 * MM)], "a4": [(0, 297 * MM), (1, 210 * MM)]}
PAGES = {"a2": (594, 420), "a3": (297, 420), "a4": (297, 210)}

# Each piece's share of the bordered area, as its left, top, right and bottom on the sheet.
SHARES = {
    "a2": {"whole": (10, 10, 584, 410)},
    "a3": {"left": (10, 10, 297, 410), "right": (297, 10, 584, 410)},
    "a4": {
        "top left": (10, 10, 297, 210),
        "top right": (297, 10, 584, 210),
        "bottom left": (10, 210, 297, 410),
        "bottom right": (297, 210, 584, 410),
    },
}

# `group` is none unless the stroke is part of a body, a trail or the trim marks.
Stroke = namedtuple("Stroke", "pen group points")


def read_group(group):
    assert group.tag == SVG + "g" and set(group.attrib) == {"id", "stroke-width"}
    name = group.get("id") if re.fullmatch(r"body-\d+|trail-\d+|trim", group.get("id")) else None
    for path in group:
        assert path.tag == SVG + "path" and set(path.attrib) == {"d"} and len(path) == 0
        assert re.fullmatch(f"M{NUMBER} {NUMBER}(?:L{NUMBER} {NUMBER})+", path.get("d"))
        numbers = [round(float(word) * MM) for word in re.findall(NUMBER, path.get("d"))]
        yield Stroke(PENS[group.get("stroke-width")], name, list(zip(numbers[::2], numbers[1::2])))


def read_piece(path, size):
    """Returns the strokes in file order, and refuses anything but three layers of plain strokes."""
    root, (width, height) = ElementTree.parse(path).getroot(), PAGES[size]
    assert root.tag == SVG + "svg" and root.attrib == {
        "width": f"{width}mm",
        "height": f"{height}mm",
        "viewBox": f"0 0 {width} {height}",
        "style": "background-color:#123f82",
        "fill": "none",
        "stroke": "#fff",
        "stroke-linecap": "round",
        "stroke-linejoin": "round",
    }
    ids = [group.get("id") for group in root.iter(SVG + "g")]
    assert len(set(ids)) == len(ids) and len(root) == 3
    for number, (layer, (pen_width, pen)) in enumerate(zip(root, PENS.items()), 1):
        assert layer.tag == SVG + "g" and layer.attrib == {
            "id": pen,
            "stroke-width": pen_width,
            INKSCAPE + "groupmode": "layer",
            INKSCAPE + "label": f"{number} {pen}",
        }
        assert all(group.get("stroke-width") == pen_width and len(group) > 0 for group in layer)
    return [stroke for layer in root for group in layer for stroke in read_group(group)]


def steps(stroke):
    return zip(stroke.points, stroke.points[1:])


def ink(strokes):
    return sum(math.dist(a, b) for stroke in strokes for a, b in steps(stroke)) / MM


def travel(strokes):
    total, at = 0, {pen: (0, 0) for pen in PENS.values()}
    for stroke in strokes:
        total += math.dist(at[stroke.pen], stroke.points[0])
        at[stroke.pen] = stroke.points[-1]
    return total / MM


def trim_marks(share):
    left, top, right, bottom = share
    marks = []
    for x in {left, right} & {297}:
        marks += [[(x, top - 3), (x, top - 1)], [(x, bottom + 1), (x, bottom + 3)]]
    for y in {top, bottom} & {210}:
        marks += [[(left - 3, y), (left - 1, y)], [(right + 1, y), (right + 3, y)]]
    return sorted([(x * MM, y * MM) for x, y in mark] for mark in marks)


def put_back(strokes, size, share):
    """Returns the strokes in their places on the sheet, with the trim marks checked and left out."""
    (width, height), (left, top, right, bottom) = PAGES[size], (edge * MM for edge in share)
    dx, dy = (left + right - width * MM) // 2, (top + bottom - height * MM) // 2
    moved = [it._replace(points=[(x + dx, y + dy) for x, y in it.points]) for it in strokes]
    marks = [stroke for stroke in moved if stroke.group == "trim"]
    assert sorted(sorted(mark.points) for mark in marks) == trim_marks(share)
    assert all(mark.pen == "fine" for mark in marks)

    drawn = [stroke for stroke in moved if stroke.group != "trim"]
    for stroke in drawn:
        assert all(left <= x <= right and top <= y <= bottom for x, y in stroke.points), "margin"
        for a, b in steps(stroke):
            is_along = a[0] == b[0] == left == 297 * MM or a[1] == b[1] == top == 210 * MM
            assert a == b or not is_along, f"{a} to {b} belongs left of its cut or above it"
    return drawn


def plot(size, *options):
    """Returns the strokes of all the pieces, in their places on the sheet."""
    joined, pen_up = [], 0
    with tempfile.TemporaryDirectory() as folder:
        lines = run(*options, "--plot", size, "--out", f"{folder}/walk.svg").splitlines()
        assert len(lines) == len(os.listdir(folder)) == len(SHARES[size])
        for number, (name, share) in enumerate(SHARES[size].items(), 1):
            path = f"{folder}/walk-{number}.svg"
            strokes = read_piece(path, size)
            drawn = put_back(strokes, size, share)
            metres = {pen: ink(it for it in drawn if it.pen == pen) / 1000 for pen in PENS.values()}
            inks = ", ".join(f"{pen} {length:.1f} m" for pen, length in metres.items())
            assert lines[number - 1] == f"{path}: {name}, {inks}"
            joined += drawn
            pen_up += travel(strokes)
    assert pen_up <= 32_000, f"the pen is up for {pen_up} mm"
    return joined


def divide(points, axis, at):
    """Returns the runs of a stroke that keep to one side of a cut."""
    runs, was_beyond = [], None
    for a, b in zip(points, points[1:]):
        ends = [a, b]
        if (a[axis] - at) * (b[axis] - at) < 0:
            other = a[1 - axis] + (b[1 - axis] - a[1 - axis]) * (at - a[axis]) / (b[axis] - a[axis])
            ends.insert(1, (round(other), at) if axis else (at, round(other)))
        for start, end in zip(ends, ends[1:]):
            is_beyond = max(start[axis], end[axis]) > at
            if is_beyond != was_beyond:
                runs.append([start])
            runs[-1].append(end)
            was_beyond = is_beyond
    return runs


def without_pauses(points):
    kept = [point for point, before in zip(points, [None, *points]) if point != before]
    return kept if len(kept) > 1 else kept * 2


def is_in_place(points, expected):
    # Of the 2 micrometres allowed, `divide` may have used one, by rounding at each of two cuts.
    return len(points) == len(expected) and all(math.dist(*it) <= 1 for it in zip(points, expected))


def check_same_strokes(joined, sheet, size):
    """Pairs each stroke of the pieces with one of the sheet's, or with its part between cuts."""
    waiting = defaultdict(list)
    for stroke in sheet:
        parts = [without_pauses(stroke.points)]
        for cut in CUTS[size]:
            parts = [run for part in parts for run in divide(part, *cut)]
        for part in parts:
            waiting[stroke.pen, stroke.group, part[0][0] // 100].append(part)

    def cross_off(stroke, points):
        for column in {(points[0][0] - 1) // 100, (points[0][0] + 1) // 100}:
            parts = waiting[stroke.pen, stroke.group, column]
            for at, part in enumerate(parts):
                if is_in_place(points, part):
                    return parts.pop(at)

    for stroke in joined:
        points = without_pauses(stroke.points)
        assert cross_off(stroke, points) or cross_off(stroke, points[::-1]), f"{stroke} is new"
    lost = [part for parts in waiting.values() for part in parts]
    assert not lost, f"{lost[0]} is on no piece"


def check_he_adds_up(joined):
    stops = count_stops({it.group for it in joined if it.group})
    check_line_is_kept(stops, lambda name: ink(it for it in joined if it.group == name))


def main():
    commands = [walk(526, "mild"), walk(9, "brisk"), walk(222, "scorching"), walk(5, "mild")]
    commands.append(walk(250134, "brisk"))  # A stroke passes within 0.0001 mm of where cuts meet.
    commands += map(walk, requested_seeds(2))

    # Every other walk is tried with --shortest as well, and so is one that has spirals of 1 mm.
    settings = itertools.cycle(["0.5", "1", "1.5", "2"])
    commands += [[*options, f"--shortest={next(settings)}"] for options in commands[::2]]
    commands.append([*walk(332, "scorching"), "--shortest=2"])
    for options in commands:
        sheet = [it for group in ElementTree.fromstring(run(*options)) for it in read_group(group)]
        for size in SHARES:
            try:
                joined = plot(size, *options)
                check_same_strokes(joined, sheet, size)
                check_he_adds_up(joined)
            except AssertionError:
                print(f"in the {size} pieces from", *options)
                raise

    # Pieces of different walks wouldn't add up.
    check_he_adds_up(plot("a4"))


main()
