#!/usr/bin/env python3
"""Checks the rules on finished SVG files, with nothing but a ruler.

common.py says how to run it.
"""
import math
import re
from collections import defaultdict
from xml.etree import ElementTree

from common import check_line_is_kept, count_stops, requested_seeds, run, walk

SVG = "{http://www.w3.org/2000/svg}"
NUMBER = r"-?\d+(?:\.\d+)?"


def read_layers(text):
    """Returns each layer's strokes, and refuses anything that isn't a plain pen stroke."""
    root = ElementTree.fromstring(text)
    assert root.tag == SVG + "svg" and root.get("fill") == "none" and root.get("stroke") == "#fff"

    # Every length here is in millimetres only if the sheet's units are.
    size = [root.get(name) for name in ["width", "height", "viewBox", "transform"]]
    assert size == ["594mm", "420mm", "0 0 594 420", None]

    layers = {}
    for group in root:
        assert group.tag == SVG + "g" and set(group.attrib) == {"id", "stroke-width"}
        assert group.get("id") not in layers and group.get("stroke-width") in {"0.18", "0.3", "0.5"}
        strokes = layers[group.get("id")] = []
        for path in group:
            assert path.tag == SVG + "path" and set(path.attrib) == {"d"} and len(path) == 0
            assert re.fullmatch(f"M{NUMBER} {NUMBER}(?:L{NUMBER} {NUMBER})+", path.get("d"))
            stroke = [tuple(map(float, pair.split())) for pair in path.get("d")[1:].split("L")]
            assert all(10 <= x <= 584 and 10 <= y <= 410 for x, y in stroke), "outside the border"
            strokes.append(stroke)
    return layers


def segments(strokes):
    return [pair for stroke in strokes for pair in zip(stroke, stroke[1:])]


def ink(strokes):
    return sum(math.dist(a, b) for a, b in segments(strokes))


def offset(point, a, b):
    """Returns how far the point is to one side of the line through a and b."""
    return ((b[0] - a[0]) * (point[1] - a[1]) - (b[1] - a[1]) * (point[0] - a[0])) / math.dist(a, b)


def straddles(one, other):
    # A trail ends on the edge of a shadow, so touching, to within rounding, isn't crossing.
    sides = [offset(point, *other) for point in one]
    return min(sides) < -0.005 and max(sides) > 0.005


def squares(a, b):
    xs, ys = (sorted([int(a[axis] // 4), int(b[axis] // 4)]) for axis in (0, 1))
    return [(x, y) for x in range(xs[0], xs[1] + 1) for y in range(ys[0], ys[1] + 1)]


def crossings(strokes, hatching):
    """Returns the segments of the strokes that cross the hatching."""
    nearby = defaultdict(list)
    for hatch in segments(hatching):
        if hatch[0] != hatch[1]:
            for square in squares(*hatch):
                nearby[square].append(hatch)
    return [
        drip
        for drip in segments(strokes)
        for square in squares(*drip)
        for hatch in nearby[square]
        if straddles(drip, hatch) and straddles(hatch, drip)
    ]


def trail_to(layers, last_stop):
    return [stroke for stop in range(2, last_stop + 1) for stroke in layers[f"trail-{stop}"]]


def check_trail_is_in_the_sun(layers):
    shaded = {square for hatch in segments(layers["shadows"]) for square in squares(*hatch)}
    assert len(shaded) > 300, "there are hardly any shadows"
    wet = crossings(trail_to(layers, count_stops(layers)), layers["shadows"])
    assert not wet, f"shade at {wet[0]}"


def check_van_shelters_him_until_it_leaves(layers):
    xs, ys = zip(*(point for stroke in layers["lost-shadow"] for point in stroke))

    # His lowest spiral starts at his feet.
    feet = {stop: layers[f"body-{stop}"][0][0] for stop in range(1, count_stops(layers) + 1)}
    left, right, top, bottom = min(xs), max(xs), min(ys), max(ys)
    waits = [stop for stop, (x, y) in feet.items() if left < x < right and top < y < bottom]
    assert len(waits) == 1, f"he's by the van at stops {waits}"

    van = waits[0]
    wet = crossings(trail_to(layers, van), layers["lost-shadow"])
    assert not wet, f"he melts beside the parked van at {wet[0]}"
    start = layers[f"trail-{van + 1}"][0][0]
    assert math.dist(start, feet[van]) < 0.01, "the van still shelters him when it has gone"


def main():
    for options in map(walk, [-(2**63), 2**63 - 1, *requested_seeds(6)]):
        try:
            layers = read_layers(run(*options))
            assert len(layers["body-1"]) == 3
            check_line_is_kept(count_stops(layers), lambda name: ink(layers[name]))
            check_trail_is_in_the_sun(layers)
            check_van_shelters_him_until_it_leaves(layers)
        except AssertionError:
            print("in the drawing from", *options)
            raise


main()
