"""What measure.py, pieces.py and specks.py share.

Each runs the program in $PROGRAM. It takes the number of seeds to try, which defaults to a few, and
the first of them, which defaults to 0.
"""
import os
import subprocess
import sys


def run(*options):
    command = [os.environ["PROGRAM"], *options]
    return subprocess.run(command, check=True, stdout=subprocess.PIPE, text=True).stdout


def requested_seeds(default_count):
    count = int(sys.argv[1]) if len(sys.argv) > 1 else default_count
    first = int(sys.argv[2]) if len(sys.argv) > 2 else 0
    return range(first, first + count)


def walk(seed, weather=None):
    """Returns the options that draw a walk. Unless it's given, seeds take each weather in turn."""
    weather = weather or ["brisk", "mild", "scorching"][seed % 3]
    return [f"--seed={seed}", f"--weather={weather}"]


def count_stops(group_names):
    return sum(name.startswith("body-") for name in group_names)


def check_line_is_kept(stops, ink_in):
    """Adds him up at every stop. `ink_in` gives the millimetres that are drawn in a group."""
    assert stops >= 9
    at_home, trail = ink_in("body-1"), 0
    assert abs(at_home - 2000) < 0.2
    for stop in range(2, stops + 1):
        trail += ink_in(f"trail-{stop}")
        body = ink_in(f"body-{stop}")
        for whole in [2000, at_home]:
            assert abs(body + trail - whole) < 0.2, f"stop {stop} has {body} + {trail}"
        assert body > 20, "nothing arrives"
